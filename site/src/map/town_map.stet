// The large map, which can be dragged and zoomed.
import extra/zoomable { Zoom, Zoomable }
import ../state/results
import ../town/town
import ./labels { Labels }
import ./layers { Layers }
import ./paths

const extent = town.bounds_of(town.ids).grown_by(200)

pub view TownMap() {
  var zoom = Zoom.new()

  <section class="map">
    <Zoomable label="Map of {town.name}" zoom={edit @zoom} fills={true} wheel_zooms={true}>
      <svg
        viewBox={paths.view_box(extent)}
        aria-hidden="true"
        style.--unit="{8.5 / @zoom.scale.pow(0.8)}"
      >
        <Layers ids={town.ids}>
          for place in results.places key place.parcels[0] {
            <path class="candidate" d={paths.lots(place.parcels)}/>
          }
        </Layers>
        <Labels/>
        <Pins/>
      </svg>
    </Zoomable>
  </section>
}

view Pins() {
  for index, place in results.places key place.parcels[0] {
    middle = town.bounds_of(place.parcels).middle()
    <path class="border" d={paths.border(place.parcels)}/>
    <g class="pin" transform="translate({middle.x} {middle.y})">
      <circle r="10.5"/>
      <text>"{index + 1}"</text>
    </g>
  }
}
