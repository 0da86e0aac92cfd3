// The large map, which can be dragged and zoomed.
import extra/zoomable { Zoom, Zoomable }
import ../town/town
import ./labels { Labels }
import ./layers { Layers }
import ./paths

const extent = town.bounds_of(town.ids).grown_by(200)

pub view TownMap() {
  var zoom = Zoom.new()

  <section class="map">
    <Zoomable label="Map of {town.name}" zoom={edit @zoom} fills={true} wheel_zooms={true}>
      <svg
        viewBox={paths.view_box(extent)}
        aria-hidden="true"
        style.--line="{8.5 / @zoom.scale.pow(0.7)}px"
      >
        <Layers ids={town.ids}/>
        <Labels/>
      </svg>
    </Zoomable>
  </section>
}
