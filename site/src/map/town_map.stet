// The large map, which can be dragged and zoomed.
import extra/zoomable { Zoom, Zoomable }
import ../state/criteria
import ../state/exploring
import ../state/results
import ../town/town
import ./camera
import ./labels { Labels }
import ./layers { Layers }
import ./marks { ParcelNumbers, SiteFill, SiteOutline }
import ./paths

const flight_ms = 550.0

var zoom = Zoom.new()

// Where the latest flight ends.
var destination = Zoom.new()

live framed = camera.framing(exploring.subject)

task frame_the_subject {
  run while exploring.screen == :map
  restart on @framed

  fly(@framed)
}

task show_the_inspected_parcel {
  run while exploring.screen == :map and exploring.inspected is not none
  restart on exploring.inspections

  Window.scroll_into_view("explorer")
  fly(if fly.running { @destination } else { @zoom })
}

// While a card is open, every flight ends with its parcel in the frame.
action fly(wanted: Zoom) {
  restart if running

  from = @zoom
  @destination = exploring.inspected.map(id => camera.showing(wanted, id)) else wanted
  if from == @destination { return }
  var progress = if Window.matches_media("(prefers-reduced-motion)") { 1.0 } else { 0.0 }
  began = await Window.next_frame()
  while progress < 1.0 {
    @zoom = camera.between(from, @destination, progress)
    progress = (await Window.next_frame() - began) / flight_ms
  }

  @zoom = @destination
}

pub view TownMap() {
  <section class="map" style.--shape="{camera.shape}">
    <Zoomable label="Map of {town.name}" zoom={edit @zoom} fills={true} wheel_zooms={true}>
      // Lines and words are sized in units of this many feet, so they grow only a little with the
      // zoom.
      <svg
        class="town"
        viewBox={paths.view_box(camera.extent)}
        aria-hidden="true"
        style.--unit="{8.5 / @zoom.scale.pow(0.8)}"
      >
        <Layers ids={town.ids}><Fills/></Layers>
        <ParcelTargets/>
        <Outlines/>
        <Labels/>
        <Pins/>
      </svg>
    </Zoomable>
    <Legend/>
  </section>
}

view Fills() {
  for location in results.locations key location.parcels[0] {
    <path class="candidate" d={paths.lots(location.parcels)}/>
  }
  if exploring.site is some(site) { <SiteFill site={site}/> }
}

// These are for the pointer. The lists reach the same parcels by the keyboard. They and the pins
// aren't buttons, so `data-control` tells views/presses.stet to watch a tap on them.
view ParcelTargets() {
  <g>
    for id in town.ids {
      <path
        class="parcel-target"
        role="presentation"
        data-control=""
        d={paths.lots([id])}
        on.click={exploring.click_parcel(id)}
      />
    }
  </g>
}

view Outlines() {
  // This is apart so that a change to another need doesn't draw them again.
  live ruled_out = criteria.needs.ruled_out

  <path class="ruled-out" d={paths.lots(@ruled_out)}/>
  for location in results.locations key location.parcels[0] {
    <path class="border" d={paths.border(location.parcels)}/>
  }
  if exploring.site is some(site) { <SiteOutline ids={site.parcels}/> }
  <path class="pointed" d={paths.border(exploring.pointed)}/>
  if exploring.inspected is some(id) { <path class="inspected" d={paths.lots([id])}/> }
  if exploring.location is some(location) { <ParcelNumbers ids={location.parcels}/> }
}

// A pin is keyed by where it is, so a press on it counts even if its location is reshaped meanwhile
// (views/presses.stet).
view Pins() {
  for index, location in results.locations key town.heart_of(location.parcels) {
    if exploring.location_index == index { continue }
    at = town.heart_of(location.parcels)
    <g
      class="pin"
      role="presentation"
      data-control=""
      transform="translate({at.x} {at.y})"
      on.click={exploring.open(location.best().parcels)}
    >
      <circle r="10.5"/>
      <text>"{index + 1}"</text>
    </g>
  }
}

view Legend() {
  <ul class="legend" aria-label="Legend">
    <li class="key-candidate">"Part of a site"</li>
    <li class="key-flood">"Flood land"</li>
    <li class="key-strip">"Protected strip"</li>
    <li class="key-chosen">"Chosen site's usable land"</li>
    if criteria.needs.in_one_piece { <li class="key-cut-off">"Cut-off land"</li> }
    <li class="key-displaced">"Displaced building"</li>
    if not criteria.needs.ruled_out.is_empty() { <li class="key-ruled-out">"Ruled out"</li> }
  </ul>
}
