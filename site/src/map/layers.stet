// The drawing of the town. Its colors are in style.css.
import ../land/parcel { ParcelId, Zone }
import ../town/terrain
import ../town/town
import ./paths

live streets = paths.polygons(town.plat.streets)
live floods = paths.polygons(town.plat.floods.map(flood => flood.outline()))
live strips = town.plat.strips.map(strip => paths.polygon(strip.outline()))
const waters = [terrain.river(), terrain.creek(0.3)].map(water => paths.polygon(water.outline()))

// Every drawing on the page uses these, so they're drawn once, where they're never hidden.
pub view Patterns() {
  <svg class="sr-only" aria-hidden="true">
    <pattern id="flood" width="36" height="36" patternUnits="userSpaceOnUse">
      <rect class="flood-ground" width="36" height="36"/>
      <path class="flood-ripple" d="M3 9h12M21 27h12"/>
    </pattern>
    <pattern
      id="strip"
      width="24"
      height="24"
      patternUnits="userSpaceOnUse"
      patternTransform="rotate(45)"
    >
      <rect class="strip-ground" width="24" height="24"/>
      <path class="strip-hatch" d="M12 0v24"/>
    </pattern>
    <pattern id="cut-off" width="20" height="20" patternUnits="userSpaceOnUse">
      <rect class="cut-off-ground" width="20" height="20"/>
      <circle class="cut-off-dot" cx="10" cy="10" r="3.5"/>
    </pattern>
  </svg>
}

// `children` are drawn under the flood land and the strips, so a fill shows only on usable land.
pub view Layers(ids: [ParcelId], children: view()) {
  for zone in Zone.all {
    <path
      class="zone zone-{zone.name}"
      d={paths.lots(ids.filter(id => town.parcels[id].deed.zone == zone))}
    />
  }
  children()
  for i, strip in @strips key i { <path class="strip" fill="url(#strip)" d={strip}/> }
  <path class="flood" fill="url(#flood)" d={@floods}/>
  for i, water in waters key i { <path class="water" d={water}/> }
  <path class="streets" d={@streets}/>
  <path class="lot-lines" d={paths.lots(ids)}/>
  <path class="buildings" d={paths.buildings(ids)}/>
}
