// What's drawn over the town to pick out a site.
import ../land/parcel { ParcelId }
import ../town/town
import ./paths

pub view SiteFill(ids: [ParcelId]) { <path class="site-fill" d={paths.lots(ids)}/> }

pub view SiteOutline(ids: [ParcelId]) {
  <path class="displaced" d={paths.buildings(ids)}/>
  <path class="site-border" d={paths.border(ids)}/>
}

pub view ParcelNumbers(ids: [ParcelId]) {
  for id in ids {
    at = town.plat.plots[id].label_at
    <text class="parcel-number" x={at.x} y={at.y}>"{parcel.number(id)}"</text>
  }
}
