// What's drawn over the town to pick out a site.
import ../land/parcel { ParcelId }
import ../rules/sites { Site }
import ../town/town
import ./paths

// Whatever the site's piece doesn't cover is left showing as cut off.
pub view SiteFill(site: Site) {
  if site.piece is some(piece) {
    <path class="cut-off" fill="url(#cut-off)" d={paths.lots(site.parcels)}/>
    <path class="site-fill piece" d={paths.patches(piece.patches)}/>
  } else {
    <path class="site-fill" d={paths.lots(site.parcels)}/>
  }
}

pub view SiteOutline(ids: [ParcelId]) {
  <path class="displaced" d={paths.buildings(ids)}/>
  <path class="site-border" d={paths.border(ids)}/>
}

pub view ParcelNumbers(ids: [ParcelId]) {
  for id in ids {
    at = town.plat.plots[id].label_at
    <text class="parcel-number" x={at.x} y={at.y}>"{parcel.number(id)}"</text>
  }
}
