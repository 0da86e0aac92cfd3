// A small map of one site.
import ../land/geometry { Bounds }
import ../land/parcel { ParcelId }
import ../rules/sites { Site }
import ../town/town
import ./layers { Layers }
import ./marks { ParcelNumbers, SiteFill, SiteOutline }
import ./paths

// How many feet across a plan has to be, to fit any of these groups with a margin.
pub fn width_for(groups: [List<ParcelId>]) -> Int {
  areas = groups.map(group => town.bounds_of(group).grown_by(90))
  areas.map(area => max(area.width(), area.height() * 3 / 2)).max() else 0
}

pub view SitePlan(site: Site, width: Int, label: Str) {
  live middle = town.bounds_of(site.parcels).middle()
  live frame = Bounds(
    @middle.x - width / 2,
    @middle.y - width / 3,
    @middle.x + width / 2,
    @middle.y + width / 3,
  )
  live nearby = town.ids.filter(id => Bounds.around(town.plat.plots[id].outline).meets(@frame))

  <svg
    class="plan"
    viewBox={paths.view_box(@frame)}
    role="img"
    aria-label={label}
    style.--line="{F64(width) / 320.0}px"
  >
    <Layers ids={@nearby}><SiteFill site={site}/></Layers>
    <SiteOutline ids={site.parcels}/>
    <ParcelNumbers ids={site.parcels}/>
  </svg>
}
