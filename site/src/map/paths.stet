// Turns the town's shapes into SVG's notation.
import ../land/geometry { Bounds, Outline, Point, Segment, sides }
import ../land/parcel { ParcelId, Patch }
import ../town/town

pub fn polygon(outline: [Point]) -> Text {
  "M{outline.map(point => "{point.x} {point.y}").join(" ")}Z"
}

pub fn polygons(outlines: [Outline]) -> Text { outlines.map(outline => polygon(outline)).join("") }

pub fn lots(ids: [ParcelId]) -> Text { polygons(ids.map(id => town.plat.plots[id].outline)) }

// Floods and strips are drawn over these, so a patch that's all of a lot's usable land is its lot.
pub fn patches(drawn: [Patch]) -> Text {
  drawn
    .map(patch => town.patch_outlines.get(patch.id).map(it => polygons(it)) else lots([patch.id.0]))
    .join("")
}

pub fn buildings(ids: [ParcelId]) -> Text {
  polygons(ids.flat_map(id => town.plat.plots[id].buildings))
}

// The outside of a group, which is every side that only one of its parcels has.
pub fn border(ids: [ParcelId]) -> Text {
  var outer = Set<Segment>()
  for side in ids.flat_map(id => sides(town.plat.plots[id].outline)).map(eastward) {
    if outer.has(side) { outer.swap_remove(side) } else { outer.add(side) }
  }

  outer.keys().map(side => "M{side.from.x} {side.from.y} {side.to.x} {side.to.y}").join("")
}

// An outline may run either way round, so sides are turned one way before they're compared.
fn eastward(side: Segment) -> Segment {
  Segment { from, to } = side
  if (from.x, from.y) < (to.x, to.y) { side } else { Segment { from: to, to: from } }
}

pub fn view_box(area: Bounds) -> Text { "{area.left} {area.top} {area.width()} {area.height()}" }

expect polygon([Point(0, 1), Point(20, 1), Point(5, -9)]) == "M0 1 20 1 5 -9Z"
expect view_box(Bounds(-10, 20, 90, 70)) == "-10 20 100 50"
