// Turns the town's shapes into SVG's notation.
import ../land/geometry { Bounds, Outline, Point, Segment, sides }
import ../land/parcel { ParcelId }
import ../town/town

pub fn polygon(outline: [Point]) -> Text {
  "M{outline.map(point => "{point.x} {point.y}").join(" ")}Z"
}

pub fn polygons(outlines: [Outline]) -> Text { outlines.map(outline => polygon(outline)).join("") }

pub fn lots(ids: [ParcelId]) -> Text { polygons(ids.map(id => town.plat.plots[id].outline)) }

pub fn buildings(ids: [ParcelId]) -> Text {
  polygons(ids.flat_map(id => town.plat.plots[id].buildings))
}

// The outside of a group. Each side that two of its parcels share is walked once in each direction.
pub fn border(ids: [ParcelId]) -> Text {
  all = Set.of(ids.flat_map(id => sides(town.plat.plots[id].outline)))
  outer = all.keys().filter(side => not all.has(Segment { from: side.to, to: side.from }))
  outer.map(side => "M{side.from.x} {side.from.y} {side.to.x} {side.to.y}").join("")
}

pub fn view_box(area: Bounds) -> Text { "{area.left} {area.top} {area.width()} {area.height()}" }

expect polygon([Point(0, 1), Point(20, 1), Point(5, -9)]) == "M0 1 20 1 5 -9Z"
expect view_box(Bounds(-10, 20, 90, 70)) == "-10 20 100 50"
