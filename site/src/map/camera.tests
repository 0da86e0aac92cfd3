import extra/zoomable/zoom { Extent, drawn_at }

// Whether the stretch of the town from `start` to `end`, as shares of it, is drawn in the frame.
fn is_drawn(start: F64, end: F64, middle: F64, scale: F64, sizes: Extent) -> Bool {
  drawn_at(start, middle, scale, sizes) >= 0.0
    and drawn_at(end, middle, scale, sizes) <= sizes.frame
}

test "every parcel is brought wholly into a frame of any shape, from anywhere" {
  (width, height) = each((390.0, 140.0), (448.0, 1200.0), (896.0, 650.0), (2000.0, 300.0))
  from = Zoom.new(scale: each(1.0, 1.3, 3.6, 8.0), x: each(0.0, 0.4, 1.0), y: each(0.0, 0.6, 1.0))
  drawing = min(width, height * shape)
  for id in town.ids {
    (area, to) = (town.bounds_of([id]), showing(from, id))
    expect is_drawn(across(area.left), across(area.right), to.x, to.scale, Extent(width, drawing))
    expect is_drawn(
      down(area.top),
      down(area.bottom),
      to.y,
      to.scale,
      Extent(height, drawing / shape),
    )
  }
}

test "the map stays still for a parcel of the whole town, or of what it's framing" {
  for id, found in town.parcels {
    expect showing(Zoom.new(), id) == Zoom.new()
    framed = framing([id] + found.neighbors)
    expect showing(framed, id) == framed
  }
}
