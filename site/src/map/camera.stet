// Which part of the town is in the frame.
import extra/zoomable { Zoom }
import ../land/geometry { Bounds }
import ../land/parcel { ParcelId }
import ../town/town

pub const extent = town.bounds_of(town.ids).grown_by(200)
pub const shape = ratio(extent.width(), extent.height())

const margin_feet = 380
const clearance_feet = 80
const closest_scale = 3.6

pub fn framing(ids: [ParcelId]) -> Zoom {
  if ids.is_empty() { return Zoom.new() }
  area = town.bounds_of(ids)
  (fit, middle) = (scale_to_fit(area.grown_by(margin_feet)), area.middle())
  Zoom.new(scale: min(fit, closest_scale), x: across(middle.x), y: down(middle.y))
}

// Moves `zoom`, and zooms it out, as little as will show all of a parcel. At a scale of 1 the whole
// town fits a frame of any shape, so every frame reaches at least half of 1 / scale from its
// middle.
pub fn showing(zoom: Zoom, id: ParcelId) -> Zoom {
  area = town.bounds_of([id]).grown_by(clearance_feet)
  scale = min(zoom.scale, scale_to_fit(area))
  reach = 0.5 / scale
  Zoom.new(
    scale: scale,
    x: min(max(zoom.x, across(area.right) - reach), across(area.left) + reach),
    y: min(max(zoom.y, down(area.bottom) - reach), down(area.top) + reach),
  )
}

fn scale_to_fit(area: Bounds) -> F64 {
  min(ratio(extent.width(), area.width()), ratio(extent.height(), area.height()))
}

fn across(x: Int) -> F64 { ratio(x - extent.left, extent.width()) }
fn down(y: Int) -> F64 { ratio(y - extent.top, extent.height()) }
fn ratio(a: Int, b: Int) -> F64 { F64(a) / F64(b) }

// `progress` goes from 0 to 1. Blending the width of the view, and not its scale, keeps the
// destination from swinging out of the frame on the way.
pub fn between(from: Zoom, to: Zoom, progress: F64) -> Zoom {
  eased = progress * progress * (3.0 - 2.0 * progress)
  Zoom.new(
    scale: 1.0 / blend(1.0 / from.scale, 1.0 / to.scale, eased),
    x: blend(from.x, to.x, eased),
    y: blend(from.y, to.y, eased),
  )
}

fn blend(from: F64, to: F64, share: F64) -> F64 { from * (1.0 - share) + to * share }
