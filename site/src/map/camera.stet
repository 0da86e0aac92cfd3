// Which part of the town is in the frame.
import extra/zoomable { Zoom }
import ../land/parcel { ParcelId }
import ../town/town

pub const extent = town.bounds_of(town.ids).grown_by(200)
pub const shape = ratio(extent.width(), extent.height())

const margin_feet = 380
const closest_scale = 3.6

pub fn framing(ids: [ParcelId]) -> Zoom {
  if ids.is_empty() { return Zoom.new() }
  area = town.bounds_of(ids)
  (roomy, middle) = (area.grown_by(margin_feet), area.middle())
  fit = min(ratio(extent.width(), roomy.width()), ratio(extent.height(), roomy.height()))
  Zoom.new(
    scale: min(fit, closest_scale),
    x: ratio(middle.x - extent.left, extent.width()),
    y: ratio(middle.y - extent.top, extent.height()),
  )
}

fn ratio(a: Int, b: Int) -> F64 { F64(a) / F64(b) }

// `progress` goes from 0 to 1. Blending the width of the view, and not its scale, keeps the
// destination from swinging out of the frame on the way.
pub fn between(from: Zoom, to: Zoom, progress: F64) -> Zoom {
  eased = progress * progress * (3.0 - 2.0 * progress)
  Zoom.new(
    scale: 1.0 / blend(1.0 / from.scale, 1.0 / to.scale, eased),
    x: blend(from.x, to.x, eased),
    y: blend(from.y, to.y, eased),
  )
}

fn blend(from: F64, to: F64, share: F64) -> F64 { from * (1.0 - share) + to * share }
