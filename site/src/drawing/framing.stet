// The board shows a frame, which is an area of the diagram that the browser centers and scales to
// fit. So nothing has to be measured until a pointer's event arrives, with the board's size in it.
import extra/gestures { Motion, Placement }
import ./geometry { Area, Point }

// The frame is fitted beside this strip of the board, in pixels, which has the zoom buttons.
pub const button_strip = 44.0

fn fitted_width(event: PointerEvent) -> F64 { event.width - button_strip }

fn placement(frame: Area, event: PointerEvent) -> Placement {
  scale = max(min(fitted_width(event) / frame.width, event.height / frame.height), 0.0001)
  Placement {
    x: fitted_width(event) / 2.0 - frame.center.x * scale,
    y: event.height / 2.0 - frame.center.y * scale,
    scale,
  }
}

pub fn point_under(frame: Area, event: PointerEvent) -> Point {
  (x, y) = placement(frame, event).point_under(event.x, event.y)
  Point(x, y)
}

// The frame after a pan or a zoom.
pub fn moved(frame: Area, motion: Motion, event: PointerEvent) -> Area {
  before = placement(frame, event)
  var after = copy before
  after.follow(motion, min_scale: min(before.scale, 0.15), max_scale: max(before.scale, 4.0))
  (x, y) = after.point_under(fitted_width(event) / 2.0, event.height / 2.0)
  Area { ..frame.scaled(before.scale / after.scale), center: Point(x, y) }
}
