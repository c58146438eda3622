// Which part of the diagram the board shows.
import extra/gestures { Motion }
import ../drawing/framing
import ../drawing/geometry { Area, Point }
import ../drawing/scene { Scene }
import ./document

// Until someone moves the board, it keeps all of the diagram in view.
var chosen: Area? = none

live overview = Scene(document.current).overview()

pub live frame = @chosen else @overview
pub live can_zoom_in = @frame.width > 300.0
pub live has_moved = @frame != @overview

pub fn show_all() { @chosen = none }

// Keeps the board from shifting under someone who's working on it.
pub fn hold_still() { @chosen = @frame }

pub fn follow(motion: Motion, event: PointerEvent) {
  @chosen = framing.moved(@frame, motion, event)
}

// Looks a tenth of the frame's width in this direction.
pub fn look(direction: Point) {
  @chosen = Area { ..@frame, center: @frame.center.plus(direction.times(@frame.width / 10.0)) }
}

// Zooming out ends at the whole diagram, which is also what a factor of 0 asks for.
pub fn zoom(factor: F64) {
  if factor < 1.0 and @frame.width >= @overview.width * factor { return show_all() }
  @chosen = @frame.scaled(1.0 / factor)
}
