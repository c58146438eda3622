// Turns presses on the board into selections, drags, pans and pinches. A drag is only a preview
// until it's let go, so it's one step to undo, and one that's interrupted changes nothing.
// selection.stet says what a press means for the keys.
import extra/gestures
import ../drawing/drag { Drag }
import ../drawing/framing { point_under }
import ../drawing/geometry { Point }
import ../drawing/grip { Grip }
import ../rules/arrow { Arrow, FactorId }
import ./camera
import ./document
import ./draft
import ./editing
import ./reading
import ./selection
import ./study
import ./tracing

var pointers = gestures.Pointers.new()
var taps = gestures.Taps.new()

// What a press landed on, just while its event bubbles up to the board.
var landed_on = Grip.background

// What the one pointer that's down has hold of, and where. Once it moves, that's also a drag.
var holding: (Grip, Point)? = none
var dragged: Drag? = none

// A double tap goes by its first tap, since the board may move before the second one lands.
var first_tap = Grip.background

pub live preview = {
  var diagram = copy document.current
  if @dragged is some(held) { held.apply(edit diagram) }
  diagram
}

pub live sketch = if @dragged is some(held) { held.sketch(document.current) } else { draft.sketch }

// Each element that a press bubbles through calls this, and the innermost wins. The board then
// calls `press`.
pub fn land_on(grip: Grip) {
  selection.note(:pointer_down(grip.piece()))
  if @landed_on is :background { @landed_on = grip }
}

pub fn press(event: PointerEvent) {
  grip = replace(edit @landed_on, :background)
  if event.button != 0 { return }

  // This makes a field save its text, before a new selection can remove it.
  Window.focus("board")
  @pointers.press(event)
  if @pointers.count() == 1 {
    @holding = (grip, point_under(camera.frame, event))
  } else {
    let_go()
  }
}

pub fn move(event: PointerEvent) {
  motion = @pointers.move(event) else return
  if motion.pointer_count > 1 { return camera.follow(motion, event) }
  (grip, start) = copy (@holding else return)
  if grip is :background { return camera.follow(motion, event) }
  camera.hold_still()
  @dragged = Drag { grip, start, now: point_under(camera.frame, event) }
}

pub fn lift(event: PointerEvent) {
  is_tap = @pointers.lift(event)
  (grip, place) = @holding.take() else return
  if @dragged.take() is some(held) { return finish(held) }
  if not is_tap { return }
  if @taps.is_double(event) { return double_tap(copy @first_tap, place) }
  @first_tap = grip

  // A mouse's press has done this already, but a finger's hasn't.
  Window.focus(element_of(grip))
  tap(grip)
}

pub fn cancel(event: PointerEvent) {
  @pointers.cancel(event)
  let_go()
}

// Abandons the drag, if there is one.
pub fn let_go() { (@holding, @dragged) = (none, none) }

// The id of the element that a grip is on.
pub fn element_of(grip: Grip) -> HtmlName {
  match grip {
    :background => "board"
    :on(:factor(id)) | :handle(id) => "factor-{id}"
    :on(:arrow(from, to)) => "arrow-{from}-{to}"
    :marker(factors) => "marker-{factors.map(id => "{id}").join("-")}"
  }
}

pub fn tap(grip: Grip) {
  match grip {
    :background => selection.clear()
    :on(:factor(id)) | :handle(id) => {
      selection.select(:factor(id))
      if study.topic == :routes { tracing.pick(id) }
    }
    :on(arrow) => selection.select(arrow)
    :marker(factors) => if study.topic == :loops {
      reading.toggle(factors)
    } else {
      reading.show(factors)
    }
  }
}

fn double_tap(grip: Grip, place: Point) {
  match grip {
    :background => draft.begin(place)
    :on(:factor(_)) => Window.focus("factor-name")
    :on(:arrow(_, _)) => editing.change_arrow(it => it.bend = none)
    else => {}
  }
}

fn finish(held: Drag) {
  :handle(from) = held.grip else return document.change(it => held.apply(edit it))
  if held.factor_under(document.current) is some(to) {
    connect(from, to)
  } else {
    draft.begin(held.now, from)
  }
}

// The arrow is selected even if it was there already, so that its sign can be set next.
fn connect(from: FactorId, to: FactorId) {
  if from == to { return }
  _ = document.attempt(it => it.add_arrow(Arrow { from, to, sign: :same }))
  selection.select(:arrow(from, to))
}
