// A factor that's been placed on the board, and is waiting for its name.
import ../drawing/drag { sketch_to }
import ../drawing/geometry { Area, Point }
import ../rules/arrow { Arrow, FactorId }
import ./camera
import ./choice { factor_choice }
import ./document
import ./selection

pub var area: Area? = none

// Each draft has a number of its own, so that one that replaces another gets a new field.
pub var number = 0

// The factor whose arrow was pulled to this place, if there was one.
live cause = factor_choice()

pub live sketch = if @area is some(head) and @cause.id is some(from) {
  sketch_to(document.current, from, head)
} else {
  none
}

pub fn begin(place: Point, from: FactorId? = none) {
  camera.hold_still()
  selection.clear()
  @area = Area { center: place, width: 180.0, height: 44.0 }
  @number += 1
  @cause.set(from)
}

pub fn abandon() { @area = none }

// A name that's refused leaves the draft open, so that it can be corrected.
pub fn finish(name: Str) {
  (x, y) = (@area else return).center.coordinates()
  if name.is_blank() { return abandon() }
  source = @cause.id
  var id = 0
  was_added = document.attempt(it => {
    id = it.add_factor(name, x, y)
    if source is some(from) { it.add_arrow(Arrow { from, to: id, sign: :same }) }
  })

  if not was_added { return }
  abandon()
  if source is some(from) { selection.select(:arrow(from, id)) }
}
