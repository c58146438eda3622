// The factor or arrow that's selected on the board, the one that the keys act on, and what can be
// done to them.
import widgets/toasts
import ../rules/arrow { Arrow, FactorId }
import ../rules/diagram { Factor, Merge }
import ../rules/merge_sentences { describe_losses, describe_merge, explain_obstacle }
import ./document
import ./study
import ./tracing

// A toast of several sentences stays for longer than usual.
const reading_time = 12s

pub type Piece = nothing | factor(FactorId) | arrow(FactorId, FactorId)

var piece = Piece.nothing

// The piece that was last tabbed to or selected, and whether it has the focus that Tab gave it.
var latest = Piece.nothing
var is_tabbed_to = false

// A pointer's press gives a piece the focus too, and so does coming back to it from a dialog or
// another window. Neither is tabbing to it.
var pressed = Piece.nothing

// These are looked up afresh, so a piece that's removed or undone is no longer selected.
pub live factor: Factor? = @piece.as_factor()
pub live link: Arrow? = @piece.as_arrow()

pub live focused: Piece = if @is_tabbed_to { @latest } else { :nothing }

// What the keys act on. That's only ever the latest piece, and only while the board shows it as
// focused or selected.
pub live target: Piece = if @is_tabbed_to or @latest == @piece { @latest } else { :nothing }

pub fn Piece.as_factor(self) -> Factor? {
  if self is :factor(id) { document.current.factor(id) } else { none }
}

pub fn Piece.as_arrow(self) -> Arrow? {
  if self is :arrow(from, to) { document.current.arrow(from, to) } else { none }
}

fn Piece.has_gone(self) -> Bool {
  self != :nothing and @as_factor() is none and @as_arrow() is none
}

pub fn clear() { @piece = :nothing }
pub fn select_arrow(from: FactorId, to: FactorId) { select(:arrow(from, to)) }

pub fn select_factor(id: FactorId) {
  select(:factor(id))
  if study.topic == :routes { tracing.pick(id) }
}

fn select(chosen: Piece) {
  @is_tabbed_to = @focused == chosen
  (@piece, @latest) = (chosen, chosen)
}

pub fn note_press(held: Piece) { @pressed = held }
pub fn note_tab() { @pressed = :nothing }
pub fn note_blur() { @is_tabbed_to = false }

pub fn note_focus(reached: Piece) {
  if reached != @pressed {
    (@latest, @is_tabbed_to, @pressed) = (reached, true, :nothing)
  }
}

pub fn remove(unwanted: Piece) {
  match unwanted {
    :nothing => {}
    :factor(id) => document.change(it => it.remove_factor(id))
    :arrow(from, to) => document.change(it => it.remove_arrow(from, to))
  }
}

pub fn merge_into(kept: FactorId) {
  merging = Merge { gone: (@factor else return).id, kept }
  before = copy document.current

  // Routes lets go of a factor once it has gone, so these are read first.
  (cause, effect) = tracing.ends_before_selecting(merging.gone)
  document.change(it => it.merge_factors(merging)) catch obstacle {
    return toasts.show(explain_obstacle(before, obstacle), duration: reading_time)
  }

  if cause == merging.gone or effect == merging.gone {
    tracing.choose(cause.map(id => merging.factor(id)), effect.map(id => merging.factor(id)))
  }

  // This isn't `select_factor`, which would also pick it in Routes.
  select(:factor(kept))
  Window.focus("board")
  toasts.show(describe_merge(before, merging))
  if describe_losses(before, merging) is some(losses) {
    toasts.show(losses, kind: :warning, duration: reading_time)
  }
}

pub fn reverse() {
  old_arrow = copy (@link else return)
  if document.attempt(it => it.reverse_arrow(old_arrow.from, old_arrow.to)) {
    select_arrow(old_arrow.to, old_arrow.from)
  }
}

pub fn change_arrow(make_change: fn(edit Arrow)) {
  var changed = copy (@link else return)
  make_change(edit changed)
  document.change(it => it.update_arrow(changed))
}

// A new factor may get a removed one's id, and mustn't then appear to have been chosen.
task forget_if_removed {
  run while @piece.has_gone() or @latest.has_gone()

  if @piece.has_gone() { clear() }
  if @latest.has_gone() { @latest = :nothing }
}
