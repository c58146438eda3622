// The factor or arrow that's selected on the board, and what can be done to it.
import ../rules/arrow { Arrow, FactorId }
import ../rules/diagram { Factor }
import ./document
import ./study
import ./tracing

type Piece = nothing | factor(FactorId) | arrow(FactorId, FactorId)

var piece = Piece.nothing

// These are looked up afresh, so a piece that's removed or undone is no longer selected.
pub live factor: Factor? = if @piece is :factor(id) { document.current.factor(id) } else { none }

pub live link: Arrow? = if @piece is :arrow(from, to) {
  document.current.arrow(from, to)
} else {
  none
}

pub fn clear() { @piece = :nothing }
pub fn select_arrow(from: FactorId, to: FactorId) { @piece = :arrow(from, to) }

pub fn select_factor(id: FactorId) {
  @piece = :factor(id)
  if study.topic == :routes { tracing.pick(id) }
}

pub fn remove() {
  match copy @piece {
    :nothing => {}
    :factor(id) => document.change(it => it.remove_factor(id))
    :arrow(from, to) => document.change(it => it.remove_arrow(from, to))
  }

  clear()
}

pub fn reverse() {
  old_arrow = copy (@link else return)
  if document.attempt(it => it.reverse_arrow(old_arrow.from, old_arrow.to)) {
    select_arrow(old_arrow.to, old_arrow.from)
  }
}

pub fn change_arrow(make_change: fn(edit Arrow)) {
  var changed = copy (@link else return)
  make_change(edit changed)
  document.change(it => it.update_arrow(changed))
}

// A new factor may get a removed one's id, and mustn't then appear to have been selected.
task forget_if_removed {
  run while @piece != :nothing and @factor is none and @link is none

  clear()
}
