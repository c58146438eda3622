// What can be done to the piece that's selected, or that the keys act on.
import widgets/toasts
import ../drawing/grip { Piece }
import ../rules/arrow { Arrow, FactorId }
import ../rules/diagram { Merge }
import ../rules/merge_sentences { describe_losses, describe_merge, explain_obstacle }
import ./document
import ./selection
import ./tracing

// A toast of several sentences stays for longer than usual.
const reading_time = 12s

pub fn remove(unwanted: Piece) {
  match unwanted {
    :factor(id) => document.change(it => it.remove_factor(id))
    :arrow(from, to) => document.change(it => it.remove_arrow(from, to))
  }
}

pub fn merge_into(kept: FactorId) {
  merging = Merge { gone: (selection.factor else return).id, kept }
  before = copy document.current

  // Routes lets go of a factor once it has gone, so these are read first.
  (cause, effect) = tracing.ends_before_selecting(merging.gone)
  document.change(it => it.merge_factors(merging)) catch obstacle {
    return toasts.show(explain_obstacle(before, obstacle), duration: reading_time)
  }

  if cause == merging.gone or effect == merging.gone {
    tracing.choose(cause.map(id => merging.factor(id)), effect.map(id => merging.factor(id)))
  }

  selection.select(:factor(kept))
  Window.focus("board")
  toasts.show(describe_merge(before, merging))
  if describe_losses(before, merging) is some(losses) {
    toasts.show(losses, kind: :warning, duration: reading_time)
  }
}

pub fn reverse() {
  old_arrow = copy (selection.link else return)
  if document.attempt(it => it.reverse_arrow(old_arrow.from, old_arrow.to)) {
    selection.select(:arrow(old_arrow.to, old_arrow.from))
  }
}

pub fn change_arrow(make_change: fn(edit Arrow)) {
  var changed = copy (selection.link else return)
  make_change(edit changed)
  document.change(it => it.update_arrow(changed))
}
