// What can be done to the piece that's selected, or that the keys act on.
import widgets/toasts
import ../drawing/grip { Piece }
import ../rules/arrow { Arrow, FactorId }
import ../rules/diagram { Merge }
import ../rules/merge_sentences { describe_losses, describe_merge, explain_obstacle }
import ./document
import ./selection
import ./tracing

// A toast of several sentences stays for longer than usual.
const reading_time = 12s

pub fn remove(unwanted: Piece) {
  match unwanted {
    :factor(id) => document.change(it => it.remove_factor(id))
    :arrow(from, to) => document.change(it => it.remove_arrow(from, to))
  }
}

pub fn merge_into(kept: FactorId) {
  merge = Merge { gone: (selection.factor else return).id, kept }
  before = copy document.current
  var merged = copy before
  merged.merge_factors(merge) catch obstacle {
    return toasts.show(explain_obstacle(before, obstacle), duration: reading_time)
  }

  tracing.follow_merge(merge)
  document.change(it => it = copy merged)
  selection.select(:factor(kept))
  Window.focus("board")
  toasts.show(describe_merge(before, merge))
  if describe_losses(before, merge) is some(losses) {
    toasts.show(losses, kind: :warning, duration: reading_time)
  }
}

pub fn reverse() {
  old_arrow = copy (selection.link else return)
  if document.attempt(it => it.reverse_arrow(old_arrow.from, old_arrow.to)) {
    selection.select(:arrow(old_arrow.to, old_arrow.from))
  }
}

pub fn change_arrow(make_change: fn(edit Arrow)) {
  var changed = copy (selection.link else return)
  make_change(edit changed)
  document.change(it => it.update_arrow(changed))
}
