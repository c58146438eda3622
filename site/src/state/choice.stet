// How the page holds on to something that someone has chosen. Factors are known by id, and a new
// factor may get a removed one's, so an id that's kept in a plain var can come to mean another
// factor. Keep it in a `choice`. If Escape should let go of it too, add it to highlights.stet.
import ../rules/arrow { FactorId }
import ./document

// A choice ends for good as soon as it no longer `holds`, whether that's through an edit, an Undo
// or another tab.
pub helper choice<T: Copy>(holds: fn(T) -> Bool) {
  var kept: T? = none

  pub live value: T? = if @kept is some(chosen) and holds(chosen) { @kept } else { none }

  pub fn set(take next: T?) { @kept = next }

  task forget_once_ended {
    run while @kept is not none and @value is none

    @kept = none
  }
}

// A choice of one of the diagram's factors, or of none.
pub helper factor_choice() {
  live chosen = choice<FactorId>(factor => document.current.has_factors([factor]))

  pub live id = @chosen.value

  pub fn set(next: FactorId?) { @chosen.set(next) }
}
