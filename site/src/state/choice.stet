import ../rules/arrow { FactorId }
import ./document

// A choice of one factor, or of none. It ends for good once that factor has gone, since a new one
// may get the same id.
pub helper factor_choice() {
  var chosen: FactorId? = none

  pub live id = document.current.if_present(@chosen)

  pub fn set(next: FactorId?) { @chosen = next }

  task forget_if_removed {
    restart on @id

    @chosen = @id
  }
}
