import ../rules/arrow { FactorId }
import ../state/document

// A choice of one of the diagram's factors, or of none.
pub view FactorSelect(
  label: Str,
  chosen: FactorId?,
  on.choose: FactorId?,
  blank: Str = "Choose a factor",
  ...select,
) {
  <select aria-label={label} value={chosen} on.change={on.choose(value)} ...>
    <option value="">{blank}</option>
    for factor in document.current.factors { <option value="{factor.id}">{factor.name}</option> }
  </select>
}
