// The routes between two factors, and whether they agree.
import ../rules/arrow { FactorId }
import ../rules/findings { Timing }
import ../rules/routes { Routes, effect_of }
import ../rules/sentences { verdict }
import ../state/document
import ../state/study
import ../state/tracing
import ./limits { LeftOut }
import ./route_rows { RouteRows }
import ./timing_lines { TimingLines }

pub view RouteList(all: Routes, target: FactorId) {
  live effect = effect_of(tracing.listed)
  live timing = Timing(all.found_to(target).paths, study.longest)

  <div class="verdict effect-{@effect.name}" role="status">
    <h3>{@effect.label}</h3>
    <p>
      {verdict(
        document.current.name_of(all.from),
        document.current.name_of(target),
        tracing.listed,
      )}
    </p>
  </div>
  <TimingLines at_first={@timing.at_first.effect.label} later={@timing.later.effect.label}/>
  if all.hides_disagreement(target, study.longest) {
    <p class="alert warning">"With longer routes, this effect would be ambiguous."</p>
  }
  for warning in @timing.warnings() { <p class="alert warning">{warning}</p> }
  <RouteRows routes={tracing.listed} open_route={tracing.open_route}>
    view outcome(route) { <b>{effect_of([route]).label}</b> }
  </RouteRows>
  <LeftOut found={all.found_to(target)} thing="route"/>
}
