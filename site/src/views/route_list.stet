// The routes between two factors, and whether they agree.
import ../rules/arrow { FactorId }
import ../rules/findings { Timing, answer_warnings, finding_for }
import ../rules/routes { Routes, effect_of }
import ../rules/sentences { verdict }
import ../state/document
import ../state/study
import ../state/tracing
import ./limits { LeftOut }
import ./route_rows { RouteRows }
import ./timing_lines { TimingLines }

pub view RouteList(all: Routes, target: FactorId) {
  live found = all.found_to(target)
  live overall = finding_for(all, target, study.longest)
  live timing = Timing(@found.paths, study.longest)

  <div class="verdict effect-{@overall.effect.name}" role="status">
    <h3>{@overall.effect.label}</h3>
    <p>
      {verdict(
        document.current.name_of(all.from),
        document.current.name_of(target),
        tracing.listed,
      )}
    </p>
  </div>
  <TimingLines at_first={@timing.at_first.effect.label} later={@timing.later.effect.label}/>
  for warning in answer_warnings("effect", @overall, @timing) {
    <p class="alert warning">{warning}</p>
  }
  <RouteRows routes={tracing.listed} open_route={tracing.open_route}>
    view outcome(route) { <b>{effect_of([route]).label}</b> }
  </RouteRows>
  <LeftOut found={@found} thing="route"/>
}
