// The routes between two factors, and whether they agree.
import ../drawing/spotlight { tone_of }
import ../rules/arrow { Arrow, Direction, FactorId, follow, tails }
import ../rules/findings { Timing }
import ../rules/routes { Routes, effect_of }
import ../rules/sentences { measure, verdict }
import ../state/document
import ../state/study
import ../state/tracing
import ./limits { LeftOut, ShowMore }
import ./path_line { PathLine }
import ./story { Story }
import ./timing_lines { TimingLines }

pub view RouteList(all: Routes, target: FactorId) {
  var shown = limits.rows_at_a_time
  live effect = effect_of(tracing.listed)
  live timing = Timing(all.found_to(target).paths, study.longest)
  live rows: List<List<Arrow>> = tracing.listed[..min(@shown, tracing.listed.size)]

  // The board would go on following a route that nobody can see being read out.
  task close_if_out_of_sight {
    run while tracing.open_route is some(route) and not @rows.has(route)

    tracing.close_route()
  }

  <div class="verdict effect-{@effect.name}" role="status">
    <h3>{@effect.label}</h3>
    <p>
      {verdict(
        document.current.name_of(all.from),
        document.current.name_of(target),
        tracing.listed,
      )}
    </p>
  </div>
  <TimingLines at_first={@timing.at_first.effect.label} later={@timing.later.effect.label}/>
  if all.hides_disagreement(target, study.longest) {
    <p class="alert warning">"With longer routes, this effect would be ambiguous."</p>
  }
  for warning in @timing.warnings() { <p class="alert warning">{warning}</p> }
  <ul class="findings">
    for route in @rows key tails(route) {
      <RouteRow
        route={route}
        change={:up}
        is_open={tracing.open_route == route}
        on.toggle={tracing.toggle_route(route)}
      >
        <b>{effect_of([route]).label}</b>
      </RouteRow>
    }
  </ul>
  <ShowMore shown={edit @shown} total={tracing.listed.size}/>
  <LeftOut found={all.found_to(target)} thing="route"/>
}

// A route that opens to be read out from this change. Its children say what it does.
pub view RouteRow(
  route: List<Arrow>,
  change: Direction,
  is_open: Bool,
  children: view(),
  on.toggle,
) {
  live tone = tone_of(follow(route, change))

  <li class="route finding tone-{@tone.name}" class.open={is_open}>
    <button class="summary plain" aria-expanded={is_open} on.click={on.toggle()}>
      <span class="symbol" aria-hidden="true">{@tone.symbol}</span>
      <span class="about">
        <strong><PathLine path={route}/></strong>
        <small class="facts">children()" · {measure(route)}"</small>
      </span>
    </button>
    if is_open {
      <div class="details"><Story steps={sentences.story(document.current, route, change)}/></div>
    }
  </li>
}
