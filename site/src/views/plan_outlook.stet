// What the plan would do to its goal, to the other factors and to the loops.
import ../rules/catalog { Entry }
import ../rules/outlook { Judgement, is_broken, side_effects, verdict_of_route }
import ../rules/plan_sentences { explain_verdict, side_effect_warning, verdict_warnings }
import ../rules/routes { Effect }
import ../state/document
import ../state/planning
import ../state/study
import ./limits { EarlyStop, LeftOut, ShowMore }
import ./route_rows { RouteRows }
import ./timing_lines { TimingLines }

pub view PlanVerdict(judged: Judgement) {
  plan = document.current.plan

  <div id="verdict" class="verdict verdict-{judged.verdict().name}" role="status" tabindex="-1">
    <h3>{judged.verdict().label}</h3>
    <p>{explain_verdict(document.current, judged, study.longest)}</p>
  </div>
  <TimingLines
    at_first={judged.at_first().label}
    later={judged.later().label}
    turn={judged.turn()}
  />
  for warning in verdict_warnings(judged) { <p class="alert warning">{warning}</p> }
  <RouteRows
    routes={planning.listed}
    open_route={planning.open_route}
    lowered={plan.lowered()}
    label="Routes to the goal"
  >
    view outcome(route) {
      verdict = verdict_of_route(plan, judged.goal, route)
      <b class="verdict-{verdict.name}">{verdict.label}</b>
    }
  </RouteRows>
  <LeftOut found={judged.found} thing="route"/>
}

pub view SideEffects() {
  live sides = side_effects(document.current, planning.found, study.longest)
  live found = planning.found.ending_in(@sides.map(side => side.factor.id))

  if @sides.is_empty() { return }
  <section class="part side-effects" aria-label="Side effects">
    <h3>"Side effects"</h3>
    if side_effect_warning(@sides) is some(warning) { <p class="alert warning">{warning}</p> }
    for effect in Effect.all {
      group = @sides.filter(side => side.finding.effect == effect)
      if group.is_empty() { continue }
      <section class="group effect-{effect.name}">
        <h4>{effect.heading}</h4>
        for side in group key side.factor.id { <span class="item">{side.factor.name}</span> }
      </section>
    }
    <LeftOut found={@found} thing="route" which=" to these factors"/>
  </section>
}

pub view BrokenLoops() {
  plan = document.current.plan

  <section class="part loops" aria-label="Broken and remaining loops">
    <h3>"Loops"</h3>
    <p class="muted">"A loop through a factor with a move is broken."</p>
    <EarlyStop found={study.all_loops} thing="loop"/>
    <LoopGroup
      class="broken"
      heading="Broken"
      loops={study.listed.filter(it => is_broken(it, plan))}
    />
    <LoopGroup
      class="remaining"
      heading="Remaining"
      loops={study.listed.filter(it => not is_broken(it, plan))}
    />
    <LeftOut found={study.all_loops} thing="loop"/>
  </section>
}

view LoopGroup(heading: Str, loops: List<Entry>, ...section) {
  var shown = limits.rows_at_a_time

  <section class="group" ...>
    <h4>{heading}</h4>
    if loops.is_empty() { <span class="muted">"None"</span> }
    for entry in loops[..min(@shown, loops.size)] {
      <span class="item tone-{entry.kind.name}"><b>{entry.tag}</b>" {entry.title()}"</span>
    }
    <ShowMore shown={edit @shown} total={loops.size}/>
  </section>
}
