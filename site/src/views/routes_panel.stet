// Asks what a rise in one factor does to the others.
import ../rules/findings { finding_for, warning_for }
import ../rules/routes { Effect, Routes }
import ../state/document
import ../state/study
import ../state/tracing
import ./factor_select { FactorSelect }
import ./limits { EarlyStop, LeftOut, LengthSlider }
import ./route_list { RouteList }

pub view RoutesPanel() {
  <h2>"Where does a change lead?"</h2>
  <div class="phrase">
    <span>"From a rise in"</span>
    <FactorSelect
      label="From"
      chosen={tracing.cause}
      on.choose={tracing.choose(value, tracing.target)}
    />
    <span>"to"</span>
    <FactorSelect
      label="To"
      blank="Every other factor"
      chosen={tracing.target}
      on.choose={tracing.choose(tracing.cause, value)}
    />
  </div>
  <LengthSlider label="Longest route"/>
  if tracing.from_cause is some(all) {
    <EarlyStop found={all.found} thing="route"/>
    if tracing.target == all.from {
      <p class="empty">
        "A route from a factor back to itself is a loop. Choose another factor, or see Loops."
      </p>
    } else if tracing.target is some(target) {
      <RouteList key={(all.from, target)} all={all} target={target}/>
    } else {
      <Overview all={all}/>
    }
  } else {
    <p class="empty">
      "Choose a factor, here or on the board, to see what it raises, what it lowers and what it pulls both ways."
    </p>
  }
}

view Overview(all: Routes) {
  live others = document.current.factors.filter(factor => factor.id != all.from)
  live findings = Map.of(@others, factor => (factor.id, finding_for(all, factor.id, study.longest)))
  live doubtful = @others.filter(factor => @findings[factor.id].is_doubtful).map(it => it.name)

  if warning_for("effect", @doubtful) is some(warning) { <p class="alert warning">{warning}</p> }
  for effect in Effect.all {
    factors = @others.filter(factor => @findings[factor.id].effect == effect)
    if factors.is_empty() { continue }
    <section class="group effect-{effect.name}">
      <h3>{effect.heading}</h3>
      for factor in factors {
        <button aria-label="Routes to {factor.name}" on.click={tracing.choose(all.from, factor.id)}>
          {factor.name}
        </button>
      }
    </section>
  }
  <LeftOut found={all.found} thing="route"/>
  <p class="muted">"Choose a second factor to see the routes to it."</p>
}
