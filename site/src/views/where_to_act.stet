// The moves that would help the goal, each of which one press adds to the plan.
import ../rules/findings { warning_for }
import ../rules/plan { Move }
import ../rules/suggestions { Advice, Suggestion, approaches, suggest }
import ../state/document
import ../state/study
import ./limits { EarlyStop, LeftOut }

pub view WhereToAct() {
  live found = approaches(document.current)
  live all = suggest(document.current, @found, study.listed, study.longest)
  live doubtful = @all.filter(it => it.is_doubtful).map(it => it.factor.name)

  if @all.is_empty() { return }
  <section class="part suggestions" aria-label="Where to act">
    <h3>"Where to act"</h3>
    <p class="muted">
      "Each factor has its count of unbroken loops. Press one under Raise or Lower to add that move."
    </p>
    <EarlyStop found={@found} thing="route"/>
    if warning_for("suggestion", @doubtful) is some(warning) {
      <p class="alert warning">{warning}</p>
    }
    for advice in Advice.all {
      group = @all.filter(it => it.advice == advice)
      if group.is_empty() { continue }
      <section class="group advice-{advice.name}">
        <h4>{advice.label}</h4>
        for suggestion in group key suggestion.factor.id { <Item suggestion={suggestion}/> }
      </section>
    }
    <LeftOut found={@found} thing="route" which=" from these factors"/>
  </section>
}

view Item(suggestion: Suggestion) {
  (factor, loops) = (suggestion.factor, suggestion.loops.with_noun("loop"))

  // The button is about to go, and the verdict is what the team wants to know next.
  fn add(move: Move) {
    if document.attempt(it => it.set_move(move)) { Window.focus("verdict") }
  }

  if suggestion.advice.setting is some(setting) {
    <button
      aria-label="{setting.label} {factor.name} ({loops})"
      on.click={add(Move { factor: factor.id, setting })}
    >
      <span>"{factor.name} "<small>"({loops})"</small></span>
    </button>
  } else {
    <span class="item">"{factor.name} "<small>"({loops})"</small></span>
  }
}
