// The list of feedback loops.
import ../rules/catalog { Entry }
import ../rules/loops { Kind }
import ../rules/sentences { measure }
import ../state/reading
import ../state/study
import ./limits { EarlyStop, LeftOut, LengthSlider, ShowMore }
import ./loop_reader { LoopReader }
import ./path_line { PathLine }

pub view LoopsPanel() {
  var shown = limits.rows_at_a_time

  <header>
    <h2>{study.listed.size.with_noun("feedback loop", "feedback loops")}</h2>
    <p class="tally">
      for kind in Kind.all {
        <span class="tone-{kind.name}">
          "{study.listed.count(entry => entry.kind == kind).with_commas()} {kind.name}"
        </span>
      }
    </p>
  </header>
  <LengthSlider label="Longest loop"/>
  <EarlyStop found={study.all_loops} thing="loop"/>
  if study.all_loops.paths.is_empty() and study.all_loops.stopped_after is none {
    <p class="empty">
      "A loop appears here as soon as the arrows lead from a factor back to itself."
    </p>
  }
  <ul class="findings">
    for entry in study.listed[..min(@shown, study.listed.size)] { <LoopRow entry={entry}/> }
  </ul>
  <ShowMore shown={edit @shown} total={study.listed.size}/>
  if not study.listed.is_empty() and reading.entry is none {
    <p class="muted">
      "Open a loop to read it out. A reinforcing loop feeds a change, and a balancing one resists it."
    </p>
  }
  <LeftOut found={study.all_loops} thing="loop"/>
}

view LoopRow(entry: Entry) {
  live is_open = reading.entry?.factors == entry.factors

  <li id="loop-{entry.tag}" class="loop finding tone-{entry.kind.name}" class.open={@is_open}>
    <button class="summary plain" aria-expanded={@is_open} on.click={reading.toggle(entry.factors)}>
      <span class="tag">{entry.tag}</span>
      <span class="about">
        <strong>{entry.title()}</strong>
        <small class="facts">
          // The title of a loop with no name already gives its kind.
          if entry.name is not none { <b>{entry.kind.label}</b>" · " }
          {measure(entry.path)}
        </small>
        <small class="itinerary"><PathLine path={entry.path}/></small>
      </span>
    </button>
    if @is_open { <LoopReader entry={entry}/> }
  </li>
}
