// Explains the colors and marks that Routes and Plan put on the board. It stays while something is
// selected, since picking a factor on the board both selects it and lights its routes.
import ../drawing/spotlight { Tone }
import ../state/study

pub view MarksLegend() {
  if study.topic is not :routes | :plan { return }
  <ul class="legend marks" aria-label="Colors and marks">
    if study.topic == :plan {
      <li><b class="pill">"Goal"</b><span class="wide-only">"what we want"</span></li>
      <li><b class="pill">"↑ ↓ ="</b>"raise, lower, hold"</li>
      <li><b class="cut">"✕"</b>"stops counting"</li>
    } else {
      <li><b class="pill">"↑"</b>"the rise starts here"</li>
    }
    <Color tone={:up} meaning="raised"/>
    <Color tone={:down} meaning="lowered"/>
    <Color tone={:both} meaning="both ways"/>
  </ul>
}

view Color(tone: Tone, meaning: Str) {
  <li class="tone-{tone.name}">
    <span class="band"><b class="pill">{tone.symbol}</b></span>{meaning}
  </li>
}
