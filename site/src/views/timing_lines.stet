// How a verdict divides between the routes that have no delay and those that have one.
import ../rules/findings { Timing }

pub view TimingLines(at_first: Str, later: Str) {
  <dl class="timing">
    <div><dt>"At first"<small>"routes with no delay"</small></dt><dd>{at_first}</dd></div>
    <div><dt>"Later"<small>"routes with a delay"</small></dt><dd>{later}</dd></div>
  </dl>
}

pub view TimingWarnings(timing: Timing) {
  for warning in timing.warnings() { <p class="alert warning">{warning}</p> }
}
