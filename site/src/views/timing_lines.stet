// How a verdict divides between the routes that have no delay and those that have one.

pub view TimingLines(at_first: Str, later: Str, turn: Str? = none) {
  <div class="timing">
    <dl>
      <div><dt>"At first"<small>"routes with no delay"</small></dt><dd>{at_first}</dd></div>
      <div><dt>"Later"<small>"routes with a delay"</small></dt><dd>{later}</dd></div>
    </dl>
    if turn is some(name) { <p class="turn">{name}</p> }
  </div>
}
