// A change that's followed round a loop or along a route, a sentence at a time.
import ../drawing/spotlight { tone_of }
import ../rules/sentences { Step }

pub view Story(steps: [Step], playing: Int? = none) {
  <ol class="story">
    for at, step in steps key at {
      tone = tone_of(step.outcome)
      <li
        class="tone-{tone.name}"
        class.untold={at > (playing else at)}
        aria-current={if playing == at { "step" } else { "false" }}
      >
        <span class="symbol" aria-hidden="true">{tone.symbol}</span>
        <span class="sentence">{step.sentence}</span>
      </li>
    }
  </ol>
}
