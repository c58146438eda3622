// How far the searches go, and what they leave out.
import ../rules/paths { Found }
import ../state/study

pub const rows_at_a_time = 30

pub view LengthSlider(label: Str) {
  <div class="length">
    <span>{label}</span>
    <input
      type="range"
      aria-label={label}
      min="2"
      max={study.max_longest}
      value={study.longest}
      on.input={study.set_longest(value)}
    />
    <output>"{study.longest} arrows"</output>
  </div>
}

// Warns if a search gave up before the length that was asked for.
pub view EarlyStop(found: Found, things: Str) {
  if found.stopped_after is some(length) and length < study.longest {
    <p class="alert warning">
      "This diagram is too tangled to search in full. These are all the {things} of up to {length.with_noun("arrow", "arrows")}, and there may be longer ones."
    </p>
  }
}

// Says how many were found that are longer than the chosen length.
pub view LeftOut(found: Found, count: Int, thing: Str) {
  if count > 0 {
    least = if found.stopped_after is none { "" } else { "at least " }
    things = count.with_noun("longer {thing}", "longer {thing}s")
    <p class="muted">"This length leaves out {least}{things}."</p>
  }
}

// Lengthens a list that shows only its first `shown` rows.
pub view ShowMore(edit shown: Int, total: Int) {
  if total > @shown {
    <button on.click={@shown += rows_at_a_time}>
      "Show more ({(total - @shown).with_commas()} left)"
    </button>
  }
}
