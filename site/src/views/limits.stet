// How far the searches go, and what they leave out.
import ../rules/omissions { omission }
import ../rules/paths { Found }
import ../state/study

pub const rows_at_a_time = 30

pub view LengthSlider(label: Str) {
  <div class="length">
    <span>{label}</span>
    <input
      type="range"
      aria-label={label}
      min="2"
      max={study.max_longest}
      value={study.longest}
      on.input={study.set_longest(value)}
    />
    <output>"{study.longest} arrows"</output>
  </div>
}

// Warns if a search gave up before the length that was asked for.
pub view EarlyStop(found: Found, things: Str) {
  if omission(found, study.longest) is :cut_short(length) {
    <p class="alert warning">
      "This diagram is too tangled to search in full. These are all the {things} of up to {length.with_noun("arrow", "arrows")}, and there may be longer ones."
    </p>
  }
}

// Says how many are longer than the chosen length, as far as that's known.
pub view LeftOut(found: Found, thing: Str) {
  longer = "longer {thing}"

  match omission(found, study.longest) {
    :exactly(count) => <p class="muted">"This length leaves out {count.with_noun(longer)}."</p>
    :at_least(count) => <p class="muted">
      "This length leaves out at least {count.with_noun(longer)}."
    </p>
    :unknown => <p class="muted">
      "There may be {longer}s. This diagram is too tangled to count them."
    </p>
    :nothing | :cut_short(_) => {}  // EarlyStop warns of the second.
  }
}

// Lengthens a list that shows only its first `shown` rows.
pub view ShowMore(edit shown: Int, total: Int) {
  if total > @shown {
    <button on.click={@shown += rows_at_a_time}>
      "Show more ({(total - @shown).with_commas()} left)"
    </button>
  }
}
