// How far the searches go, and what they leave out.
import ../rules/omissions { omission }
import ../rules/paths { Found }
import ../state/study

pub const rows_at_a_time = 30

pub view LengthSlider(label: Str) {
  <div class="length">
    <span>{label}</span>
    <input
      type="range"
      aria-label={label}
      min="2"
      max={study.max_longest}
      value={study.longest}
      on.input={study.set_longest(value)}
    />
    <output>"{study.longest} arrows"</output>
  </div>
}

// Warns if a search gave up before the length that was asked for.
pub view EarlyStop(found: Found, thing: Str) {
  left_out = omission(found, study.longest)

  if left_out is :cut_short(_) and left_out.notice(thing) is some(notice) {
    <p class="alert warning">{notice}</p>
  }
}

// Says how many are longer than the chosen length, as far as that's known.
pub view LeftOut(found: Found, thing: Str, which: Str = "") {
  left_out = omission(found, study.longest)

  if left_out is not :cut_short(_) and left_out.notice(thing, which) is some(notice) {
    <p class="muted">{notice}</p>
  }
}

// Lengthens a list that shows only its first `shown` rows.
pub view ShowMore(edit shown: Int, total: Int) {
  if total > @shown {
    <button on.click={@shown += rows_at_a_time}>
      "Show more ({(total - @shown).with_commas()} left)"
    </button>
  }
}
