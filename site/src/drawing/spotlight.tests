import ../rules/helpers { Link, SmallId, linked }
import ../rules/routes { Routes, effect_of }

test "the board's marks agree with the verdicts" (
  links: List<Link>,
  from: SmallId,
  longest: SmallId,
) {
  all = Routes(linked(links), from)
  light = on_rise(from).toward(none, all.found, longest)
  for to in 0..5 {
    expected: Tone? = match effect_of(all.to(to, longest)) {
      :no_route => none
      :raises => :up
      :lowers => :down
      :ambiguous => :both
    }

    expect light.outcomes.get(to) == expected
  }
}
