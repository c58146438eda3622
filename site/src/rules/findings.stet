// What some routes add up to at the chosen length: all together, at first, and later. Routes and
// Plan both go by these, and give the same warnings where longer routes would change one.
import ./arrow { Arrow, FactorId, is_even }
import ./routes { Effect, Routes, effect_of, ends_in_rise }

// A finding is doubtful if it's only clear because the longer routes are left out.
pub data Finding { effect: Effect, is_doubtful: Bool }

// Whether a finding is what these routes add up to.
pub spec fn Finding.sums_up(
  self,
  routes: [List<Arrow>],
  longest: Int,
  lowered: [FactorId],
) -> Bool {
  rises = any route in routes { route.size <= longest and ends_in_rise(route, lowered) }
  falls = any route in routes { route.size <= longest and not ends_in_rise(route, lowered) }
  ever_rises = any route in routes { ends_in_rise(route, lowered) }
  ever_falls = any route in routes { not ends_in_rise(route, lowered) }
  @is_doubtful == (ever_rises and ever_falls and not (rises and falls)) and match @effect {
    :ambiguous => rises and falls
    :raises => rises and not falls
    :lowers => falls and not rises
    :no_route => not rises and not falls
  }
}

// `routes` has all that were found, whatever their length.
pub fn Finding.new(routes: [List<Arrow>], longest: Int, lowered: [FactorId] = []) -> Finding {
  claim result.sums_up(routes, longest, lowered)

  effect = effect_of(routes.filter(route => route.size <= longest), lowered)
  Finding { effect, is_doubtful: effect != :ambiguous and effect_of(routes, lowered) == :ambiguous }
}

// What a rise in the factor that `all` starts from does to `to`.
pub fn finding_for(all: Routes, to: FactorId, longest: Int) -> Finding {
  claim result.effect == effect_of(all.to(to, longest))

  // Any two routes that disagree, as far as the search got, lead to a verdict or a warning.
  claim (result.is_doubtful or result.effect == :ambiguous) == any one: List<Arrow> {
    any other: List<Arrow> {
      all.has_reached(one, to) and all.has_reached(other, to) and is_even(one) != is_even(other)
    }
  }

  claim not (result.is_doubtful and result.effect == :ambiguous)

  // The longer routes can't settle a disagreement, and in a tangle they're most of the work.
  if effect_of(all.to(to, longest)) == :ambiguous {
    return Finding { effect: :ambiguous, is_doubtful: false }
  }

  Finding(all.found_to(to).paths, longest)
}

pub data Timing { at_first: Finding, later: Finding }

pub spec fn has_delay(route: [Arrow]) -> Bool {
  any arrow in route { arrow.is_delayed }
}

pub fn Timing.new(routes: [List<Arrow>], longest: Int, lowered: [FactorId] = []) -> Timing {
  claim result.at_first.sums_up(routes.filter(route => not has_delay(route)), longest, lowered)
  claim result.later.sums_up(routes.filter(route => has_delay(route)), longest, lowered)

  Timing {
    at_first: Finding(routes.filter(route => not is_delayed(route)), longest, lowered),
    later: Finding(routes.filter(route => is_delayed(route)), longest, lowered),
  }
}

fn is_delayed(route: [Arrow]) -> Bool { route.any(arrow => arrow.is_delayed) }

pub fn Timing.warnings(self) -> List<Text> {
  claim result.size == [@at_first, @later].count(finding => finding.is_doubtful)

  var warnings = List<Text>()
  if @at_first.is_doubtful {
    warnings.push("With longer routes, it would be ambiguous at first.")
  }

  if @later.is_doubtful {
    warnings.push("With longer routes, it would be ambiguous later.")
  }

  warnings
}

// The warnings that go under an answer and its timing. `thing` is what the tab calls that answer.
pub fn answer_warnings(thing: Str, overall: Finding, timing: Timing) -> List<Text> {
  claim result.size == [overall, timing.at_first, timing.later].count(it => it.is_doubtful)

  var warnings = timing.warnings()
  if overall.is_doubtful {
    warnings.insert(0, "With longer routes, this {thing} would be ambiguous.")
  }

  warnings
}

// The warning that goes over a list of factors, of which those with these names are doubtful.
pub fn warning_for(thing: Str, names: [Text]) -> Text? {
  if names.is_empty() { return none }
  "With longer routes, the {thing} would be ambiguous for {names.join(", ")}."
}
