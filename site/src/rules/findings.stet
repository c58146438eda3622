// What some routes add up to at the chosen length: all together, at first, and later.
import ./arrow { Arrow, FactorId }
import ./routes { Effect, effect_of, ends_in_rise }

// A finding is doubtful if it's only clear because the longer routes are left out.
pub data Finding { effect: Effect, is_doubtful: Bool }

// Whether a finding is what these routes add up to.
pub spec fn Finding.sums_up(
  self,
  routes: [List<Arrow>],
  longest: Int,
  lowered: [FactorId],
) -> Bool {
  rises = any route in routes { route.size <= longest and ends_in_rise(route, lowered) }
  falls = any route in routes { route.size <= longest and not ends_in_rise(route, lowered) }
  ever_rises = any route in routes { ends_in_rise(route, lowered) }
  ever_falls = any route in routes { not ends_in_rise(route, lowered) }
  @is_doubtful == (ever_rises and ever_falls and not (rises and falls)) and match @effect {
    :ambiguous => rises and falls
    :raises => rises and not falls
    :lowers => falls and not rises
    :no_route => not rises and not falls
  }
}

// `routes` has all that were found, whatever their length.
pub fn Finding.new(routes: [List<Arrow>], longest: Int, lowered: [FactorId] = []) -> Finding {
  claim result.sums_up(routes, longest, lowered)

  effect = effect_of(routes.filter(route => route.size <= longest), lowered)
  Finding { effect, is_doubtful: effect != :ambiguous and effect_of(routes, lowered) == :ambiguous }
}

pub data Timing { at_first: Finding, later: Finding }

pub spec fn has_delay(route: [Arrow]) -> Bool {
  any arrow in route { arrow.is_delayed }
}

pub fn Timing.new(routes: [List<Arrow>], longest: Int, lowered: [FactorId] = []) -> Timing {
  claim result.at_first.sums_up(routes.filter(route => not has_delay(route)), longest, lowered)
  claim result.later.sums_up(routes.filter(route => has_delay(route)), longest, lowered)

  Timing {
    at_first: Finding(routes.filter(route => not is_delayed(route)), longest, lowered),
    later: Finding(routes.filter(route => is_delayed(route)), longest, lowered),
  }
}

fn is_delayed(route: [Arrow]) -> Bool { route.any(arrow => arrow.is_delayed) }

pub fn Timing.warnings(self) -> List<Text> {
  claim result.size == [@at_first, @later].count(finding => finding.is_doubtful)

  var warnings = List<Text>()
  if @at_first.is_doubtful {
    warnings.push("With longer routes, it would be ambiguous at first.")
  }

  if @later.is_doubtful {
    warnings.push("With longer routes, it would be ambiguous later.")
  }

  warnings
}
