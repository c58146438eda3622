// Where else a team could act on its goal.
import ./arrow { Arrow, FactorId, is_even }
import ./catalog { Entry }
import ./diagram { Diagram, Factor }
import ./findings { Finding }
import ./outlook { enters_no_move, free_factors, is_broken, verdict_on }
import ./paths { Found, has_no_repeats, is_path, search }
import ./plan { Setting }

// A route to the goal, from a factor that could be given a move.
spec fn is_approach(diagram: Diagram, path: [Arrow]) -> Bool {
  is_path(diagram.arrows, path)
    and diagram.plan.aims_at(path[path.size - 1].to)
    and not diagram.plan.aims_at(path[0].from)
    and not diagram.plan.has_move(path[0].from)
    and enters_no_move(diagram.plan, path)
}

// One search, back from the goal, serves all the factors that lead to it.
pub fn approaches(diagram: Diagram, limit: u32 = paths.usual_limit) -> Found {
  claim every path in result.paths { is_approach(diagram, path) and result.covers(path.size) }
  claim every path: List<Arrow> {
    if is_approach(diagram, path) and result.covers(path.size) { result.paths.has(path) }
  }

  claim has_no_repeats(result.paths)

  goal = diagram.plan.goal?.factor else return Found {}
  backward =
    search(diagram.with_arrows_reversed(), :avoiding([goal], diagram.plan.moved() + [goal]), limit)
  Found { paths: backward.paths.map(path => retraced(path)), stopped_after: backward.stopped_after }
}

fn retraced(path: [Arrow]) -> List<Arrow> { path.reversed().map(arrow => arrow.reversed()) }

pub table Advice | label: Str  | setting: Setting? {
  raise          | "Raise"     | :raise
  lower          | "Lower"     | :lower
  both_ways      | "Both ways" | none
  no_route       | "No route"  | none
}

// `loops` counts the unbroken loops through the factor.
pub data Suggestion { factor: Factor, advice: Advice, is_doubtful: Bool, loops: Int }

// Whether a suggestion is what its factor's routes add up to, going by their signs alone.
spec fn Suggestion.sums_up(
  self,
  routes: [List<Arrow>],
  longest: Int,
  is_rise_wanted: Bool,
) -> Bool {
  own = routes.filter(route => route.size > 0 and route[0].from == @factor.id)
  rise_helps = any route in own { route.size <= longest and is_even(route) == is_rise_wanted }
  fall_helps = any route in own { route.size <= longest and is_even(route) != is_rise_wanted }
  disagree = (any route in own { is_even(route) }) and any route in own { not is_even(route) }
  @is_doubtful == (disagree and not (rise_helps and fall_helps)) and match @advice {
    :raise => rise_helps and not fall_helps
    :lower => fall_helps and not rise_helps
    :both_ways => rise_helps and fall_helps
    :no_route => not rise_helps and not fall_helps
  }
}

// Those in the most loops come first. `found` is what `approaches` found.
pub fn suggest(diagram: Diagram, found: Found, listed: [Entry], longest: Int) -> List<Suggestion> {
  claim if diagram.plan.goal is some(goal) {
    is_permutation(result.map(it => it.factor), free_factors(diagram))
      and every it in result { it.sums_up(found.paths, longest, goal.direction == :up) }
  } else {
    result.is_empty()
  }

  claim every it in result {
    it.loops == listed.count(
      entry => entry.factors.has(it.factor.id) and not is_broken(entry, diagram.plan)
    )
  }

  claim every at in 1..result.size { result[at - 1].loops >= result[at].loops }

  goal = diagram.plan.goal else return []
  unbroken = listed.filter(entry => not is_broken(entry, diagram.plan))
  suggestions = free_factors(diagram).map(factor => {
    rise = Finding(found.paths.filter(path => path.first()?.from == factor.id), longest)
    advice: Advice = match verdict_on(goal, rise.effect) {
      :helps => :raise
      :hurts => :lower
      :ambiguous => :both_ways
      :no_route => :no_route
    }

    loops = unbroken.count(entry => entry.factors.has(factor.id))
    Suggestion { factor, advice, is_doubtful: rise.is_doubtful, loops }
  })

  suggestions.sorted_by(suggestion => -suggestion.loops)
}
