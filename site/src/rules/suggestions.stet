// Where else a team could act on its goal.
import ./arrow { Arrow, FactorId, is_even }
import ./catalog { Entry }
import ./diagram { Diagram, Factor }
import ./findings { Finding }
import ./outlook { enters_no_move, free_factors, is_broken, verdict_on }
import ./paths { Found, Scope, has_more_paths_than, has_no_repeats, is_path, is_wanted, search }
import ./plan { Goal, Plan, Setting }

// A route to the goal, from a factor that could be given a move.
spec fn is_approach(diagram: Diagram, path: [Arrow]) -> Bool {
  is_path(diagram.arrows, path)
    and diagram.plan.aims_at(path[path.size - 1].to)
    and not diagram.plan.aims_at(path[0].from)
    and not diagram.plan.has_move(path[0].from)
    and enters_no_move(diagram.plan, path)
}

// One search, back from the goal, serves all the factors that lead to it.
pub fn approaches(diagram: Diagram, limit: u32 = paths.usual_limit) -> Found {
  claim every path in result.paths { is_approach(diagram, path) and result.covers(path.size) }
  claim every path: List<Arrow> {
    if is_approach(diagram, path) and result.covers(path.size) { result.paths.has(path) }
  }

  claim has_no_repeats(result.paths)
  claim if result.stopped_after is some(reached) {
    diagram.plan.goal is some(goal)
      and has_more_paths_than(
        diagram.with_arrows_reversed().arrows,
        back_from(goal.factor, diagram.plan),
        limit,
        reached + 1,
      )
  }

  goal = diagram.plan.goal?.factor else return Found {}
  reversed = diagram.with_arrows_reversed()
  backward = search(reversed, back_from(goal, diagram.plan), limit)
  paths = backward.paths.map(path => retraced(path))

  // Each path that was found is an approach read backward, and each approach is found that way.
  prove every at in 0..paths.size { is_approach(diagram, paths[at]) } by {
    is_found_backward(diagram, reversed, goal, paths[at], backward.paths[at])
  }

  prove every path: List<Arrow> {
    if is_approach(diagram, path) and backward.covers(path.size) { paths.has(path) }
  } by {
    // Read backward, it's a path that the search wants.
    back = retraced(path)
    is_found_backward(diagram, reversed, goal, path, back)
    prove backward.paths.has(back) and retraced(back) == path
  }

  Found { paths, stopped_after: backward.stopped_after }
}

fn back_from(goal: FactorId, plan: Plan) -> Scope { :avoiding([goal], plan.moved() + [goal]) }

fn retraced(path: [Arrow]) -> List<Arrow> {
  claim is_retracing(path, result) and is_retracing(result, path)

  path.reversed().map(arrow => arrow.reversed())
}

spec fn is_retracing(one: [Arrow], other: [Arrow]) -> Bool {
  one.size == other.size
    and every at in 0..one.size { other[at] == one[one.size - 1 - at].reversed() }
}

proof fn is_found_backward(
  diagram: Diagram,
  reversed: Diagram,
  goal: FactorId,
  path: [Arrow],
  back: [Arrow],
) {
  require reversed.arrows == diagram.arrows.map(arrow => arrow.reversed())
  require diagram.plan.aims_at(goal) and is_retracing(path, back) and is_retracing(back, path)
  claim is_approach(diagram, path)
    == is_wanted(reversed.arrows, back_from(goal, diagram.plan), back)

  if is_approach(diagram, path) {
    retracing_keeps_a_path(diagram.arrows, reversed.arrows, path, back)

    // An approach leaves neither the goal nor a factor with a move.
    prove every at in 0..path.size {
      path[at].from != goal and not diagram.plan.has_move(path[at].from)
    }
  }

  if is_wanted(reversed.arrows, back_from(goal, diagram.plan), back) {
    retracing_keeps_a_path(reversed.arrows, diagram.arrows, back, path)
    prove every at in 0..path.size { not diagram.plan.has_move(path[at].to) } by {
      prove at == path.size - 1 or path[at].to == back[back.size - 2 - at].to
    }
  }
}

proof fn retracing_keeps_a_path(arrows: [Arrow], reversed: [Arrow], path: [Arrow], back: [Arrow]) {
  require every arrow in arrows { reversed.has(arrow.reversed()) }
  require is_path(arrows, path) and is_retracing(path, back)
  claim is_path(reversed, back)
}

pub table Advice | label: Str  | setting: Setting? {
  raise          | "Raise"     | :raise
  lower          | "Lower"     | :lower
  both_ways      | "Both ways" | none
  no_route       | "No route"  | none
}

// `loops` counts the unbroken loops through the factor.
pub data Suggestion { factor: Factor, advice: Advice, is_doubtful: Bool, loops: Int }

// Whether a suggestion is what its factor's routes add up to, going by their signs alone.
spec fn Suggestion.sums_up(
  self,
  routes: [List<Arrow>],
  longest: Int,
  is_rise_wanted: Bool,
) -> Bool {
  own = routes.filter(route => route.size > 0 and route[0].from == @factor.id)
  rise_helps = any route in own { route.size <= longest and is_even(route) == is_rise_wanted }
  fall_helps = any route in own { route.size <= longest and is_even(route) != is_rise_wanted }
  disagree = (any route in own { is_even(route) }) and any route in own { not is_even(route) }
  @is_doubtful == (disagree and not (rise_helps and fall_helps)) and match @advice {
    :raise => rise_helps and not fall_helps
    :lower => fall_helps and not rise_helps
    :both_ways => rise_helps and fall_helps
    :no_route => not rise_helps and not fall_helps
  }
}

// Those in the most loops come first. `found` is what `approaches` found.
pub fn suggest(diagram: Diagram, found: Found, listed: [Entry], longest: Int) -> List<Suggestion> {
  claim if diagram.plan.goal is some(goal) {
    is_permutation(result.map(it => it.factor), free_factors(diagram))
      and every it in result { it.sums_up(found.paths, longest, goal.direction == :up) }
  } else {
    result.is_empty()
  }

  claim every it in result {
    it.loops == listed.count(
      entry => entry.factors.has(it.factor.id) and not is_broken(entry, diagram.plan)
    )
  }

  claim every at in 1..result.size { result[at - 1].loops >= result[at].loops }

  goal = diagram.plan.goal else return []
  unbroken = listed.filter(entry => not is_broken(entry, diagram.plan))
  free_factors(diagram)
    .map(factor => suggestion_for(factor, goal, found.paths, unbroken, longest))
    .sorted_by(suggestion => -suggestion.loops)
}

fn suggestion_for(
  factor: Factor,
  goal: Goal,
  routes: [List<Arrow>],
  unbroken: [Entry],
  longest: Int,
) -> Suggestion {
  claim result.factor == factor and result.sums_up(routes, longest, goal.direction == :up)
  claim result.loops == unbroken.count(entry => entry.factors.has(factor.id))

  rise = Finding(routes.filter(route => route.size > 0 and route[0].from == factor.id), longest)
  advice: Advice = match verdict_on(goal, rise.effect) {
    :helps => :raise
    :hurts => :lower
    :ambiguous => :both_ways
    :no_route => :no_route
  }

  loops = unbroken.count(entry => entry.factors.has(factor.id))
  Suggestion { factor, advice, is_doubtful: rise.is_doubtful, loops }
}
