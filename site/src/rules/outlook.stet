// What a plan would do: to its goal, to the other factors, and to the loops.
import ./arrow { Arrow, FactorId, is_even }
import ./catalog { Entry }
import ./diagram { Diagram, Factor }
import ./findings { Finding, Timing, has_delay }
import ./omissions { omission }
import ./paths { Found, has_more_paths_than, has_no_repeats, is_path, is_shortest_first, search }
import ./plan { Goal, Move, Plan }
import ./routes { Effect, effect_of, ends_in_rise }

// A move sets its factor, so arrows into that factor stop counting.
pub spec fn enters_no_move(plan: Plan, path: [Arrow]) -> Bool {
  every arrow in path {
    every move in plan.moves { move.factor != arrow.to }
  }
}

spec fn is_plan_route(diagram: Diagram, path: [Arrow]) -> Bool {
  is_path(diagram.arrows, path)
    and (any move in diagram.plan.moves { move.factor == path[0].from and move.setting != :hold })
    and enters_no_move(diagram.plan, path)
}

// The plan's routes to every factor, shortest first. One search serves all of the moves.
pub fn plan_routes(diagram: Diagram, limit: u32 = paths.usual_limit) -> Found {
  claim every path in result.paths { is_plan_route(diagram, path) and result.covers(path.size) }
  claim every path: List<Arrow> {
    if is_plan_route(diagram, path) and result.covers(path.size) { result.paths.has(path) }
  }

  claim has_no_repeats(result.paths) and is_shortest_first(result.paths)
  claim if result.stopped_after is some(reached) {
    has_more_paths_than(diagram.arrows, scope_of(diagram.plan), limit, reached + 1)
  }

  search(diagram, scope_of(diagram.plan), limit)
}

fn scope_of(plan: Plan) -> paths.Scope {
  :avoiding(plan.factors_set([:raise, :lower]), plan.moved())
}

pub table Verdict | label: Str {
  helps           | "Helps"
  hurts           | "Hurts"
  ambiguous       | "Ambiguous"
  no_route        | "No route"
}

pub table verdict_on(goal: Goal, effect: Effect) -> Verdict {
  Goal { direction: :up, .. }   | :raises            => :helps
  Goal { direction: :down, .. } | :lowers            => :helps
  _                             | :raises or :lowers => :hurts
  _                             | :ambiguous         => :ambiguous
  _                             | :no_route          => :no_route
}

pub fn verdict_of_route(plan: Plan, goal: Goal, route: List<Arrow>) -> Verdict {
  claim result
    == if ends_in_rise(route, plan.lowered()) == (goal.direction == :up) {
      Verdict.helps
    } else {
      Verdict.hurts
    }

  verdict_on(goal, effect_of([route], plan.lowered()))
}

// What a plan does to its goal. `found` has the routes there, whatever their length.
pub data Judgement { goal: Goal, found: Found, overall: Finding, timing: Timing }

pub fn Judgement.verdict(self) -> Verdict { verdict_on(@goal, @overall.effect) }
pub fn Judgement.at_first(self) -> Verdict { verdict_on(@goal, @timing.at_first.effect) }
pub fn Judgement.later(self) -> Verdict { verdict_on(@goal, @timing.later.effect) }

// What such a change of fortune is called.
pub fn Judgement.turn(self) -> Str? {
  match (@at_first(), @later()) {
    (:hurts, :helps) => "Worse before better"
    (:helps, :hurts) => "Better before worse"
    else => none
  }
}

// `all` is what `plan_routes` found.
pub fn judge(plan: Plan, all: Found, longest: Int) -> Judgement? {
  claim result?.goal == plan.goal
  claim if result is some(judged) {
    routes = judged.found.paths
    judged.found == all.ending_in([judged.goal.factor])
      and judged.overall.sums_up(routes, longest, plan.lowered())
      and judged.timing.at_first.sums_up(
        routes.filter(route => not has_delay(route)),
        longest,
        plan.lowered(),
      )
      and judged.timing.later.sums_up(
        routes.filter(route => has_delay(route)),
        longest,
        plan.lowered(),
      )
  }

  goal = try plan.goal
  (found, lowered) = (all.ending_in([goal.factor]), plan.lowered())
  overall = Finding(found.paths, longest, lowered)
  Judgement { goal, found, overall, timing: Timing(found.paths, longest, lowered) }
}

// The factors that aren't the goal and have no move, in the diagram's order.
pub fn free_factors(diagram: Diagram) -> List<Factor> {
  claim result == diagram.factors.filter(factor => {
    diagram.plan.goal?.factor != factor.id
      and diagram.plan.moves.all(move => move.factor != factor.id)
  })

  diagram.factors.filter(it => not diagram.plan.aims_at(it.id) and not diagram.plan.has_move(it.id))
}

pub data SideEffect { factor: Factor, finding: Finding }

pub fn side_effects(diagram: Diagram, all: Found, longest: Int) -> List<SideEffect> {
  claim result.map(side => side.factor) == free_factors(diagram)
  claim every side in result {
    side.finding.sums_up(all.ending_in([side.factor.id]).paths, longest, diagram.plan.lowered())
  }

  lowered = diagram.plan.lowered()
  free_factors(diagram).map(factor => {
    SideEffect { factor, finding: Finding(all.ending_in([factor.id]).paths, longest, lowered) }
  })
}

pub fn is_broken(entry: Entry, plan: Plan) -> Bool {
  claim result == any move in plan.moves { entry.factors.has(move.factor) }

  entry.factors.any(id => plan.has_move(id))
}

spec fn leads_to_goal(diagram: Diagram, path: [Arrow]) -> Bool {
  is_plan_route(diagram, path) and diagram.plan.goal?.factor == path[path.size - 1].to
}

// Whether a plan's route pushes its goal the way that's wanted, going by the signs alone.
spec fn is_helpful(plan: Plan, route: [Arrow]) -> Bool {
  is_raised = route.size > 0 and plan.moves.has(Move { factor: route[0].from, setting: :raise })
  (is_even(route) == is_raised) == (plan.goal?.direction == :up)
}

// Whether a route to the goal that helps, or else one that hurts, is within the length and the
// search.
spec fn has_route(diagram: Diagram, all: Found, longest: Int, helps: Bool) -> Bool {
  any path: List<Arrow> {
    leads_to_goal(diagram, path)
      and path.size <= longest
      and all.covers(path.size)
      and is_helpful(diagram.plan, path) == helps
  }
}

// A team is never told that a plan helps while a route hurts, whichever move it starts from.
pub proof fn the_verdict_follows_every_route(diagram: Diagram, limit: u32, longest: Int) {
  claim if plan_routes(diagram, limit) returns all
      and judge(diagram.plan, all, longest) returns some(judged) {
    (judged.verdict() is :helps | :ambiguous) == has_route(diagram, all, longest, helps: true)
      and (judged.verdict() is :hurts | :ambiguous)
        == has_route(diagram, all, longest, helps: false)
  }

  if plan_routes(diagram, limit) returns all
      and judge(diagram.plan, all, longest) returns some(judged) {
    (routes, lowered) = (judged.found.paths, diagram.plan.lowered())
    prove every path: List<Arrow> {
      routes.has(path) == (leads_to_goal(diagram, path) and all.covers(path.size))
    }

    // A route's factor has just one move, and that's a rise unless it's a fall.
    is_rise_wanted = judged.goal.direction == :up
    prove every path in routes {
      is_helpful(diagram.plan, path) == (ends_in_rise(path, lowered) == is_rise_wanted)
    }

    prove has_route(diagram, all, longest, is_rise_wanted)
      == any path in routes { path.size <= longest and ends_in_rise(path, lowered) }
    prove has_route(diagram, all, longest, not is_rise_wanted)
      == any path in routes { path.size <= longest and not ends_in_rise(path, lowered) }
  }
}

// A list that owns up to nothing has every one of the plan's routes to its goal, of any length.
pub proof fn no_plan_route_is_left_out_in_silence(diagram: Diagram, limit: u32, longest: Int) {
  claim if plan_routes(diagram, limit) returns all
      and judge(diagram.plan, all, longest) returns some(judged)
      and omission(judged.found, longest) == :nothing {
    every path: List<Arrow> {
      if leads_to_goal(diagram, path) { judged.found.up_to(longest).has(path) }
    }
  }
}
