// What the board picks out while a loop, some routes or a plan are being studied.
import ../rules/arrow { Arrow, Direction, FactorId, follow }
import ../rules/loops { Kind }
import ../rules/paths { Found }
import ../rules/plan { Plan, Setting }
import ../rules/routes { ends_in_rise, first_change }
import ../rules/sentences { Step }

part proofs/marks

pub table Tone | symbol: Str {
  reinforcing  | "R"
  balancing    | "B"
  up           | "↑"
  down         | "↓"
  both         | "⇅"
  held         | "="
}

pub fn tone_of(direction: Direction) -> Tone {
  if direction == :up { :up } else { :down }
}

pub table tone_of_move(setting: Setting) -> Tone {
  :raise => :up
  :lower => :down
  :hold  => :held
}

pub data Spotlight {
  origins: Map<FactorId, Tone>,  // Where a change starts, or a factor is held.
  plan: Plan = Plan {},
  arrows: Map<(FactorId, FactorId), Tone> = Map(),
  outcomes: Map<FactorId, Tone> = Map(),  // Which way each factor that's reached is pushed.
}

// Lights the steps of a loop's story that have been told so far.
pub fn on_loop(kind: Kind, steps: [Step], change: Direction) -> Spotlight {
  tone: Tone = if kind == :reinforcing { :reinforcing } else { :balancing }
  Spotlight {
    origins: Map.of(steps[..1], step => (step.arrow.from, tone_of(change))),
    arrows: Map.of(steps, step => ((step.arrow.from, step.arrow.to), tone)),
    outcomes: Map.of(steps, step => (step.arrow.to, tone_of(step.outcome))),
  }
}

// These two mark where a change starts. `along` or `toward` then shows where it goes.
pub fn on_rise(origin: FactorId) -> Spotlight {
  Spotlight { origins: Map.of([origin], id => (id, Tone.up)) }
}

pub fn on_plan(plan: Plan) -> Spotlight {
  Spotlight { origins: Map.of(plan.moves, move => (move.factor, tone_of_move(move.setting))), plan }
}

// Lights a route that's being read out, and marks its factors by that route alone.
pub fn Spotlight.along(self, route: List<Arrow>) -> Spotlight {
  arrows = arrow_tones([route], @plan.lowered())
  Spotlight { ..self, arrows, outcomes: Map.of(route, it => (it.to, arrows[(it.from, it.to)])) }
}

// Lights the routes to `target`, or to every factor, and marks the factors that they enter. A mark
// goes by all the routes to its factor, whether or not they're lit.
pub fn Spotlight.toward(self, target: FactorId?, all: Found, longest: Int) -> Spotlight {
  claim every id, tone in result.outcomes {
    tone == net_tone(all.paths, id, longest, @plan.lowered())
  }

  lit = if target is some(id) { all.ending_in([id]).up_to(longest) } else { all.up_to(longest) }
  arrows = arrow_tones(lit, @plan.lowered())
  entered = Set.of(arrows.keys().map(ends => ends.1))
  outcomes = factor_tones(all.paths, longest, @plan.lowered()).filter((id, _) => entered.has(id))
  Spotlight { ..self, arrows, outcomes }
}

// Follows a change along each route, and colors each arrow by the way that it pushes.
fn arrow_tones(routes: [List<Arrow>], lowered: [FactorId]) -> Map<(FactorId, FactorId), Tone> {
  var tones = Map<(FactorId, FactorId), Tone>()
  for route in routes {
    var change = first_change(route, lowered)
    for arrow in route {
      change = arrow.pass_on(change)
      tones[(arrow.from, arrow.to)] = blend(tones.get((arrow.from, arrow.to)), tone_of(change))
    }
  }

  tones
}

// Whether a route to this factor that's within the length raises it, or else lowers it.
spec fn is_pushed(
  routes: [List<Arrow>],
  id: FactorId,
  longest: Int,
  lowered: [FactorId],
  up: Bool,
) -> Bool {
  any route in routes {
    0 < route.size <= longest
      and route[route.size - 1].to == id
      and ends_in_rise(route, lowered) == up
  }
}

// What the routes to this factor add up to, if there are any.
spec fn net_tone(routes: [List<Arrow>], id: FactorId, longest: Int, lowered: [FactorId]) -> Tone? {
  match (
    is_pushed(routes, id, longest, lowered, up: true),
    is_pushed(routes, id, longest, lowered, up: false),
  ) {
    (true, true) => :both
    (true, false) => :up
    (false, true) => :down
    (false, false) => none
  }
}

fn factor_tones(routes: [List<Arrow>], longest: Int, lowered: [FactorId]) -> Map<FactorId, Tone> {
  claim every id: FactorId { result.get(id) == net_tone(routes, id, longest, lowered) }

  var tones = Map<FactorId, Tone>()
  for at, route in routes {
    invariant every id: FactorId {
      tones.get(id) == net_tone(routes[..at], id, longest, lowered)
    }

    if route.is_empty() or route.size > longest { continue }
    end = route[route.size - 1].to
    tones[end] = blend(tones.get(end), tone_of(follow(route, first_change(route, lowered))))
  }

  tones
}

fn blend(earlier: Tone?, tone: Tone) -> Tone {
  if (earlier else tone) == tone { tone } else { :both }
}

pub fn Spotlight.tone_on(self, arrow: Arrow) -> Tone? { @arrows.get((arrow.from, arrow.to)) }
pub fn Spotlight.cuts(self, arrow: Arrow) -> Bool { @plan.has_move(arrow.to) }

// A plan with no route to light leaves the board bright, since the team is still looking for one.
fn Spotlight.dims_the_rest(self) -> Bool { @plan.is_empty() or @arrows.size > 0 }

pub fn Spotlight.dims_arrow(self, arrow: Arrow) -> Bool {
  @dims_the_rest() and @tone_on(arrow) is none and not @cuts(arrow)
}

pub fn Spotlight.dims_factor(self, id: FactorId) -> Bool {
  @dims_the_rest() and not (@origins.has(id) or @outcomes.has(id) or @plan.aims_at(id))
}
