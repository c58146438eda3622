// What the board picks out while a loop, some routes or a plan are being studied.
import ../rules/arrow { Arrow, Direction, FactorId }
import ../rules/loops { Kind }
import ../rules/plan { Plan, Setting }
import ../rules/routes { first_change }
import ../rules/sentences { Step }

pub table Tone | symbol: Str {
  reinforcing  | "R"
  balancing    | "B"
  up           | "↑"
  down         | "↓"
  both         | "⇅"
  held         | "="
}

pub fn tone_of(direction: Direction) -> Tone {
  if direction == :up { :up } else { :down }
}

pub table tone_of_move(setting: Setting) -> Tone {
  :raise => :up
  :lower => :down
  :hold  => :held
}

pub data Spotlight {
  origins: Map<FactorId, Tone>,  // Where a change starts, or a factor is held.
  plan: Plan = Plan {},
  arrows: Map<(FactorId, FactorId), Tone> = Map(),
  outcomes: Map<FactorId, Tone> = Map(),  // Which way each factor that's reached is pushed.
}

// Lights the steps of a loop's story that have been told so far.
pub fn on_loop(kind: Kind, steps: [Step], change: Direction) -> Spotlight {
  tone: Tone = if kind == :reinforcing { :reinforcing } else { :balancing }
  Spotlight {
    origins: Map.of(steps[..1], step => (step.arrow.from, tone_of(change))),
    arrows: Map.of(steps, step => ((step.arrow.from, step.arrow.to), tone)),
    outcomes: Map.of(steps, step => (step.arrow.to, tone_of(step.outcome))),
  }
}

pub fn on_routes(origin: FactorId, routes: [List<Arrow>]) -> Spotlight {
  var light = Spotlight { origins: Map.of([origin], id => (id, Tone.up)) }
  for route in routes { light.trace(route, :up) }
  light
}

pub fn on_plan(plan: Plan, routes: [List<Arrow>]) -> Spotlight {
  origins = Map.of(plan.moves, move => (move.factor, tone_of_move(move.setting)))
  var light = Spotlight { origins, plan }
  lowered = plan.lowered()
  for route in routes { light.trace(route, first_change(route, lowered)) }
  light
}

// Follows a change along a route, and colors each arrow and factor by the way that it's pushed.
fn Spotlight.trace(edit self, route: [Arrow], first: Direction) {
  var change = first
  for arrow in route {
    change = arrow.pass_on(change)
    tone = tone_of(change)
    @arrows[(arrow.from, arrow.to)] = blend(@tone_on(arrow), tone)
    @outcomes[arrow.to] = blend(@outcomes.get(arrow.to), tone)
  }
}

fn blend(earlier: Tone?, tone: Tone) -> Tone {
  if (earlier else tone) == tone { tone } else { :both }
}

pub fn Spotlight.tone_on(self, arrow: Arrow) -> Tone? { @arrows.get((arrow.from, arrow.to)) }
pub fn Spotlight.cuts(self, arrow: Arrow) -> Bool { @plan.has_move(arrow.to) }

// A plan with no route to light leaves the board bright, since the team is still looking for one.
fn Spotlight.dims_the_rest(self) -> Bool { @plan.is_empty() or @arrows.size > 0 }

pub fn Spotlight.dims_arrow(self, arrow: Arrow) -> Bool {
  @dims_the_rest() and @tone_on(arrow) is none and not @cuts(arrow)
}

pub fn Spotlight.dims_factor(self, id: FactorId) -> Bool {
  @dims_the_rest() and not (@origins.has(id) or @outcomes.has(id) or @plan.aims_at(id))
}
