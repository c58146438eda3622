// What the board picks out while a loop or some routes are being studied.
import ../rules/arrow { Arrow, Direction, FactorId }
import ../rules/loops { Kind }
import ../rules/plan { Setting }
import ../rules/sentences { Step }

pub table Tone | symbol: Str {
  reinforcing  | "R"
  balancing    | "B"
  up           | "↑"
  down         | "↓"
  both         | "⇅"
  held         | "="
}

pub fn tone_of(direction: Direction) -> Tone {
  if direction == :up { :up } else { :down }
}

pub table tone_of_move(setting: Setting) -> Tone {
  :raise => :up
  :lower => :down
  :hold => :held
}

pub data Spotlight {
  origin: FactorId,  // Where the change starts.
  change: Direction,
  arrows: Map<(FactorId, FactorId), Tone> = Map(),
  outcomes: Map<FactorId, Tone> = Map(),  // Which way each factor that's reached is pushed.
}

// Lights the steps of a loop's story that have been told so far.
pub fn on_loop(kind: Kind, steps: [Step], change: Direction) -> Spotlight {
  tone: Tone = if kind == :reinforcing { :reinforcing } else { :balancing }
  Spotlight {
    origin: steps[0].arrow.from,
    change,
    arrows: Map.of(steps, step => ((step.arrow.from, step.arrow.to), tone)),
    outcomes: Map.of(steps, step => (step.arrow.to, tone_of(step.outcome))),
  }
}

// Follows a rise along each route, and colors each arrow and factor by the way that it's pushed.
pub fn on_routes(origin: FactorId, routes: [List<Arrow>]) -> Spotlight {
  var light = Spotlight { origin, change: :up }
  for route in routes {
    var change = Direction.up
    for arrow in route {
      change = arrow.pass_on(change)
      tone = tone_of(change)
      light.arrows[(arrow.from, arrow.to)] = blend(light.tone_on(arrow), tone)
      light.outcomes[arrow.to] = blend(light.outcomes.get(arrow.to), tone)
    }
  }

  light
}

fn blend(earlier: Tone?, tone: Tone) -> Tone {
  if (earlier else tone) == tone { tone } else { :both }
}

pub fn Spotlight.tone_on(self, arrow: Arrow) -> Tone? { @arrows.get((arrow.from, arrow.to)) }
pub fn Spotlight.reaches(self, id: FactorId) -> Bool { id == @origin or @outcomes.has(id) }
