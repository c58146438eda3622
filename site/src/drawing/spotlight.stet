// What the board picks out while a loop or some routes are being studied.
import ../rules/arrow { Arrow, Direction, FactorId }
import ../rules/loops { Kind }
import ../rules/sentences { Step }

pub table Tone | symbol: Str {
  reinforcing  | "R"
  balancing    | "B"
  up           | "↑"
  down         | "↓"
}

pub fn tone_of(direction: Direction) -> Tone {
  if direction == :up { :up } else { :down }
}

pub data Spotlight {
  origin: FactorId,  // Where the change starts.
  change: Direction,
  arrows: Map<(FactorId, FactorId), Tone> = Map(),
  outcomes: Map<FactorId, Tone> = Map(),  // Which way each factor that's reached is pushed.
}

// Lights the steps of a loop's story that have been told so far.
pub fn on_loop(kind: Kind, steps: [Step], change: Direction) -> Spotlight {
  tone: Tone = if kind == :reinforcing { :reinforcing } else { :balancing }
  Spotlight {
    origin: steps[0].arrow.from,
    change,
    arrows: Map.of(steps, step => ((step.arrow.from, step.arrow.to), tone)),
    outcomes: Map.of(steps, step => (step.arrow.to, tone_of(step.outcome))),
  }
}

pub fn Spotlight.tone_on(self, arrow: Arrow) -> Tone? { @arrows.get((arrow.from, arrow.to)) }
pub fn Spotlight.reaches(self, id: FactorId) -> Bool { id == @origin or @outcomes.has(id) }
