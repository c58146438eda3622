// An arrow, and what a chain of arrows does to a change that travels along it.
import json { Json }

pub type FactorId = Int

pub table Direction | noun: Str | verb: Str {
  up                | "rise"    | "raises"
  down              | "fall"    | "lowers"
}

// An arrow pushes the factor at its head the same way as the one at its tail, or the opposite way.
pub type Sign = same | opposite

// How far an arrow bows to its left, in hundredths of its length.
pub type Bend = Int where -100 <= it <= 100

pub data Arrow {
  from: FactorId,
  to: FactorId,
  sign: Sign,
  is_delayed: Bool = false,
  bend: Bend? = none,  // The drawing chooses a bend until someone drags the arrow.
}

pub Sign is Json
pub Arrow is Json

pub fn Direction.flipped(self) -> Direction {
  if self == :up { :down } else { :up }
}

pub fn Arrow.joins(self, from: FactorId, to: FactorId) -> Bool { @from == from and @to == to }

// The arrow stays on the same curve, which now bows to its other side.
pub fn Arrow.reversed(self) -> Arrow {
  claim result.from == @to and result.to == @from
  claim result.sign == @sign and result.is_delayed == @is_delayed

  Arrow { ..self, from: @to, to: @from, bend: @bend.map(bend => -bend) }
}

// Which way the head moves when the tail moves in this direction.
pub fn Arrow.pass_on(self, change: Direction) -> Direction {
  claim (result == change) == (@sign == :same)

  if @sign == :same { change } else { change.flipped() }
}

pub spec fn is_even(path: [Arrow]) -> Bool { path.count(arrow => arrow.sign == :opposite) % 2 == 0 }

// Which way the last factor of a path moves when the first moves in this direction.
pub fn follow(path: [Arrow], change: Direction) -> Direction {
  claim (result == change) == (path.count(arrow => arrow.sign == :opposite) % 2 == 0)

  var direction = change
  for arrow in path { direction = arrow.pass_on(direction) }
  direction
}

// The factors that a path leaves, in order. For a loop, that's all of them.
pub fn tails(path: [Arrow]) -> List<FactorId> { path.map(arrow => arrow.from) }
