// What a team wants, and what it means to do about it.
import json { Json }
import ./arrow { Direction, FactorId }

pub data Goal { factor: FactorId, direction: Direction }

pub table Setting | label: Str {
  raise           | "Raise"
  lower           | "Lower"
  hold            | "Hold"
}

pub data Move { key factor: FactorId, setting: Setting }

// A Diagram's claims keep its plan sound. One that's been read from a file may not be.
pub data Plan { goal: Goal? = none, moves: List<Move> = [] }

pub Goal is Json
pub Setting is Json
pub Move is Json
pub Plan is Json

pub fn Plan.is_empty(self) -> Bool { @goal is none and @moves.is_empty() }

pub fn Plan.aims_at(self, id: FactorId) -> Bool {
  claim result == (@goal is some(goal) and goal.factor == id)

  @goal?.factor == id
}

pub fn Plan.has_move(self, id: FactorId) -> Bool {
  claim result == any move in @moves { move.factor == id }

  @moves.any(move => move.factor == id)
}

// The factors whose move is one of these.
pub fn Plan.factors_set(self, settings: [Setting]) -> List<FactorId> {
  claim every id: FactorId {
    result.has(id) == any move in @moves { move.factor == id and settings.has(move.setting) }
  }

  @moves.filter(move => settings.has(move.setting)).map(move => move.factor)
}

pub fn Plan.moved(self) -> List<FactorId> { @moves.map(move => move.factor) }
pub fn Plan.lowered(self) -> List<FactorId> { @factors_set([:lower]) }

// What's left of a plan that's been read, in a diagram whose factors have these ids.
pub fn Plan.fitted_to(self, ids: [FactorId]) -> Plan {
  claim result.goal == if @goal is some(goal) and ids.has(goal.factor) { @goal } else { none }

  // Just a move on a missing factor, a move on the goal and a factor's later moves are dropped.
  claim every move: Move {
    result.moves.has(move)
      == (ids.has(move.factor)
        and not @aims_at(move.factor)
        and @moves.first_where(other => other.factor == move.factor) == move)
  }

  claim has_one_move_each(result.moves)
  claim if has_one_move_each(@moves) {
    result.moves == @moves.filter(move => ids.has(move.factor) and not @aims_at(move.factor))
  }

  var fitted = Plan {}
  if @goal is some(goal) and ids.has(goal.factor) { fitted.goal = goal }
  for move in @moves {
    if ids.has(move.factor) and not @aims_at(move.factor) and not fitted.has_move(move.factor) {
      fitted.moves.push(move)
    }
  }

  fitted
}

pub spec fn has_one_move_each(moves: [Move]) -> Bool {
  every j in 0..moves.size {
    every i in 0..j { moves[i].factor != moves[j].factor }
  }
}
