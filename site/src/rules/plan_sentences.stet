// Puts a plan into words, for the page and the handout alike.
import ./arrow { Direction }
import ./diagram { Diagram }
import ./plan { Goal, Move }

pub const how_moves_work = "A move sets its factor, so arrows into that factor stop counting."

pub table adjective(direction: Direction) -> Str {
  :up => "higher"
  :down => "lower"
}

pub fn describe_goal(diagram: Diagram, goal: Goal) -> Text {
  "We want {diagram.name_of(goal.factor)} {adjective(goal.direction)}"
}

pub fn describe_move(diagram: Diagram, move: Move) -> Text {
  "{move.setting.label} {diagram.name_of(move.factor)}"
}
