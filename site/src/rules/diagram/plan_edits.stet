// Sets and removes a plan's goal and its moves.
part of diagram

spec fn Diagram.keeps_all_but_plan(self, before: Diagram) -> Bool {
  @title == before.title
    and @factors == before.factors
    and @arrows == before.arrows
    and identical(@loop_names, before.loop_names)
}

// Replaces the goal, if there was one.
pub fn Diagram.set_goal(edit self, goal: Goal) {
  spec is_present = has_id(old @factors, goal.factor)
  claim succeeds == (is_present and not (old @plan).has_move(goal.factor))
  claim if fails why {
    if is_present { why == :goal_has_move } else { why == :no_such_factor }
  }

  claim if fails { identical(self, old self) } else { @plan.goal == goal }
  claim @plan.moves == old @plan.moves and @keeps_all_but_plan(old self)

  if not has_id(@factors, goal.factor) { fail Refusal.no_such_factor }
  if @plan.has_move(goal.factor) { fail Refusal.goal_has_move }
  @plan.goal = goal
}

pub fn Diagram.remove_goal(edit self) {
  claim @plan.goal is none and @plan.moves == old @plan.moves and @keeps_all_but_plan(old self)

  @plan.goal = none
}

// A factor's new move takes the place of its old one.
pub fn Diagram.set_move(edit self, move: Move) {
  spec is_present = has_id(old @factors, move.factor)
  claim succeeds == (is_present and not (old @plan).aims_at(move.factor))
  claim if fails why {
    if is_present { why == :move_on_goal } else { why == :no_such_factor }
  }

  claim if fails { identical(self, old self) }
  claim if succeeds {
    @plan.moves
      == if (old @plan).has_move(move.factor) {
        (old @plan.moves).map(other => if other.factor == move.factor { move } else { other })
      } else {
        old @plan.moves + [move]
      }
  }

  claim @plan.goal == old @plan.goal and @keeps_all_but_plan(old self)

  if not has_id(@factors, move.factor) { fail Refusal.no_such_factor }
  if @plan.aims_at(move.factor) { fail Refusal.move_on_goal }
  match @plan.moves.find_where(other => other.factor == move.factor) {
    some(at) => @plan.moves[at] = move
    none => @plan.moves.push(move)
  }
}

pub fn Diagram.remove_move(edit self, id: FactorId) {
  claim @plan.moves == (old @plan.moves).filter(move => move.factor != id)
  claim @plan.goal == old @plan.goal and @keeps_all_but_plan(old self)

  @plan.moves.retain(move => move.factor != id)
}
