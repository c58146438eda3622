// The document that a workshop builds, and the rules that it always keeps. Its parts, in diagram/,
// have every way to open or change one, and each has to prove that it keeps these rules.
import json { Json }
import unicode
import ./arrow { Arrow, FactorId, is_even }
import ./names { tidy, visible_key, without_unseen }
import ./plan { Goal, Move, Plan, has_one_move_each }

part diagram/opening, diagram/merge
part diagram/factor_edits, diagram/arrow_edits, diagram/loop_edits, diagram/plan_edits

pub const board_radius = 100_000

pub type Coordinate = Int where -board_radius <= it <= board_radius
pub data Factor { key id: FactorId, name: Text, x: Coordinate, y: Coordinate }

pub type Diagram {
  pub title: Text = "",
  pub readonly factors: List<Factor>,
  pub readonly arrows: List<Arrow>,
  // A loop is known by its factors, from the lowest id. So its name outlasts a change of sign.
  loop_names: Map<List<FactorId>, Text> = Map(),
  pub readonly plan: Plan = Plan {},
}
  // No two factors share an id.
  claim every j in 0..@factors.size {
    every i in 0..j { @factors[i].id != @factors[j].id }
  }
  // Sentences tell factors apart by name, so each has one of its own that can be seen.
  claim every factor in @factors { visible_key(factor.name) != "" }
  claim every j in 0..@factors.size {
    every i in 0..j {
      visible_key(@factors[i].name) != visible_key(@factors[j].name)
    }
  }
  // Every arrow joins two different factors that are in the diagram.
  claim every arrow in @arrows {
    arrow.from != arrow.to and has_id(@factors, arrow.from) and has_id(@factors, arrow.to)
  }
  // No name is waiting for a loop through a factor that isn't there.
  claim every ids, _ in @loop_names { has_ids(@factors, ids) }
  // At most one arrow leads from one factor to another.
  claim every j in 0..@arrows.size {
    every i in 0..j {
      @arrows[i].from != @arrows[j].from or @arrows[i].to != @arrows[j].to
    }
  }
  // The goal and the moves are on factors that are in the diagram.
  claim if @plan.goal is some(goal) { has_id(@factors, goal.factor) }
  claim every move in @plan.moves { has_id(@factors, move.factor) }
  // No factor has two moves, and the goal has none.
  claim has_one_move_each(@plan.moves)
  claim if @plan.goal is some(goal) { not @plan.has_move(goal.factor) }

// Why an edit wasn't made.
pub table Refusal | reason: Str {
  blank_name      | "Give the factor a name."
  long_name       | "Keep the name to 60 characters."
  name_taken      | "There's already a factor with that name."
  no_such_factor  | "That factor is no longer in the diagram."
  no_such_arrow   | "That arrow is no longer in the diagram."
  same_factor     | "An arrow joins two different factors."
  arrow_exists    | "There's already an arrow that way between those factors."
  move_on_goal    | "The goal can't have a move. Choose another factor, or remove the goal first."
  goal_has_move   | "A factor with a move can't be the goal. Remove its move first."
}

pub fn Diagram.new(title: Str = "") -> Diagram { Diagram { title, factors: [], arrows: [] } }

pub fn Diagram.factor(self, id: FactorId) -> Factor? {
  claim if result is some(found) {
    found.id == id and @factors.has(found)
  } else {
    not has_id(@factors, id)
  }

  @factors.first_where(factor => factor.id == id)
}

pub fn Diagram.has_factors(self, ids: [FactorId]) -> Bool {
  claim result == every id in ids { has_id(@factors, id) }

  has_ids(@factors, ids)
}

pub fn Diagram.name_of(self, id: FactorId) -> Text {
  claim every factor in @factors { (result == factor.name) == (factor.id == id) }

  @factor(id)?.name else panic("the factor isn't in the diagram")
}

pub fn Diagram.arrow(self, from: FactorId, to: FactorId) -> Arrow? {
  claim (result is none) == not has_arrow(@arrows, from, to)
  claim if result is some(found) { found.from == from and found.to == to and @arrows.has(found) }

  @arrows.first_where(arrow => arrow.joins(from, to))
}

pub fn Diagram.loop_name(self, factors: List<FactorId>) -> Text? { @loop_names.get(factors) }

// A search of this finds the routes that lead to a factor, read backward.
pub fn Diagram.with_arrows_reversed(self) -> Diagram {
  claim result.arrows == @arrows.map(arrow => arrow.reversed())

  Diagram { ..self, arrows: @arrows.map(arrow => arrow.reversed()) }
}

fn has_id(factors: [Factor], id: FactorId) -> Bool {
  claim result == factors.map(factor => factor.id).has(id)

  factors.any(factor => factor.id == id)
}

fn has_ids(factors: [Factor], ids: [FactorId]) -> Bool {
  claim result == every id in ids {
    any factor in factors { factor.id == id }
  }

  ids.all(id => has_id(factors, id))
}

spec fn has_arrow(arrows: [Arrow], from: FactorId, to: FactorId) -> Bool {
  any arrow in arrows { arrow.from == from and arrow.to == to }
}
