// What becomes of arrows and a plan when two factors turn out to mean the same.
import ./arrow { Arrow, FactorId }
import ./plan { Goal, Move, Plan, has_one_move_each }

pub data Merge { gone: FactorId, kept: FactorId }

// Why a merge is refused. Where the two factors disagree, it's for the team to choose.
pub type Obstacle = not_two_factors | arrows_differ(Arrow, Arrow) | goal_and_move | moves_differ

// The factor that stands for this one afterward.
pub fn Merge.factor(self, id: FactorId) -> FactorId {
  claim result == if id == @gone { @kept } else { id }

  if id == @gone { @kept } else { id }
}

pub fn Merge.arrow(self, arrow: Arrow) -> Arrow {
  claim result.from == @factor(arrow.from) and result.to == @factor(arrow.to)
  claim result.sign == arrow.sign and result.is_delayed == arrow.is_delayed
  claim result.bend == arrow.bend

  Arrow { ..arrow, from: @factor(arrow.from), to: @factor(arrow.to) }
}

// Whether the arrow joins the two factors, and so would point from one to itself.
pub fn Merge.swallows(self, arrow: Arrow) -> Bool { @factor(arrow.from) == @factor(arrow.to) }

// The arrow that's already where this one would move to.
fn Merge.twin(self, arrows: [Arrow], arrow: Arrow) -> Arrow? {
  if arrow.from != @gone and arrow.to != @gone { return none }
  arrows.first_where(other => other.joins(@factor(arrow.from), @factor(arrow.to)))
}

pub fn Merge.arrows(self, arrows: [Arrow]) -> List<Arrow> {
  var merged = List<Arrow>()
  for arrow in arrows {
    if @swallows(arrow) { continue }
    if @twin(arrows, arrow) is some(twin) {
      if twin.sign != arrow.sign or twin.is_delayed != arrow.is_delayed {
        fail Obstacle.arrows_differ(arrow, twin)
      }
    } else {
      merged.push(@arrow(arrow))
    }
  }

  merged
}

pub fn Merge.plan(self, plan: Plan) -> Plan {
  var merged = Plan { goal: plan.goal.map(goal => Goal { ..goal, factor: @factor(goal.factor) }) }
  for move in plan.moves {
    factor = @factor(move.factor)
    if merged.aims_at(factor) { fail Obstacle.goal_and_move }
    match merged.moves.first_where(earlier => earlier.factor == factor) {
      some(earlier) => if earlier.setting != move.setting { fail Obstacle.moves_differ }
      none => merged.moves.push(Move { ..move, factor })
    }
  }

  merged
}
