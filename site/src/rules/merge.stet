// What becomes of arrows, a plan and loops' names when two factors turn out to mean the same.
import ./arrow { Arrow, FactorId }
import ./plan { Goal, Move, Plan, has_one_move_each }

pub data Merge { gone: FactorId, kept: FactorId }

// Why a merge is refused. Where the two factors disagree, it's for the team to choose.
pub type Obstacle =
  | not_two_factors
  | arrows_differ(Arrow, Arrow)
  | goal_and_move
  | moves_differ
  | names_differ(Text, Text)

// The factor that stands for this one afterward.
pub fn Merge.factor(self, id: FactorId) -> FactorId {
  claim result == if id == @gone { @kept } else { id }

  if id == @gone { @kept } else { id }
}

pub fn Merge.arrow(self, arrow: Arrow) -> Arrow {
  claim result.from == @factor(arrow.from) and result.to == @factor(arrow.to)
  claim result.sign == arrow.sign and result.is_delayed == arrow.is_delayed
  claim result.bend == arrow.bend

  Arrow { ..arrow, from: @factor(arrow.from), to: @factor(arrow.to) }
}

// Whether the arrow joins the two factors, and so would point from one to itself.
pub fn Merge.swallows(self, arrow: Arrow) -> Bool { @factor(arrow.from) == @factor(arrow.to) }

// The arrow that's already where this one would move to.
fn Merge.twin(self, arrows: [Arrow], arrow: Arrow) -> Arrow? {
  if arrow.from != @gone and arrow.to != @gone { return none }
  arrows.first_where(other => other.joins(@factor(arrow.from), @factor(arrow.to)))
}

pub fn Merge.arrows(self, arrows: [Arrow]) -> List<Arrow> {
  var merged = List<Arrow>()
  for arrow in arrows {
    if @swallows(arrow) { continue }
    if @twin(arrows, arrow) is some(twin) {
      if twin.sign != arrow.sign or twin.is_delayed != arrow.is_delayed {
        fail Obstacle.arrows_differ(arrow, twin)
      }
    } else {
      merged.push(@arrow(arrow))
    }
  }

  merged
}

pub fn Merge.plan(self, plan: Plan) -> Plan {
  var merged = Plan { goal: plan.goal.map(goal => Goal { ..goal, factor: @factor(goal.factor) }) }
  for move in plan.moves {
    factor = @factor(move.factor)
    if merged.aims_at(factor) { fail Obstacle.goal_and_move }
    match merged.moves.first_where(earlier => earlier.factor == factor) {
      some(earlier) => if earlier.setting != move.setting { fail Obstacle.moves_differ }
      none => merged.moves.push(Move { ..move, factor })
    }
  }

  merged
}

// Whether these factors are a loop as the list would give it. If not, its name is only waiting.
pub fn is_drawn(arrows: [Arrow], ids: [FactorId]) -> Bool {
  ids.size >= 2
    and ids.all(id => ids[0] <= id and ids.count(other => other == id) == 1)
    and legs(ids).all(((from, to)) => arrows.any(arrow => arrow.joins(from, to)))
}

// Each factor of a loop, with the next one round.
fn legs(ids: [FactorId]) -> List<(FactorId, FactorId)> {
  List.filled_by(ids.size, at => (ids[at], ids[if at + 1 < ids.size { at + 1 } else { 0 }]))
}

// A loop's factors afterward, or none if the merge splits it in two or leaves nothing of it.
pub fn Merge.loop_factors(self, ids: List<FactorId>) -> List<FactorId>? {
  if not ids.has(@gone) { return ids }
  if not ids.has(@kept) { return from_lowest(ids.map(id => @factor(id))) }
  are_neighbors = legs(ids).has((@gone, @kept)) or legs(ids).has((@kept, @gone))
  if ids.size == 2 or not are_neighbors { return none }
  from_lowest(ids.filter(id => id != @gone))
}

// A name is kept under its loop's factors from the lowest id, which a merge can change.
fn from_lowest(ids: [FactorId]) -> List<FactorId> {
  var start = 0
  for at, id in ids {
    if id < ids[start] { start = at }
  }

  ids[start..] + ids[..start]
}

pub fn Merge.loop_names(
  self,
  arrows: [Arrow],
  names: Map<List<FactorId>, Text>,
) -> Map<List<FactorId>, Text> {
  var drawn = Map<List<FactorId>, Text>()
  for ids, name in names {
    if not is_drawn(arrows, ids) { continue }
    after = @loop_factors(ids) else continue
    if drawn.get(after) is some(other) and other != name { fail Obstacle.names_differ(other, name) }
    drawn[after] = name
  }

  // Nobody can see or clear a name that's waiting for an arrow, so it gives way to any other.
  var merged = Map<List<FactorId>, Text>()
  for ids, name in names {
    after = @loop_factors(ids) else continue
    merged[after] = drawn.get(after) else names.get(after) else name
  }

  merged
}
