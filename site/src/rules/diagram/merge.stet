// Merges two factors that turn out to mean the same. `merge_factors` comes first, and then what
// becomes of the arrows, the plan and the loops' names.
part of diagram

pub data Merge { gone: FactorId, kept: FactorId }

// Why a merge is refused. Where the two factors disagree, it's for the team to choose.
pub type Obstacle =
  | not_two_factors
  | opposite_arrow(Arrow)
  | arrows_differ(Arrow, Arrow)
  | goal_and_move
  | moves_differ
  | names_differ(Text, Text)

// One factor takes over all that's said of another, which goes.
pub fn Diagram.merge_factors(edit self, merge: Merge) {
  claim if fails { identical(self, old self) }
  claim if succeeds {
    @factors == (old @factors).filter(factor => factor.id != merge.gone)
  }

  claim @title == old @title

  // Whatever an arrow said of either factor and a third, an arrow says of the merged factor and
  // that third.
  claim if succeeds {
    every before in old @arrows {
      (from, to) = (merge.factor(before.from), merge.factor(before.to))
      from == to or any after in @arrows {
        after.joins(from, to)
          and after.sign == before.sign
          and after.is_delayed == before.is_delayed
      }
    }
  }

  // No arrow is made up, and those that didn't touch the factor that goes stay as they were.
  claim if succeeds {
    every after in @arrows {
      any before in old @arrows { after == merge.arrow(before) }
    }
  }

  claim if succeeds {
    every arrow in old @arrows {
      arrow.from == merge.gone or arrow.to == merge.gone or @arrows.has(arrow)
    }
  }

  // Two factors that move opposite ways don't mean the same.
  claim every arrow in old @arrows { fails or not merge.joins_opposites(arrow) }

  // What's left of a loop is as reinforcing or balancing as it was, and so for a route's effect.
  claim if succeeds {
    every path: List<Arrow> {
      if path.all(arrow => (old @arrows).has(arrow)) {
        is_even(path.filter(arrow => not merge.swallows(arrow))) == is_even(path)
      }
    }
  }

  claim if succeeds { merge.carries_plan(old @plan, @plan) }

  // A drawn loop that's still one loop keeps its name.
  claim if succeeds {
    every ids, name in old @loop_names {
      if is_drawn(old @arrows, ids) and merge.loop_factors(ids) is some(after) {
        @loop_name(after) == name
      }
    }
  }

  // It's refused only for a reason that's true.
  claim if fails why { (old self).stands_in_the_way(merge, why) }

  if merge.gone == merge.kept or not has_ids(@factors, [merge.gone, merge.kept]) {
    fail Obstacle.not_two_factors
  }

  if @arrows.first_where(it => merge.swallows(it) and it.sign == :opposite) is some(arrow) {
    fail Obstacle.opposite_arrow(arrow)
  }

  (arrows, plan) = (merge.arrows(@arrows), merge.plan(@plan))
  loop_names = merge.loop_names(@arrows, @loop_names)
  @factors.retain(factor => factor.id != merge.gone)
  (@arrows, @plan, @loop_names) = (arrows, plan, loop_names)
}

spec fn Diagram.stands_in_the_way(self, merge: Merge, obstacle: Obstacle) -> Bool {
  match obstacle {
    :not_two_factors => merge.gone == merge.kept
      or not has_id(@factors, merge.gone)
      or not has_id(@factors, merge.kept)
    :opposite_arrow(arrow) => @arrows.has(arrow) and merge.joins_opposites(arrow)
    :arrows_differ(one, other) =>
      @arrows.has(one) and @arrows.has(other) and merge.arrows_clash(one, other)
    :goal_and_move => merge.joins_goal_and_move(@plan)
    :moves_differ => merge.moves_clash(@plan.moves)
    :names_differ(one, other) => merge.names_clash(@arrows, @loop_names, one, other)
  }
}

// The names of the loops that this merge would split in two, or leave nothing of.
pub fn Diagram.names_lost_by(self, merge: Merge) -> List<Text> {
  var lost = List<Text>()
  for ids, name in @loop_names {
    if merge.loop_factors(ids) is none and is_drawn(@arrows, ids) { lost.push(name) }
  }

  lost
}

// The factor that stands for this one afterward.
pub fn Merge.factor(self, id: FactorId) -> FactorId {
  if id == @gone { @kept } else { id }
}

fn Merge.arrow(self, arrow: Arrow) -> Arrow {
  claim result.from == @factor(arrow.from) and result.to == @factor(arrow.to)
  claim result.sign == arrow.sign and result.is_delayed == arrow.is_delayed
  claim result.bend == arrow.bend

  Arrow { ..arrow, from: @factor(arrow.from), to: @factor(arrow.to) }
}

// Whether the arrow joins the two factors, and so would point from one to itself.
pub fn Merge.swallows(self, arrow: Arrow) -> Bool { @factor(arrow.from) == @factor(arrow.to) }

// The arrow that's already where this one would move to.
fn Merge.twin(self, arrows: [Arrow], arrow: Arrow) -> Arrow? {
  if arrow.from != @gone and arrow.to != @gone { return none }
  arrows.first_where(other => other.joins(@factor(arrow.from), @factor(arrow.to)))
}

spec fn Merge.joins_opposites(self, arrow: Arrow) -> Bool {
  arrow.sign == :opposite and (arrow.joins(@gone, @kept) or arrow.joins(@kept, @gone))
}

// Whether the two would join the same factors, but differ in sign or delay.
spec fn Merge.arrows_clash(self, one: Arrow, other: Arrow) -> Bool {
  @factor(one.from) == @factor(other.from)
    and @factor(one.to) == @factor(other.to)
    and @factor(one.from) != @factor(one.to)
    and (one.sign != other.sign or one.is_delayed != other.is_delayed)
}

spec fn has_one_each_way(arrows: [Arrow]) -> Bool {
  every j in 0..arrows.size {
    every i in 0..j {
      arrows[i].from != arrows[j].from or arrows[i].to != arrows[j].to
    }
  }
}

fn Merge.arrows(self, arrows: [Arrow]) -> List<Arrow> {
  proved require has_one_each_way(arrows) and every arrow in arrows { arrow.from != arrow.to }
  proved require @gone != @kept
  claim if fails why {
    why is :arrows_differ(one, other)
      and arrows.has(one)
      and arrows.has(other)
      and @arrows_clash(one, other)
  }

  claim if succeeds { has_one_each_way(result) }
  claim if succeeds {
    every after in result {
      after.from != after.to and any before in arrows { after == @arrow(before) }
    }
  }

  claim if succeeds {
    every before in arrows {
      @swallows(before) or match @twin(arrows, before) {
        some(twin) =>
          result.has(twin) and twin.sign == before.sign and twin.is_delayed == before.is_delayed
        none => result.has(@arrow(before))
      }
    }
  }

  var merged = List<Arrow>()
  for at, arrow in arrows {
    invariant every after in merged {
      any i in 0..at {
        after == @arrow(arrows[i]) and not @swallows(arrows[i]) and @twin(arrows, arrows[i]) is none
      }
    }

    invariant every before in arrows[..at] {
      @swallows(before) or match @twin(arrows, before) {
        some(twin) => twin.sign == before.sign and twin.is_delayed == before.is_delayed
        none => merged.has(@arrow(before))
      }
    }

    if @swallows(arrow) { continue }
    if @twin(arrows, arrow) is some(twin) {
      if twin.sign != arrow.sign or twin.is_delayed != arrow.is_delayed {
        fail Obstacle.arrows_differ(arrow, twin)
      }
    } else {
      merged.push(@arrow(arrow))
    }
  }

  merged
}

// Whether the goal and each move are still there, on the factor that now stands for theirs.
spec fn Merge.carries_plan(self, before: Plan, after: Plan) -> Bool {
  moved = before.moves.map(move => Move { ..move, factor: @factor(move.factor) })
  after.goal == before.goal.map(goal => Goal { ..goal, factor: @factor(goal.factor) })
    and (every move: Move { after.moves.has(move) == moved.has(move) })
    and if has_one_move_each(moved) { after.moves == moved } else { true }
}

spec fn Merge.joins_goal_and_move(self, plan: Plan) -> Bool {
  plan.goal is some(goal)
    and any move in plan.moves { @factor(move.factor) == @factor(goal.factor) }
}

spec fn Merge.moves_clash(self, moves: [Move]) -> Bool {
  any one in moves {
    any other in moves {
      @factor(one.factor) == @factor(other.factor) and one.setting != other.setting
    }
  }
}

fn Merge.plan(self, plan: Plan) -> Plan {
  claim if succeeds {
    @carries_plan(plan, result) and has_one_move_each(result.moves)
  }

  claim if succeeds {
    every move in result.moves { not result.aims_at(move.factor) }
  }

  claim if fails why {
    (why == :goal_and_move and @joins_goal_and_move(plan))
      or (why == :moves_differ and @moves_clash(plan.moves))
  }

  var merged = Plan { goal: plan.goal.map(goal => Goal { ..goal, factor: @factor(goal.factor) }) }
  for move in plan.moves {
    factor = @factor(move.factor)
    if merged.aims_at(factor) { fail Obstacle.goal_and_move }
    match merged.moves.first_where(earlier => earlier.factor == factor) {
      some(earlier) => if earlier.setting != move.setting { fail Obstacle.moves_differ }
      none => merged.moves.push(Move { ..move, factor })
    }
  }

  merged
}

// Whether these factors are a loop as the list would give it. If not, its name is only waiting.
fn is_drawn(arrows: [Arrow], ids: [FactorId]) -> Bool {
  ids.size >= 2
    and ids.all(id => ids[0] <= id and ids.count(other => other == id) == 1)
    and legs(ids).all(((from, to)) => arrows.any(arrow => arrow.joins(from, to)))
}

// Each factor of a loop, with the next one round.
fn legs(ids: [FactorId]) -> List<(FactorId, FactorId)> {
  List.filled_by(ids.size, at => (ids[at], ids[if at + 1 < ids.size { at + 1 } else { 0 }]))
}

// A loop's factors afterward, or none if the merge splits it in two or leaves nothing of it.
fn Merge.loop_factors(self, ids: List<FactorId>) -> List<FactorId>? {
  claim if not ids.has(@gone) { result == ids }

  // A loop through just the factor that goes is the same loop through the one that stays.
  claim if ids.has(@gone) and not ids.has(@kept) {
    result is some(after) and is_read_from_lowest(after, ids.map(id => @factor(id)))
  }

  // If one through both is still a loop, it's the same loop less the factor that goes.
  claim if ids.has(@gone) and ids.has(@kept) {
    if result is some(after) { is_read_from_lowest(after, ids.filter(id => id != @gone)) }
  }

  claim if result is some(after) {
    every id in after {
      any before in ids { id == @factor(before) }
    }
  }

  if not ids.has(@gone) { return ids }
  if not ids.has(@kept) { return from_lowest(ids.map(id => @factor(id))) }
  are_neighbors = legs(ids).has((@gone, @kept)) or legs(ids).has((@kept, @gone))
  if ids.size == 2 or not are_neighbors { return none }
  from_lowest(ids.filter(id => id != @gone))
}

spec fn is_read_from_lowest(turned: [FactorId], ids: [FactorId]) -> Bool {
  (any start in 0..=ids.size { turned == ids[start..] + ids[..start] })
    and every id in turned { turned[0] <= id }
}

// A name is kept under its loop's factors from the lowest id, which a merge can change.
fn from_lowest(ids: [FactorId]) -> List<FactorId> {
  claim is_read_from_lowest(result, ids)

  var start = 0
  for at, id in ids {
    if id < ids[start] { start = at }
  }

  ids[start..] + ids[..start]
}

// Where several names would end up on one loop, the highest rank wins, and then the latest. A name
// that's waiting for a deleted arrow can't be seen or cleared, so it never stops a merge.
table Standing     | rank: Int {
  drawn            | 3
  waiting_in_place | 2  // Its loop doesn't go through the factor that goes.
  waiting_to_move  | 1
}

// How the name of the loop through these factors stands, or none if it has to be dropped.
fn Merge.standing(self, arrows: [Arrow], ids: [FactorId]) -> Standing? {
  claim (result == :drawn) == is_drawn(arrows, ids)

  if is_drawn(arrows, ids) { return :drawn }
  if not ids.has(@gone) { return :waiting_in_place }

  // A deleted arrow between the two factors may have been opposite. The merge would close that gap
  // with no sign, and so could bring the name back on a loop of the other kind.
  gaps = legs(ids).filter(((from, to)) => not arrows.any(arrow => arrow.joins(from, to)))
  if gaps.has((@gone, @kept)) or gaps.has((@kept, @gone)) { none } else { :waiting_to_move }
}

// Whether two drawn loops that would become one have these two names.
spec fn Merge.names_clash(
  self,
  arrows: [Arrow],
  names: Map<List<FactorId>, Text>,
  one: Str,
  other: Str,
) -> Bool {
  one != other and any first, first_name in names {
    any second, second_name in names {
      first_name == one
        and second_name == other
        and is_drawn(arrows, first)
        and is_drawn(arrows, second)
        and @loop_factors(first) is not none
        and @loop_factors(first) == @loop_factors(second)
    }
  }
}

fn Merge.loop_names(
  self,
  arrows: [Arrow],
  names: Map<List<FactorId>, Text>,
) -> Map<List<FactorId>, Text> {
  claim if fails why {
    why is :names_differ(one, other) and @names_clash(arrows, names, one, other)
  }

  claim if succeeds {
    every ids, name in names {
      if is_drawn(arrows, ids) and @loop_factors(ids) is some(after) { result.get(after) == name }
    }
  }

  claim if succeeds {
    every after, _ in result {
      any ids, _ in names { @loop_factors(ids) == after }
    }
  }

  var merged = Map<List<FactorId>, Text>(), standings = Map<List<FactorId>, Standing>()
  for ids, name in names {
    invariant every after, standing in standings {
      standing != :drawn or any before, had in names {
        merged.get(after) == had and is_drawn(arrows, before) and @loop_factors(before) == after
      }
    }

    invariant every before, had in names {
      if not _rest.has(before)
          and is_drawn(arrows, before)
          and @loop_factors(before) is some(after) {
        merged.get(after) == had and standings.get(after) == :drawn
      }
    }

    standing = @standing(arrows, ids) else continue
    after = @loop_factors(ids) else continue
    if standings.get(after) is some(rival) and rival.rank > standing.rank { continue }
    if standings.get(after) == :drawn and merged[after] != name {
      fail Obstacle.names_differ(merged[after], name)
    }

    merged[after] = name
    standings[after] = standing
  }

  merged
}
