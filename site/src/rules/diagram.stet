// The document that a workshop builds, and the changes that can be made to it.
import json { Json }
import unicode
import ./arrow { Arrow, FactorId, is_even }
import ./mending { is_mended, with_names_mended }
import ./merge { Merge, Obstacle, is_drawn }
import ./names { tidy, visible_key }
import ./plan { Goal, Move, Plan, has_one_move_each }

pub const max_name_length = 60
pub const board_radius = 100_000

pub type Coordinate = Int where -board_radius <= it <= board_radius
pub data Factor { key id: FactorId, name: Text, x: Coordinate, y: Coordinate }

pub table Refusal | reason: Str {
  blank_name      | "Give the factor a name."
  long_name       | "Keep the name to 60 characters."
  name_taken      | "There's already a factor with that name."
  no_such_factor  | "That factor is no longer in the diagram."
  no_such_arrow   | "That arrow is no longer in the diagram."
  same_factor     | "An arrow joins two different factors."
  arrow_exists    | "There's already an arrow that way between those factors."
  move_on_goal    | "The goal can't have a move. Choose another factor, or remove the goal first."
  goal_has_move   | "A factor with a move can't be the goal. Remove its move first."
}

pub type Diagram {
  pub title: Text = "",
  pub readonly factors: List<Factor>,
  pub readonly arrows: List<Arrow>,
  // A loop is known by its factors, from the lowest id. So its name outlasts a change of sign.
  loop_names: Map<List<FactorId>, Text> = Map(),
  pub readonly plan: Plan = Plan {},
}
  // No two factors share an id.
  claim every j in 0..@factors.size {
    every i in 0..j { @factors[i].id != @factors[j].id }
  }
  // Sentences tell factors apart by name, so each has one of its own that can be seen.
  claim every factor in @factors { visible_key(factor.name) != "" }
  claim every j in 0..@factors.size {
    every i in 0..j {
      visible_key(@factors[i].name) != visible_key(@factors[j].name)
    }
  }
  // Every arrow joins two different factors that are in the diagram.
  claim every arrow in @arrows {
    arrow.from != arrow.to and has_id(@factors, arrow.from) and has_id(@factors, arrow.to)
  }
  // No name is waiting for a loop through a factor that isn't there.
  claim every ids, _ in @loop_names { has_ids(@factors, ids) }
  // At most one arrow leads from one factor to another.
  claim every j in 0..@arrows.size {
    every i in 0..j {
      @arrows[i].from != @arrows[j].from or @arrows[i].to != @arrows[j].to
    }
  }
  // The goal and the moves are on factors that are in the diagram.
  claim if @plan.goal is some(goal) { has_id(@factors, goal.factor) }
  claim every move in @plan.moves { has_id(@factors, move.factor) }
  // No factor has two moves, and the goal has none.
  claim has_one_move_each(@plan.moves)
  claim if @plan.goal is some(goal) { not @plan.has_move(goal.factor) }

// What a file or the browser holds, which may break a Diagram's rules.
pub data Unchecked {
  title: Text = "",
  factors: List<Factor>,
  arrows: List<Arrow>,
  loop_names: Map<List<FactorId>, Text> = Map(),
  plan: Plan? = none,  // A diagram with no plan is written as it was before there were plans.
}

pub Factor is Json
pub Unchecked is Json
pub Diagram is Json

pub Diagram is StandIn {
  fn stand_in(self) -> Unchecked { @unchecked() }
  fn from_stand_in(take saved: Unchecked) -> Diagram? { saved.opened() }
}

fn Diagram.unchecked(self) -> Unchecked {
  plan = unless_empty(@plan)
  Unchecked { title: @title, factors: @factors, arrows: @arrows, loop_names: @loop_names, plan }
}

fn unless_empty(plan: Plan) -> Plan? {
  if plan.is_empty() { none } else { plan }
}

fn Unchecked.fitted_plan(self) -> Plan {
  (@plan else return Plan {}).fitted_to(@factors.map(factor => factor.id))
}

// How both a file and the browser's copy are read.
pub fn Unchecked.opened(self) -> Diagram? {
  // No name or plan keeps a diagram from opening, and nothing else that's wrong is let in.
  claim (result is not none) == @is_well_joined()
  claim if result is some(diagram) {
    diagram.title == @title and diagram.arrows == @arrows and is_mended(diagram.factors, @factors)
  }

  // Just the loops through a missing factor lose their names.
  claim if result is some(diagram) {
    every ids: List<FactorId> {
      diagram.loop_name(ids) == if has_ids(@factors, ids) { @loop_names.get(ids) } else { none }
    }
  }

  claim if result is some(diagram) {
    diagram.plan == (@plan else Plan {}).fitted_to(@factors.map(factor => factor.id))
  }

  claim every diagram: Diagram {
    if identical(diagram.unchecked(), self) { result is some(same) and identical(same, diagram) }
  }

  if @checked() is some(diagram) { return diagram }
  var mended = Unchecked { ..self, factors: with_names_mended(@factors) }
  mended.loop_names.retain((ids, _) => has_ids(@factors, ids))
  mended.plan = unless_empty(@fitted_plan())

  // Mending keeps the ids, so the plan now fits.
  prove mended.factors.map(factor => factor.id) == @factors.map(factor => factor.id)
  prove mended.fitted_plan() == @fitted_plan()
  mended.checked()
}

// Each factor has an id of its own, and each arrow is the only one from its factor to another.
spec fn Unchecked.is_well_joined(self) -> Bool {
  (every j in 0..@factors.size {
    every i in 0..j { @factors[i].id != @factors[j].id }
  })
    and (every arrow in @arrows {
      arrow.from != arrow.to and has_id(@factors, arrow.from) and has_id(@factors, arrow.to)
    })
    and every j in 0..@arrows.size {
      every i in 0..j {
        @arrows[i].from != @arrows[j].from or @arrows[i].to != @arrows[j].to
      }
    }
}

// How many of the factors have another name in the diagram that was opened from this.
pub fn Unchecked.count_renamed(self, opened: Diagram) -> Int {
  var count = 0
  for at, factor in @factors {
    if factor.name != opened.factors[at].name { count += 1 }
  }

  count
}

// This is none if a rule is broken. It works out each name's key once, and not once for each pair.
fn Unchecked.checked(self) -> Diagram? {
  // It changes nothing, and never refuses what a diagram was saved as.
  claim if result is some(diagram) { identical(diagram.unchecked(), self) }
  claim every diagram: Diagram {
    if identical(diagram.unchecked(), self) { result is not none }
  }

  keys = @factors.map(factor => visible_key(factor.name))
  if keys.has("") or has_repeats(keys) { return none }
  if has_repeats(@factors.map(factor => factor.id)) { return none }
  if has_repeats(@arrows.map(arrow => (arrow.from, arrow.to))) { return none }
  if @arrows.any(arrow => arrow.from == arrow.to) { return none }
  if not @loop_names.all((ids, _) => has_ids(@factors, ids)) { return none }
  if not @arrows.all(arrow => has_id(@factors, arrow.from) and has_id(@factors, arrow.to)) {
    return none
  }

  plan = @fitted_plan()
  if unless_empty(plan) != @plan { return none }
  Diagram { title: @title, factors: @factors, arrows: @arrows, loop_names: @loop_names, plan }
}

fn has_repeats<T: Key + Copy>(items: [T]) -> Bool {
  claim result == not every j in 0..items.size {
    every i in 0..j { items[i] != items[j] }
  }

  var seen = Set<T>()
  for item in items {
    if not seen.add(item) { return true }
  }

  false
}

fn has_id(factors: [Factor], id: FactorId) -> Bool {
  claim result == factors.map(factor => factor.id).has(id)

  factors.any(factor => factor.id == id)
}

fn has_ids(factors: [Factor], ids: [FactorId]) -> Bool {
  claim result == every id in ids {
    any factor in factors { factor.id == id }
  }

  ids.all(id => has_id(factors, id))
}

pub fn Diagram.new(title: Str = "") -> Diagram { Diagram { title, factors: [], arrows: [] } }

pub fn Diagram.factor(self, id: FactorId) -> Factor? {
  claim if result is some(found) {
    found.id == id and @factors.has(found)
  } else {
    not has_id(@factors, id)
  }

  @factors.first_where(factor => factor.id == id)
}

// Lets a choice of factor lapse once that factor has gone.
pub fn Diagram.if_present(self, id: FactorId?) -> FactorId? {
  claim result == if id is some(chosen) and has_id(@factors, chosen) { id } else { none }

  @factor(try id)?.id
}

pub fn Diagram.name_of(self, id: FactorId) -> Text {
  claim every factor in @factors { (result == factor.name) == (factor.id == id) }

  @factor(id)?.name else panic("the factor isn't in the diagram")
}

pub fn Diagram.arrow(self, from: FactorId, to: FactorId) -> Arrow? {
  claim (result is none) == not has_arrow(@arrows, from, to)
  claim if result is some(found) { found.from == from and found.to == to and @arrows.has(found) }

  @arrows.first_where(arrow => arrow.joins(from, to))
}

// Why a factor can't have this name, if it can't. `owner` is none for a new factor.
spec fn name_refusal(factors: [Factor], owner: FactorId?, name: Str) -> Refusal? {
  seen = visible_key(name)
  if seen == "" { return :blank_name }
  if name.char_count() > 60 { return :long_name }
  if any other in factors { owner != other.id and visible_key(other.name) == seen } {
    return :name_taken
  }

  none
}

spec fn Diagram.keeps_all_but_factors(self, before: Diagram) -> Bool {
  @title == before.title
    and @arrows == before.arrows
    and identical(@loop_names, before.loop_names)
    and @plan == before.plan
}

spec fn Diagram.keeps_all_but_arrows(self, before: Diagram) -> Bool {
  @title == before.title
    and @factors == before.factors
    and identical(@loop_names, before.loop_names)
    and @plan == before.plan
}

spec fn Diagram.keeps_all_but_plan(self, before: Diagram) -> Bool {
  @title == before.title
    and @factors == before.factors
    and @arrows == before.arrows
    and identical(@loop_names, before.loop_names)
}

spec fn has_arrow(arrows: [Arrow], from: FactorId, to: FactorId) -> Bool {
  any arrow in arrows { arrow.from == from and arrow.to == to }
}

// Tidies a name for the factor `id`. Sentences tell factors apart by name, so it has to be new.
fn Diagram.checked_name(self, id: FactorId, typed: Str) -> Text {
  name = tidy(typed)
  seen = visible_key(name)
  if seen.is_empty() { fail Refusal.blank_name }
  if name.char_count() > max_name_length { fail Refusal.long_name }
  if @factors.any(other => other.id != id and visible_key(other.name) == seen) {
    fail Refusal.name_taken
  }

  name
}

pub fn Diagram.add_factor(edit self, typed: Str, x: Coordinate, y: Coordinate) -> FactorId {
  spec refusal = name_refusal(old @factors, none, tidy(typed))
  claim succeeds == (refusal is none)
  claim if fails why { refusal == why and identical(self, old self) }
  claim if succeeds {
    @factors == old @factors + [Factor { id: result, name: tidy(typed), x, y }]
  }

  claim @keeps_all_but_factors(old self)

  // A loop through a new factor has no name until someone gives it one.
  claim if succeeds {
    every ids: List<FactorId> {
      if ids.has(result) { @loop_name(ids) is none }
    }
  }

  var id = @factors.size
  while has_id(@factors, id) { id += 1 }
  name = @checked_name(id, typed)
  @factors.push(Factor { id, name, x, y })
  id
}

pub fn Diagram.rename_factor(edit self, id: FactorId, typed: Str) {
  spec refusal = if has_id(old @factors, id) {
    name_refusal(old @factors, id, tidy(typed))
  } else {
    some(Refusal.no_such_factor)
  }

  claim succeeds == (refusal is none)
  claim if fails why { refusal == why and identical(self, old self) }
  claim if succeeds {
    @factors == (old @factors).map(factor => if factor.id == id {
      Factor { ..factor, name: tidy(typed) }
    } else {
      factor
    })
  }

  claim @keeps_all_but_factors(old self)

  at = @factors.find_where(factor => factor.id == id) else fail Refusal.no_such_factor
  @factors[at].name = @checked_name(id, typed)
}

pub fn Diagram.move_factor(edit self, id: FactorId, x: Coordinate, y: Coordinate) {
  claim @factors == (old @factors).map(factor => if factor.id == id {
    Factor { ..factor, x, y }
  } else {
    factor
  })

  claim @keeps_all_but_factors(old self)

  at = @factors.find_where(factor => factor.id == id) else return
  @factors[at] = Factor { ..@factors[at], x, y }
}

pub fn Diagram.remove_factor(edit self, id: FactorId) {
  claim @factors == (old @factors).filter(factor => factor.id != id)
  claim @arrows == (old @arrows).filter(arrow => arrow.from != id and arrow.to != id)
  claim @title == old @title
  claim @plan.moves == (old @plan.moves).filter(move => move.factor != id)
  claim @plan.goal == if (old @plan).aims_at(id) { none } else { old @plan.goal }

  // Just its own loops lose their names, so a factor that gets its id later can't inherit them.
  claim every factors: List<FactorId> {
    @loop_name(factors) == if factors.has(id) { none } else { (old self).loop_name(factors) }
  }

  @arrows.retain(arrow => arrow.from != id and arrow.to != id)
  @factors.retain(factor => factor.id != id)
  @loop_names.retain((factors, _) => not factors.has(id))
  @plan.moves.retain(move => move.factor != id)
  if @plan.aims_at(id) { @plan.goal = none }
}

// One factor takes over all that's said of another, which goes.
pub fn Diagram.merge_factors(edit self, merge: Merge) {
  claim if fails { identical(self, old self) }
  claim if succeeds {
    @factors == (old @factors).filter(factor => factor.id != merge.gone)
  }

  claim @title == old @title

  // Whatever an arrow said of either factor and a third, an arrow says of the merged factor and
  // that third.
  claim if succeeds {
    every before in old @arrows {
      (from, to) = (merge.factor(before.from), merge.factor(before.to))
      from == to or any after in @arrows {
        after.joins(from, to)
          and after.sign == before.sign
          and after.is_delayed == before.is_delayed
      }
    }
  }

  // No arrow is made up, and those that didn't touch the factor that goes stay as they were.
  claim if succeeds {
    every after in @arrows {
      any before in old @arrows { after == merge.arrow(before) }
    }
  }

  claim if succeeds {
    every arrow in old @arrows {
      arrow.from == merge.gone or arrow.to == merge.gone or @arrows.has(arrow)
    }
  }

  // Two factors that move opposite ways don't mean the same.
  claim every arrow in old @arrows { fails or not merge.joins_opposites(arrow) }

  // What's left of a loop is as reinforcing or balancing as it was, and so for a route's effect.
  claim if succeeds {
    every path: List<Arrow> {
      if path.all(arrow => (old @arrows).has(arrow)) {
        is_even(path.filter(arrow => not merge.swallows(arrow))) == is_even(path)
      }
    }
  }

  claim if succeeds { merge.carries_plan(old @plan, @plan) }

  // A drawn loop that's still one loop keeps its name.
  claim if succeeds {
    every ids, name in old @loop_names {
      if is_drawn(old @arrows, ids) and merge.loop_factors(ids) is some(after) {
        @loop_name(after) == name
      }
    }
  }

  // It's refused only for a reason that's true.
  claim if fails why { (old self).stands_in_the_way(merge, why) }

  if merge.gone == merge.kept or not has_ids(@factors, [merge.gone, merge.kept]) {
    fail Obstacle.not_two_factors
  }

  if @arrows.first_where(it => merge.swallows(it) and it.sign == :opposite) is some(arrow) {
    fail Obstacle.opposite_arrow(arrow)
  }

  (arrows, plan) = (merge.arrows(@arrows), merge.plan(@plan))
  loop_names = merge.loop_names(@arrows, @loop_names)
  @factors.retain(factor => factor.id != merge.gone)
  (@arrows, @plan, @loop_names) = (arrows, plan, loop_names)
}

spec fn Diagram.stands_in_the_way(self, merge: Merge, obstacle: Obstacle) -> Bool {
  match obstacle {
    :not_two_factors => merge.gone == merge.kept
      or not has_id(@factors, merge.gone)
      or not has_id(@factors, merge.kept)
    :opposite_arrow(arrow) => @arrows.has(arrow) and merge.joins_opposites(arrow)
    :arrows_differ(one, other) =>
      @arrows.has(one) and @arrows.has(other) and merge.arrows_clash(one, other)
    :goal_and_move => merge.joins_goal_and_move(@plan)
    :moves_differ => merge.moves_clash(@plan.moves)
    :names_differ(one, other) => merge.names_clash(@arrows, @loop_names, one, other)
  }
}

// The names of the loops that this merge would split in two, or leave nothing of.
pub fn Diagram.names_lost_by(self, merge: Merge) -> List<Text> {
  var lost = List<Text>()
  for ids, name in @loop_names {
    if merge.loop_factors(ids) is none and is_drawn(@arrows, ids) { lost.push(name) }
  }

  lost
}

// Why this arrow can't be added, if it can't.
pub fn Diagram.objection_to(self, arrow: Arrow) -> Refusal? {
  spec has_ends = has_id(@factors, arrow.from) and has_id(@factors, arrow.to)
  claim match result {
    none => has_ends and arrow.from != arrow.to and not has_arrow(@arrows, arrow.from, arrow.to)
    some(:no_such_factor) => not has_ends
    some(:same_factor) => arrow.from == arrow.to
    some(:arrow_exists) => has_arrow(@arrows, arrow.from, arrow.to)
    else => false
  }

  if not (has_id(@factors, arrow.from) and has_id(@factors, arrow.to)) { return :no_such_factor }

  if arrow.from == arrow.to { return :same_factor }
  if @arrows.any(other => other.joins(arrow.from, arrow.to)) { return :arrow_exists }
  none
}

pub fn Diagram.add_arrow(edit self, arrow: Arrow) {
  claim succeeds == (old @objection_to(arrow) is none)
  claim if fails why { old @objection_to(arrow) == why }
  claim if fails { identical(self, old self) } else { @arrows == old @arrows + [arrow] }
  claim @keeps_all_but_arrows(old self)

  if @objection_to(arrow) is some(refusal) { fail refusal }
  @arrows.push(arrow)
}

// Replaces the arrow that has the same two ends.
pub fn Diagram.update_arrow(edit self, arrow: Arrow) {
  claim @arrows == (old @arrows).map(other => if other.from == arrow.from and other.to == arrow.to {
    arrow
  } else {
    other
  })

  claim @keeps_all_but_arrows(old self)

  at = @arrows.find_where(other => other.joins(arrow.from, arrow.to)) else return
  @arrows[at] = arrow
}

pub fn Diagram.reverse_arrow(edit self, from: FactorId, to: FactorId) {
  claim succeeds == (has_arrow(old @arrows, from, to) and not has_arrow(old @arrows, to, from))
  claim if fails why {
    if has_arrow(old @arrows, from, to) { why == :arrow_exists } else { why == :no_such_arrow }
  }

  claim if fails { identical(self, old self) }
  claim if succeeds {
    @arrows == (old @arrows).map(arrow => if arrow.from == from and arrow.to == to {
      arrow.reversed()
    } else {
      arrow
    })
  }

  claim @keeps_all_but_arrows(old self)

  at = @arrows.find_where(arrow => arrow.joins(from, to)) else fail Refusal.no_such_arrow
  if @arrows.any(arrow => arrow.joins(to, from)) { fail Refusal.arrow_exists }
  @arrows[at] = @arrows[at].reversed()
}

// A search of this finds the routes that lead to a factor, read backward.
pub fn Diagram.with_arrows_reversed(self) -> Diagram {
  claim result.arrows == @arrows.map(arrow => arrow.reversed())

  Diagram { ..self, arrows: @arrows.map(arrow => arrow.reversed()) }
}

pub fn Diagram.remove_arrow(edit self, from: FactorId, to: FactorId) {
  claim @arrows == (old @arrows).filter(arrow => arrow.from != from or arrow.to != to)
  claim @keeps_all_but_arrows(old self)

  @arrows.retain(arrow => not arrow.joins(from, to))
}

pub fn Diagram.loop_name(self, factors: List<FactorId>) -> Text? { @loop_names.get(factors) }

// A blank name takes the loop's name away. A loop through a factor that has gone can't have one.
pub fn Diagram.name_loop(edit self, factors: List<FactorId>, typed: Str) {
  claim if unicode.trim(typed) == "" or not has_ids(@factors, factors) {
    @loop_name(factors) is none
  } else {
    @loop_name(factors) == unicode.trim(typed)
  }

  claim every other: List<FactorId> {
    other == factors or @loop_name(other) == (old self).loop_name(other)
  }

  claim @title == old @title and @factors == old @factors and @arrows == old @arrows
  claim @plan == old @plan

  if not has_ids(@factors, factors) { return }
  name = unicode.trim(typed)
  if name.is_empty() { _ = @loop_names.swap_remove(factors) } else { @loop_names[factors] = name }
}

// Replaces the goal, if there was one.
pub fn Diagram.set_goal(edit self, goal: Goal) {
  spec is_present = has_id(old @factors, goal.factor)
  claim succeeds == (is_present and not (old @plan).has_move(goal.factor))
  claim if fails why {
    if is_present { why == :goal_has_move } else { why == :no_such_factor }
  }

  claim if fails { identical(self, old self) } else { @plan.goal == goal }
  claim @plan.moves == old @plan.moves and @keeps_all_but_plan(old self)

  if not has_id(@factors, goal.factor) { fail Refusal.no_such_factor }
  if @plan.has_move(goal.factor) { fail Refusal.goal_has_move }
  @plan.goal = goal
}

pub fn Diagram.remove_goal(edit self) {
  claim @plan.goal is none and @plan.moves == old @plan.moves and @keeps_all_but_plan(old self)

  @plan.goal = none
}

// A factor's new move takes the place of its old one.
pub fn Diagram.set_move(edit self, move: Move) {
  spec is_present = has_id(old @factors, move.factor)
  claim succeeds == (is_present and not (old @plan).aims_at(move.factor))
  claim if fails why {
    if is_present { why == :move_on_goal } else { why == :no_such_factor }
  }

  claim if fails { identical(self, old self) }
  claim if succeeds {
    @plan.moves
      == if (old @plan).has_move(move.factor) {
        (old @plan.moves).map(other => if other.factor == move.factor { move } else { other })
      } else {
        old @plan.moves + [move]
      }
  }

  claim @plan.goal == old @plan.goal and @keeps_all_but_plan(old self)

  if not has_id(@factors, move.factor) { fail Refusal.no_such_factor }
  if @plan.aims_at(move.factor) { fail Refusal.move_on_goal }
  match @plan.moves.find_where(other => other.factor == move.factor) {
    some(at) => @plan.moves[at] = move
    none => @plan.moves.push(move)
  }
}

pub fn Diagram.remove_move(edit self, id: FactorId) {
  claim @plan.moves == (old @plan.moves).filter(move => move.factor != id)
  claim @plan.goal == old @plan.goal and @keeps_all_but_plan(old self)

  @plan.moves.retain(move => move.factor != id)
}
