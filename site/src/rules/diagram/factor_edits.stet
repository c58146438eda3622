// Adds, renames, moves and removes factors.
part of diagram

pub const max_name_length = 60

spec fn Diagram.keeps_all_but_factors(self, before: Diagram) -> Bool {
  @title == before.title
    and @arrows == before.arrows
    and identical(@loop_names, before.loop_names)
    and @plan == before.plan
}

// Why a factor can't have this name, if it can't. `owner` is none for a new factor.
spec fn name_refusal(factors: [Factor], owner: FactorId?, name: Str) -> Refusal? {
  seen = visible_key(name)
  if seen == "" { return :blank_name }
  if name.char_count() > 60 { return :long_name }
  if any other in factors { owner != other.id and visible_key(other.name) == seen } {
    return :name_taken
  }

  none
}

// Tidies a name for the factor `id`. Sentences tell factors apart by name, so it has to be new.
fn Diagram.checked_name(self, id: FactorId, typed: Str) -> Text {
  name = tidy(typed)
  seen = visible_key(name)
  if seen.is_empty() { fail Refusal.blank_name }
  if name.char_count() > max_name_length { fail Refusal.long_name }
  if @factors.any(other => other.id != id and visible_key(other.name) == seen) {
    fail Refusal.name_taken
  }

  name
}

// The new factor may get the id of one that was removed. So nothing may hold on to a factor's id
// once it has gone: `remove_factor` sees to that in the diagram, and state/choice.stet on the page.
pub fn Diagram.add_factor(edit self, typed: Str, x: Coordinate, y: Coordinate) -> FactorId {
  spec refusal = name_refusal(old @factors, none, tidy(typed))
  claim succeeds == (refusal is none)
  claim if fails why { refusal == why and identical(self, old self) }
  claim if succeeds {
    @factors == old @factors + [Factor { id: result, name: tidy(typed), x, y }]
  }

  claim @keeps_all_but_factors(old self)

  // A loop through a new factor has no name until someone gives it one.
  claim if succeeds {
    every ids: List<FactorId> {
      if ids.has(result) { @loop_name(ids) is none }
    }
  }

  var id = @factors.size
  while has_id(@factors, id) { id += 1 }
  name = @checked_name(id, typed)
  @factors.push(Factor { id, name, x, y })
  id
}

pub fn Diagram.rename_factor(edit self, id: FactorId, typed: Str) {
  spec refusal = if has_id(old @factors, id) {
    name_refusal(old @factors, id, tidy(typed))
  } else {
    some(Refusal.no_such_factor)
  }

  claim succeeds == (refusal is none)
  claim if fails why { refusal == why and identical(self, old self) }
  claim if succeeds {
    @factors == (old @factors).map(factor => if factor.id == id {
      Factor { ..factor, name: tidy(typed) }
    } else {
      factor
    })
  }

  claim @keeps_all_but_factors(old self)

  at = @factors.find_where(factor => factor.id == id) else fail Refusal.no_such_factor
  @factors[at].name = @checked_name(id, typed)
}

pub fn Diagram.move_factor(edit self, id: FactorId, x: Coordinate, y: Coordinate) {
  claim @factors == (old @factors).map(factor => if factor.id == id {
    Factor { ..factor, x, y }
  } else {
    factor
  })

  claim @keeps_all_but_factors(old self)

  at = @factors.find_where(factor => factor.id == id) else return
  @factors[at] = Factor { ..@factors[at], x, y }
}

pub fn Diagram.remove_factor(edit self, id: FactorId) {
  claim @factors == (old @factors).filter(factor => factor.id != id)
  claim @arrows == (old @arrows).filter(arrow => arrow.from != id and arrow.to != id)
  claim @title == old @title
  claim @plan.moves == (old @plan.moves).filter(move => move.factor != id)
  claim @plan.goal == if (old @plan).aims_at(id) { none } else { old @plan.goal }

  // Just its own loops lose their names, so a factor that gets its id later can't inherit them.
  claim every factors: List<FactorId> {
    @loop_name(factors) == if factors.has(id) { none } else { (old self).loop_name(factors) }
  }

  @arrows.retain(arrow => arrow.from != id and arrow.to != id)
  @factors.retain(factor => factor.id != id)
  @loop_names.retain((factors, _) => not factors.has(id))
  @plan.moves.retain(move => move.factor != id)
  if @plan.aims_at(id) { @plan.goal = none }
}
