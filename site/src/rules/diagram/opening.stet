// How a diagram is saved, and opened again. A file or the browser's copy may have names that typing
// would refuse. A team can't correct what it can't open, so those are mended as they're read.
part of diagram

// What a file or the browser holds, which may break a Diagram's rules.
pub data Unchecked {
  title: Text = "",
  factors: List<Factor>,
  arrows: List<Arrow>,
  loop_names: Map<List<FactorId>, Text> = Map(),
  plan: Plan? = none,  // A diagram with no plan is written as it was before there were plans.
}

pub Factor is Json
pub Unchecked is Json
pub Diagram is Json

pub Diagram is StandIn {
  fn stand_in(self) -> Unchecked { @unchecked() }
  fn from_stand_in(take saved: Unchecked) -> Diagram? { saved.opened() }
}

fn Diagram.unchecked(self) -> Unchecked {
  plan = unless_empty(@plan)
  Unchecked { title: @title, factors: @factors, arrows: @arrows, loop_names: @loop_names, plan }
}

fn unless_empty(plan: Plan) -> Plan? {
  if plan.is_empty() { none } else { plan }
}

fn Unchecked.fitted_plan(self) -> Plan {
  (@plan else return Plan {}).fitted_to(@factors.map(factor => factor.id))
}

// How both a file and the browser's copy are read.
pub fn Unchecked.opened(self) -> Diagram? {
  // No name or plan keeps a diagram from opening, and nothing else that's wrong is let in.
  claim (result is not none) == @is_well_joined()
  claim if result is some(diagram) {
    diagram.title == @title and diagram.arrows == @arrows and is_mended(diagram.factors, @factors)
  }

  // Just the loops through a missing factor lose their names.
  claim if result is some(diagram) {
    every ids: List<FactorId> {
      diagram.loop_name(ids) == if has_ids(@factors, ids) { @loop_names.get(ids) } else { none }
    }
  }

  claim if result is some(diagram) {
    diagram.plan == (@plan else Plan {}).fitted_to(@factors.map(factor => factor.id))
  }

  claim every diagram: Diagram {
    if identical(diagram.unchecked(), self) { result is some(same) and identical(same, diagram) }
  }

  if @checked() is some(diagram) { return diagram }
  var mended = Unchecked { ..self, factors: with_names_mended(@factors) }
  mended.loop_names.retain((ids, _) => has_ids(@factors, ids))
  mended.plan = unless_empty(@fitted_plan())

  // Mending keeps the ids, so the plan now fits.
  prove mended.factors.map(factor => factor.id) == @factors.map(factor => factor.id)
  prove mended.fitted_plan() == @fitted_plan()
  mended.checked()
}

// Each factor has an id of its own, and each arrow is the only one from its factor to another.
spec fn Unchecked.is_well_joined(self) -> Bool {
  (every j in 0..@factors.size {
    every i in 0..j { @factors[i].id != @factors[j].id }
  })
    and (every arrow in @arrows {
      arrow.from != arrow.to and has_id(@factors, arrow.from) and has_id(@factors, arrow.to)
    })
    and every j in 0..@arrows.size {
      every i in 0..j {
        @arrows[i].from != @arrows[j].from or @arrows[i].to != @arrows[j].to
      }
    }
}

// How many of the factors have another name in the diagram that was opened from this.
pub fn Unchecked.count_renamed(self, opened: Diagram) -> Int {
  var count = 0
  for at, factor in @factors {
    if factor.name != opened.factors[at].name { count += 1 }
  }

  count
}

// This is none if a rule is broken. It works out each name's key once, and not once for each pair.
fn Unchecked.checked(self) -> Diagram? {
  // It changes nothing, and never refuses what a diagram was saved as.
  claim if result is some(diagram) { identical(diagram.unchecked(), self) }
  claim every diagram: Diagram {
    if identical(diagram.unchecked(), self) { result is not none }
  }

  keys = @factors.map(factor => visible_key(factor.name))
  if keys.has("") or has_repeats(keys) { return none }
  if has_repeats(@factors.map(factor => factor.id)) { return none }
  if has_repeats(@arrows.map(arrow => (arrow.from, arrow.to))) { return none }
  if @arrows.any(arrow => arrow.from == arrow.to) { return none }
  if not @loop_names.all((ids, _) => has_ids(@factors, ids)) { return none }
  if not @arrows.all(arrow => has_id(@factors, arrow.from) and has_id(@factors, arrow.to)) {
    return none
  }

  plan = @fitted_plan()
  if unless_empty(plan) != @plan { return none }
  Diagram { title: @title, factors: @factors, arrows: @arrows, loop_names: @loop_names, plan }
}

fn has_repeats<T: Key + Copy>(items: [T]) -> Bool {
  claim result == not every j in 0..items.size {
    every i in 0..j { items[i] != items[j] }
  }

  var seen = Set<T>()
  for item in items {
    if not seen.add(item) { return true }
  }

  false
}

// Whether this factor's name can be seen, and no earlier one looks like it.
spec fn is_first(factors: [Factor], at: Int) -> Bool {
  require 0 <= at < factors.size

  key = visible_key(factors[at].name)
  key != "" and every earlier in 0..at { visible_key(factors[earlier].name) != key }
}

// Whether these are the same factors, with new names for just those that need one.
spec fn is_mended(mended: [Factor], factors: [Factor]) -> Bool {
  mended.size == factors.size and every at, factor in factors {
    mended[at] == Factor { ..factor, name: mended[at].name }
      and (mended[at].name == factor.name) == is_first(factors, at)
  }
}

// Numbers each factor whose name looks blank, or like an earlier one.
fn with_names_mended(factors: [Factor]) -> List<Factor> {
  claim is_mended(result, factors)
  claim every factor in result { visible_key(factor.name) != "" }
  claim every j in 0..result.size {
    every i in 0..j { visible_key(result[i].name) != visible_key(result[j].name) }
  }

  keys = factors.map(factor => visible_key(factor.name))
  var mended = List<Factor>(), taken = Set.of(keys + [""]), seen = Set<Text>()
  for at, factor in factors {
    invariant mended.size == at and taken.has("") and every key in keys { taken.has(key) }
    invariant every key: Text { key == "" or seen.has(key) == keys[..at].has(key) }

    // A numbered name is like none that was read, so a later one that stays can't clash with it.
    invariant every i in 0..at {
      if is_first(factors, i) {
        mended[i] == factors[i]
      } else {
        mended[i] == Factor { ..factors[i], name: mended[i].name }
          and not keys.has(visible_key(mended[i].name))
      }
    }

    invariant every done in mended {
      visible_key(done.name) != "" and taken.has(visible_key(done.name))
    }

    prove is_first(factors, at) == (keys[at] != "" and not keys[..at].has(keys[at]))
    if keys[at] != "" and seen.add(keys[at]) {
      mended.push(factor)
    } else {
      stem = if keys[at] == "" { "Factor" } else { tidy(without_unseen(tidy(factor.name))) }
      mended.push(Factor { ..factor, name: numbered(stem, at + 1, edit taken) })
    }
  }

  mended
}

// Takes the first free name, counting from this number.
fn numbered(stem: Str, first: Int, edit taken: Set<Text>) -> Text {
  claim not (old taken).has(visible_key(result))
  claim every key: Text {
    taken.has(key) == ((old taken).has(key) or key == visible_key(result))
  }

  var number = first
  while taken.has(visible_key("{stem} {number}")) { number += 1 }
  _ = taken.add(visible_key("{stem} {number}"))
  "{stem} {number}"
}
