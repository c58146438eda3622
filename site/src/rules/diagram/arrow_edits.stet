// Adds, changes, reverses and removes arrows.
part of diagram

spec fn Diagram.keeps_all_but_arrows(self, before: Diagram) -> Bool {
  @title == before.title
    and @factors == before.factors
    and identical(@loop_names, before.loop_names)
    and @plan == before.plan
}

// Why this arrow can't be added, if it can't.
pub fn Diagram.objection_to(self, arrow: Arrow) -> Refusal? {
  spec has_ends = has_id(@factors, arrow.from) and has_id(@factors, arrow.to)
  claim match result {
    none => has_ends and arrow.from != arrow.to and not has_arrow(@arrows, arrow.from, arrow.to)
    some(:no_such_factor) => not has_ends
    some(:same_factor) => arrow.from == arrow.to
    some(:arrow_exists) => has_arrow(@arrows, arrow.from, arrow.to)
    else => false
  }

  if not (has_id(@factors, arrow.from) and has_id(@factors, arrow.to)) { return :no_such_factor }

  if arrow.from == arrow.to { return :same_factor }
  if @arrows.any(other => other.joins(arrow.from, arrow.to)) { return :arrow_exists }
  none
}

pub fn Diagram.add_arrow(edit self, arrow: Arrow) {
  claim succeeds == (old @objection_to(arrow) is none)
  claim if fails why { old @objection_to(arrow) == why }
  claim if fails { identical(self, old self) } else { @arrows == old @arrows + [arrow] }
  claim @keeps_all_but_arrows(old self)

  if @objection_to(arrow) is some(refusal) { fail refusal }
  @arrows.push(arrow)
}

// Replaces the arrow that has the same two ends.
pub fn Diagram.update_arrow(edit self, arrow: Arrow) {
  claim @arrows == (old @arrows).map(other => if other.from == arrow.from and other.to == arrow.to {
    arrow
  } else {
    other
  })

  claim @keeps_all_but_arrows(old self)

  at = @arrows.find_where(other => other.joins(arrow.from, arrow.to)) else return
  @arrows[at] = arrow
}

pub fn Diagram.reverse_arrow(edit self, from: FactorId, to: FactorId) {
  claim succeeds == (has_arrow(old @arrows, from, to) and not has_arrow(old @arrows, to, from))
  claim if fails why {
    if has_arrow(old @arrows, from, to) { why == :arrow_exists } else { why == :no_such_arrow }
  }

  claim if fails { identical(self, old self) }
  claim if succeeds {
    @arrows == (old @arrows).map(arrow => if arrow.from == from and arrow.to == to {
      arrow.reversed()
    } else {
      arrow
    })
  }

  claim @keeps_all_but_arrows(old self)

  at = @arrows.find_where(arrow => arrow.joins(from, to)) else fail Refusal.no_such_arrow
  if @arrows.any(arrow => arrow.joins(to, from)) { fail Refusal.arrow_exists }
  @arrows[at] = @arrows[at].reversed()
}

pub fn Diagram.remove_arrow(edit self, from: FactorId, to: FactorId) {
  claim @arrows == (old @arrows).filter(arrow => arrow.from != from or arrow.to != to)
  claim @keeps_all_but_arrows(old self)

  @arrows.retain(arrow => not arrow.joins(from, to))
}
