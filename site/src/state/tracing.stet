// The change that's being traced from one factor, to another or to all of them.
import ../drawing/spotlight { on_rise }
import ../rules/arrow { Arrow, FactorId }
import ../rules/routes { Routes }
import ./choice { factor_choice }
import ./document
import ./route_choice { route_choice }
import ./study

live chosen_cause = factor_choice()
live chosen_target = factor_choice()

// The factor that the last pick let go of, with the cause and the target until then.
var released: (FactorId, (FactorId?, FactorId?))? = none

pub live cause = @chosen_cause.id
pub live target = @chosen_target.id
pub live from_cause: Routes? = @cause.map(id => Routes(document.current, id))

pub live listed: List<List<Arrow>> = if @from_cause is some(all) and @target is some(id) {
  all.to(id, study.longest)
} else {
  []
}

// Choosing other factors closes this. An edit only hides it, for as long as it isn't listed.
pub live open_route = route_choice((@cause, @target))

pub live lit = @from_cause.map(all => {
  if @open_route.among(@listed) is some(route) { return on_rise(all.from).along(route) }
  on_rise(all.from).toward(@target, all.found, study.longest)
})

pub fn choose(from: FactorId?, to: FactorId?) {
  @chosen_cause.set(from)
  @chosen_target.set(to)
  @released = none
}

// On the board, the first factor that's picked is the cause, and later ones are the target.
// Picking either of them again lets go of it.
pub fn pick(id: FactorId) {
  if @cause is none { return choose(id, none) }
  if @cause != id and @target != id { return choose(@cause, id) }
  ends = (copy @cause, copy @target)
  choose(if @cause == id { none } else { @cause }, none)
  @released = (id, ends)
}

// The cause and the target for a merge of this factor to carry on with. It has to be selected
// first, and that's a pick, so having just let go of it doesn't count.
pub fn ends_before_selecting(id: FactorId) -> (FactorId?, FactorId?) {
  if @released is some((last, ends)) and last == id { ends } else { (@cause, @target) }
}

// A new factor may get a removed one's id.
task forget_released {
  restart on document.current.factors.size

  @released = none
}
