// The change that's being traced from one factor, to another or to all of them.
import ../drawing/spotlight { on_routes }
import ../rules/arrow { Arrow, FactorId, tails }
import ../rules/routes { Routes }
import ./document
import ./study

var chosen_cause: FactorId? = none
var chosen_target: FactorId? = none
var chosen_route: List<FactorId> = []

pub live cause = document.current.if_present(@chosen_cause)
pub live target = document.current.if_present(@chosen_target)
pub live from_cause: Routes? = @cause.map(id => Routes(document.current, id))

pub live listed: List<List<Arrow>> = if @from_cause is some(all) and @target is some(id) {
  all.to(id, study.longest)
} else {
  []
}

pub live open_route: List<Arrow>? = @listed.first_where(route => tails(route) == @chosen_route)

pub live lit = @from_cause.map(all => {
  if @open_route is some(route) { return on_routes(all.from, [route]) }
  on_routes(all.from, if @target is none { all.found.up_to(study.longest) } else { @listed })
})

pub fn choose(from: FactorId?, to: FactorId?) {
  (@chosen_cause, @chosen_target, @chosen_route) = (from, to, [])
}

// On the board, the first factor that's picked is the cause, and later ones are the target.
// Picking either of them again lets go of it.
pub fn pick(id: FactorId) {
  if @cause is none { return choose(id, none) }
  if @cause == id { return choose(none, none) }
  choose(@cause, if @target == id { none } else { id })
}

pub fn toggle_route(route: [Arrow]) {
  @chosen_route = if @chosen_route == tails(route) { [] } else { tails(route) }
}

// A new factor may get a removed one's id, and mustn't then appear to have been chosen.
task forget_removed_factors {
  restart on @cause, @target

  (@chosen_cause, @chosen_target) = (@cause, @target)
}
