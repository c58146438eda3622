// The change that's being traced from one factor, to another or to all of them.
import ../drawing/spotlight { on_rise }
import ../rules/arrow { Arrow, FactorId }
import ../rules/diagram { Merge }
import ../rules/routes { Routes }
import ./choice { choice, factor_choice }
import ./document
import ./route_choice { route_choice }
import ./study

live chosen_cause = factor_choice()
live chosen_target = factor_choice()

// A pick that let go of a factor, and how things stood just before it.
data Release { factor: FactorId, cause: FactorId?, target: FactorId?, factor_count: Int }

// This lasts until something else is chosen here, or a factor comes or goes.
live release = choice<Release>(it => it.factor_count == document.current.factors.size)

pub live cause = @chosen_cause.id
pub live target = @chosen_target.id
pub live from_cause: Routes? = @cause.map(id => Routes(document.current, id))

pub live listed: List<List<Arrow>> = if @from_cause is some(all) and @target is some(id) {
  all.to(id, study.longest)
} else {
  []
}

// Any choice of factors closes this. An edit only hides it, for as long as it isn't listed.
pub live open_route = route_choice((@cause, @target))

pub live lit = @from_cause.map(all => {
  if @open_route.among(@listed) is some(route) { return on_rise(all.from).along(route) }
  on_rise(all.from).toward(@target, all.found, study.longest)
})

pub fn choose(from: FactorId?, to: FactorId?) {
  @chosen_cause.set(from)
  @chosen_target.set(to)
  @release.set(none)
  @open_route.close()
}

// On the board, the first factor that's picked is the cause, and later ones are the target.
// Picking either of them again lets go of it.
pub fn pick(id: FactorId) {
  if @cause is none { return choose(id, none) }
  if @cause != id and @target != id { return choose(@cause, id) }
  factor_count = document.current.factors.size
  released = Release { factor: id, cause: @cause, target: @target, factor_count }
  choose(if @cause == id { none } else { @cause }, none)
  @release.set(released)
}

// Gives the place of the factor that goes to the one that stays. This has to come before the
// diagram changes, since that ends any choice of the factor that goes.
pub fn follow_merge(merge: Merge) {
  // A factor is picked on the way to merging it, and that shouldn't cost it its place.
  (from, to) = if @release.value is some(before) and before.factor == merge.gone {
    (before.cause, before.target)
  } else {
    (@cause, @target)
  }

  if from != merge.gone and to != merge.gone { return }
  choose(from.map(id => merge.factor(id)), to.map(id => merge.factor(id)))
}
