// What the diagram's plan would do, and which of its routes is being read out.
import ../drawing/spotlight { Spotlight, on_plan }
import ../rules/arrow { Arrow, FactorId, tails }
import ../rules/outlook { Judgement, judge, plan_routes }
import ./document
import ./study

pub live found = plan_routes(document.current)
pub live judgement: Judgement? = judge(document.current.plan, @found, study.longest)
pub live listed: List<List<Arrow>> = @judgement?.found.up_to(study.longest) else []

var chosen_route: List<FactorId> = []

pub live open_route: List<Arrow>? = @listed.first_where(route => tails(route) == @chosen_route)

pub live lit: Spotlight? = {
  plan = document.current.plan
  if plan.is_empty() {
    none
  } else if @open_route is some(route) {
    on_plan(plan).along(route)
  } else {
    on_plan(plan).toward(plan.goal?.factor, @found, study.longest)
  }
}

pub fn toggle_route(route: [Arrow]) {
  @chosen_route = if @chosen_route == tails(route) { [] } else { tails(route) }
}

pub fn close_route() { @chosen_route = [] }

// A route to another goal, or through a new factor that has a removed one's id, is another route.
task close_if_another {
  restart on document.current.plan.goal?.factor, document.current.factors.size

  close_route()
}
