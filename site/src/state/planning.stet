// What the diagram's plan would do, and which of its routes is being read out.
import ../drawing/spotlight { Spotlight, on_plan }
import ../rules/arrow { Arrow }
import ../rules/outlook { Judgement, judge, plan_routes }
import ./document
import ./route_choice { route_choice }
import ./study

pub live found = plan_routes(document.current)
pub live judgement: Judgement? = judge(document.current.plan, @found, study.longest)
pub live listed: List<List<Arrow>> = @judgement?.found.up_to(study.longest) else []

// Another goal closes this. Unlike the one in Routes, so does any factor's coming or going.
pub live open_route =
  route_choice((document.current.plan.goal?.factor, document.current.factors.size))

pub live lit: Spotlight? = {
  plan = document.current.plan
  if plan.is_empty() {
    none
  } else if @open_route.among(@listed) is some(route) {
    on_plan(plan).along(route)
  } else {
    on_plan(plan).toward(plan.goal?.factor, @found, study.longest)
  }
}
