// With no route open, the board never tells a team one thing while the list beside it says another.
part of spotlight

import ../../rules/diagram { Diagram }
import ../../rules/findings { finding_for }
import ../../rules/outlook { judge, side_effects }
import ../../rules/routes { Effect, Routes, effect_of }

spec fn mark_for(listed: Effect) -> Tone? {
  match listed {
    :raises => :up
    :lowers => :down
    :ambiguous => :both
    :no_route => none
  }
}

pub proof fn marks_agree_with_routes(all: Routes, target: FactorId?, longest: Int, id: FactorId) {
  claim if on_rise(all.from).toward(target, all.found, longest) returns light
      and light.outcomes.get(id) is some(mark)
      and finding_for(all, id, longest) returns finding {
    mark == mark_for(finding.effect)
  }

  routes = all.to(id, longest)
  prove is_pushed(all.found.paths, id, longest, [], up: true)
    == any route in routes { ends_in_rise(route, []) }
  prove is_pushed(all.found.paths, id, longest, [], up: false)
    == any route in routes { not ends_in_rise(route, []) }
  prove net_tone(all.found.paths, id, longest, []) == mark_for(effect_of(routes))
}

pub proof fn marks_agree_with_the_plan(diagram: Diagram, all: Found, longest: Int, id: FactorId) {
  claim if on_plan(diagram.plan).toward(diagram.plan.goal?.factor, all, longest) returns light
      and light.outcomes.get(id) is some(mark)
      and side_effects(diagram, all, longest) returns sides {
    every side in sides {
      if side.factor.id == id { mark == mark_for(side.finding.effect) }
    }
  }

  claim if on_plan(diagram.plan).toward(diagram.plan.goal?.factor, all, longest) returns light
      and light.outcomes.get(id) is some(mark)
      and judge(diagram.plan, all, longest) returns some(judged)
      and judged.goal.factor == id {
    mark == mark_for(judged.overall.effect)
  }

  (routes, lowered) = (all.ending_in([id]).paths, diagram.plan.lowered())
  prove is_pushed(all.paths, id, longest, lowered, up: true)
    == any route in routes { route.size <= longest and ends_in_rise(route, lowered) }
  prove is_pushed(all.paths, id, longest, lowered, up: false)
    == any route in routes { route.size <= longest and not ends_in_rise(route, lowered) }
}
