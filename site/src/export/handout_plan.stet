// The part of the handout that gives the plan.
import markup
import ../rules/catalog { Entry }
import ../rules/diagram { Diagram }
import ../rules/omissions { omission }
import ../rules/outlook { Judgement, is_broken, judge, plan_routes, side_effects, verdict_of_route }
import ../rules/paths { Found }
import ../rules/plan_sentences {
  describe_goal, describe_move, explain_verdict, how_moves_work, side_effect_warning,
  verdict_warnings,
}
import ../rules/routes { Effect }
import ../rules/sentences { measure }
import ./handout_line { write_line }

// `loops` has those that are listed, and `loops_notice` says what that list leaves out.
pub fn write_plan(diagram: Diagram, loops: [Entry], loops_notice: Html, longest: Int) -> Html {
  plan = diagram.plan
  if plan.is_empty() { return "" }
  found = plan_routes(diagram)
  goal = plan.goal.map(it => "{describe_goal(diagram, it)}.") else "There's no goal."
  verdict: Html = judge(plan, found, longest).map(it => write_verdict(diagram, it, longest)) else ""
  broken = loops.filter(entry => is_broken(entry, plan)).map(entry => "{entry.tag} {entry.title()}")
  """
    <article class="plan">
      <h2>The plan</h2>
      <p><b>{goal}</b></p>
      <h3>Moves</h3>
      {list(plan.moves.map(move => describe_move(diagram, move)))}
      <p>{how_moves_work}</p>
      {verdict}
      {write_side_effects(diagram, found, longest)}
      <h3>Broken loops</h3>
      {list(broken)}
      {loops_notice}
    </article>
    """
}

fn write_verdict(diagram: Diagram, judged: Judgement, longest: Int) -> Html {
  timing = "At first: {judged.at_first().label}. Later: {judged.later().label}."
  var routes = List<Html>()
  for route in judged.found.up_to(longest) {
    verdict = verdict_of_route(diagram.plan, judged.goal, route)
    routes.push("<li>{write_line(diagram, route)} ({verdict.label} · {measure(route)})</li>")
  }

  """
    <h3>Verdict: {judged.verdict().label}</h3>
    <p>{explain_verdict(diagram, judged, longest)}</p>
    <p>{judged.turn().map(name => "{timing} {name}.") else timing}</p>
    {verdict_warnings(judged).map(text => warning(text))}
    <h3>Routes to the goal</h3>
    {list_of(routes)}
    {warning(omission(judged.found, longest).notice("route"))}
    """
}

fn write_side_effects(diagram: Diagram, found: Found, longest: Int) -> Html {
  sides = side_effects(diagram, found, longest)
  if sides.is_empty() or diagram.plan.moves.is_empty() { return "" }
  groups = Effect.all.filter_map(effect => {
    names = sides.filter(side => side.finding.effect == effect).map(side => side.factor.name)
    if names.is_empty() { none } else { some("{effect.heading}: {names.join(", ")}") }
  })

  left_out = omission(found.ending_in(sides.map(side => side.factor.id)), longest)
  """
    <h3>Side effects</h3>
    {list(groups)}
    {warning(side_effect_warning(sides))}
    {warning(left_out.notice("route", " to these factors"))}
    """
}

fn list(lines: [Text]) -> Html {
  var items = List<Html>()
  for line in lines { items.push("<li>{line}</li>") }
  list_of(items)
}

fn list_of(items: List<Html>) -> Html {
  if items.is_empty() { "<p>None.</p>" } else { "<ul>{items}</ul>" }
}

fn warning(text: Text?) -> Html {
  if text is some(words) { "<p class='warning'>{words}</p>" } else { "" }
}
