// Puts a plan into words, for the page and the handout alike.
import ./arrow { Direction }
import ./diagram { Diagram }
import ./findings { answer_warnings, warning_for }
import ./outlook { Judgement, SideEffect, verdict_of_route }
import ./plan { Goal, Move }
import ./sentences { agreement }

pub const how_moves_work = "A move sets its factor, so arrows into that factor stop counting."

pub table adjective(direction: Direction) -> Str {
  :up   => "higher"
  :down => "lower"
}

pub fn describe_goal(diagram: Diagram, goal: Goal) -> Text {
  "We want {diagram.name_of(goal.factor)} {adjective(goal.direction)}"
}

pub fn describe_move(diagram: Diagram, move: Move) -> Text {
  "{move.setting.label} {diagram.name_of(move.factor)}"
}

// Why a plan has its verdict.
pub fn explain_verdict(diagram: Diagram, judged: Judgement, longest: Int) -> Text {
  (name, routes) = (diagram.name_of(judged.goal.factor), judged.found.up_to(longest))
  helping = routes.count(route => verdict_of_route(diagram.plan, judged.goal, route) == :helps)
  match judged.verdict() {
    :no_route if diagram.plan.moves.is_empty() => "There are no moves yet."
    :no_route => "No route was found to {name} from a raised or lowered factor."
    :helps => "The plan {judged.goal.direction.verb} {name}, {agreement(routes.size)}."
    :hurts => "The plan {judged.goal.direction.flipped().verb} {name}, {agreement(routes.size)}."
    :ambiguous => "The plan helps along {helping.with_noun("route")}, and hurts along {(routes.size - helping).with_noun("route")}. The diagram can't say which wins."
  }
}

pub fn verdict_warnings(judged: Judgement) -> List<Text> {
  claim result.size
    == [judged.overall, judged.timing.at_first, judged.timing.later].count(it => it.is_doubtful)

  answer_warnings("verdict", judged.overall, judged.timing)
}

pub fn side_effect_warning(sides: [SideEffect]) -> Text? {
  warning_for("side effect", sides.filter(it => it.finding.is_doubtful).map(it => it.factor.name))
}
