// Asks what some moves would do to a goal.
import ../state/document
import ../state/planning
import ./limits { EarlyStop, LengthSlider }
import ./plan_forms { GoalForm, MovesForm }
import ./plan_outlook { BrokenLoops, PlanVerdict, SideEffects }
import ./where_to_act { WhereToAct }

pub view PlanPanel() {
  plan = document.current.plan

  <h2>"So what do we do?"</h2>
  <GoalForm/>
  <MovesForm/>
  <LengthSlider label="Longest route or loop"/>

  // Until there's a move, where to make one is what the team wants to know.
  if plan.moves.is_empty() { <WhereToAct/> }
  <EarlyStop found={planning.found} thing="route"/>
  if planning.judgement is some(judged) { <PlanVerdict judged={judged}/> }
  if not plan.moves.is_empty() { <SideEffects/> }
  if not plan.is_empty() { <BrokenLoops/> }
  if not plan.moves.is_empty() { <WhereToAct/> }
}
