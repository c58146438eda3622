// Asks what some moves would do to a goal.
import ../state/document
import ../state/planning
import ./limits { EarlyStop, LengthSlider }
import ./plan_forms { GoalForm, MovesForm }
import ./plan_outlook { BrokenLoops, PlanVerdict, SideEffects }

pub view PlanPanel() {
  plan = document.current.plan

  <h2>"So what do we do?"</h2>
  <GoalForm/>
  <MovesForm/>
  <LengthSlider label="Longest route or loop"/>
  <EarlyStop found={planning.found} thing="route"/>
  if planning.judgement is some(judged) { <PlanVerdict judged={judged}/> }
  if not plan.moves.is_empty() { <SideEffects/> }
  if not plan.is_empty() { <BrokenLoops/> }
}
