// Asks what some moves would do to a goal.
import ./plan_forms { GoalForm, MovesForm }

pub view PlanPanel() {
  <h2>"So what do we do?"</h2>
  <GoalForm/>
  <MovesForm/>
}
