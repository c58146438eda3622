// Sets a plan's goal and its moves. Choosing a factor changes nothing until a button is pressed,
// since the arrow keys choose each option on their way.
import icons { Icon }
import ../drawing/spotlight { tone_of_move }
import ../rules/arrow { Direction, FactorId }
import ../rules/diagram { Diagram, Refusal }
import ../rules/plan { Goal, Move, Setting }
import ../rules/plan_sentences { adjective, describe_goal, describe_move, how_moves_work }
import ../state/choice { factor_choice }
import ../state/document
import ./factor_select { FactorSelect }

// A choice of factor, and the reason why the last change to it was refused.
helper plan_form() {
  live choice = factor_choice()

  pub live id = @choice.id
  pub var refusal: Refusal? = none

  pub fn choose(next: FactorId?) { @choice.set(next) }

  pub fn attempt(make_change: fn(edit Diagram, FactorId) fails Refusal) {
    chosen = @id else return
    document.change(it => make_change(edit it, chosen)) catch why { @refusal = why }
  }

  task forget_refusal {
    restart on @id, document.current.plan

    @refusal = none
  }
}

pub view GoalForm() {
  live form = plan_form()

  fn remove() {
    document.change(it => it.remove_goal())
    Window.focus("goal-factor")
  }

  <section class="part" aria-label="Goal">
    <h3>"Goal"</h3>
    if document.current.plan.goal is some(goal) {
      <Choice text={describe_goal(document.current, goal)} removes="the goal" on.remove={remove()}>
        <Icon name={icons.target}/>
      </Choice>
    } else {
      <p class="muted">"Choose a factor that you want higher or lower, to see where to act."</p>
    }
    <div class="line">
      <FactorSelect
        id="goal-factor"
        label="Factor for the goal"
        chosen={@form.id}
        on.choose={@form.choose(value)}
      />
      for direction in Direction.all {
        <button
          aria-label="Want it {adjective(direction)}"
          disabled={@form.id is none}
          on.click={@form.attempt((it, factor) => it.set_goal(Goal { factor, direction }))}
        >
          {adjective(direction)}
        </button>
      }
    </div>
    if @form.refusal is some(refusal) { <p class="danger" role="alert">{refusal.reason}</p> }
  </section>
}

pub view MovesForm() {
  live form = plan_form()

  fn remove(id: FactorId) {
    document.change(it => it.remove_move(id))
    Window.focus("move-factor")
  }

  <section class="part" aria-label="Moves">
    <h3>"Moves"</h3>
    <p class="muted">{how_moves_work}</p>
    for move in document.current.plan.moves {
      <Choice
        text={describe_move(document.current, move)}
        removes="the move on {document.current.name_of(move.factor)}"
        on.remove={remove(move.factor)}
      >
        {tone_of_move(move.setting).symbol}
      </Choice>
    }
    <div class="line">
      <FactorSelect
        id="move-factor"
        label="Factor to move"
        chosen={@form.id}
        on.choose={@form.choose(value)}
      />
      for setting in Setting.all {
        <button
          disabled={@form.id is none}
          on.click={@form.attempt((it, factor) => it.set_move(Move { factor, setting }))}
        >
          {setting.label}
        </button>
      }
    </div>
    if @form.refusal is some(refusal) { <p class="danger" role="alert">{refusal.reason}</p> }
  </section>
}

view Choice(text: Str, removes: Str, children: view(), on.remove) {
  <div class="choice">
    <span class="symbol" aria-hidden="true">children()</span>
    <strong>{text}</strong>
    <button
      class="ghost icon"
      aria-label="Remove {removes}"
      data-tip="Remove"
      on.click={on.remove()}
    >
      <Icon name={icons.x}/>
    </button>
  </div>
}
