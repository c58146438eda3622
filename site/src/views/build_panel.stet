// Forms for building the diagram from what a team says, with no need for a pointer.
import ../drawing/scene { Scene }
import ../rules/arrow { Arrow, Sign }
import ../state/camera
import ../state/choice { factor_choice }
import ../state/document
import ./factor_select { FactorSelect }

pub view BuildPanel() {
  diagram = document.current

  <h2>
    "{diagram.factors.size.with_noun("factor", "factors")}, {diagram.arrows.size.with_noun("arrow", "arrows")}"
  </h2>
  <FactorForm/>
  <ArrowForm/>
}

view FactorForm() {
  var name = ""
  var problem = ""

  fn add() {
    (x, y) = Scene(document.current).free_spot().coordinates()
    typed = copy @name
    document.change(it => _ = it.add_factor(typed, x, y)) catch refusal {
      @problem = refusal.reason
      return
    }

    @name = ""
    camera.show_all()
    Window.focus("new-factor")
  }

  <form on.submit={add()}>
    <h3>"Add a factor"</h3>
    <p class="muted">"Name something that can rise or fall, such as Morale or Time in meetings."</p>
    <div class="line">
      <input
        id="new-factor"
        aria-label="New factor"
        autocomplete="off"
        value={edit @name}
        on.input={@problem = ""}
      />
      <button disabled={@name.is_blank()}>"Add factor"</button>
    </div>
    if @problem != "" { <p class="danger" role="alert">{@problem}</p> }
  </form>
}

view ArrowForm() {
  var sign = Sign.same
  var is_delayed = false

  live tail = factor_choice()
  live head = factor_choice()
  live draft: Arrow? = match (@tail.id, @head.id) {
    (some(start), some(end)) => Arrow { from: start, to: end, sign: @sign, is_delayed: @is_delayed }
    else => none
  }

  live refusal = if @draft is some(draft) { document.current.objection_to(draft) } else { none }

  fn add() {
    added = copy (@draft else return)
    document.change(it => it.add_arrow(added)) catch _ { return }  // The form already says why.

    // A team tends to talk in chains, so the next arrow starts where this one ended.
    @tail.set(added.to)
    @head.set(none)
    (@sign, @is_delayed) = (:same, false)
    Window.focus("direction")
  }

  <form on.submit={add()}>
    <h3>"Add an arrow"</h3>
    <div class="phrase">
      <span>"A rise in"</span>
      <FactorSelect label="Cause" chosen={@tail.id} on.choose={@tail.set(value)}/>
      <select id="direction" aria-label="Direction" value={edit @sign}>
        <option value="same">"raises"</option>
        <option value="opposite">"lowers"</option>
      </select>
      <FactorSelect label="Effect" chosen={@head.id} on.choose={@head.set(value)}/>
    </div>
    <div class="line">
      <label><input type="checkbox" checked={edit @is_delayed}/>"after a delay"</label>
      <button disabled={@draft is none or @refusal is not none}>"Add arrow"</button>
    </div>
    if @refusal is some(refusal) { <p class="danger" role="alert">{refusal.reason}</p> }
  </form>
}
