// The bar under the board. It edits what's selected, and otherwise explains the board.
import icons { Icon }
import widgets/menus
import widgets/toasts
import ../drawing/grip { Piece }
import ../rules/arrow { Arrow }
import ../rules/diagram { Factor, Refusal }
import ../rules/sentences { describe_arrow }
import ../state/document
import ../state/editing
import ../state/selection
import ../state/study
import ../state/tracing

pub view Inspector() {
  <div class="inspector">
    if selection.factor is some(factor) {
      <FactorTools key={factor.id} factor={factor}/>
    } else if selection.link is some(link) {
      <ArrowTools link={link}/>
    } else {
      <Legend/>
    }
  </div>
}

view FactorTools(factor: Factor) {
  var name = factor.name
  var refused: (Text, Refusal)? = none

  task follow_name {
    restart on factor.name

    drop_typing()
  }

  fn drop_typing() { (@name, @refused) = (factor.name, none) }

  // A name that's refused stays in the field, so that it can be corrected.
  fn rename() {
    typed = copy @name
    if typed == factor.name { return drop_typing() }
    document.change(it => it.rename_factor(factor.id, typed)) catch refusal {
      @refused = (typed, refusal)
      return
    }

    drop_typing()
  }

  // The field may be about to go, and its reason with it, so a new refusal gets a toast too.
  fn rename_on_leaving() {
    if @refused?.0 == @name { return }
    rename()
    if @refused is some((_, refusal)) { toasts.show(refusal.reason) }
  }

  fn trace_effects() {
    tracing.choose(factor.id, none)
    study.show(:routes)
  }

  if @refused is some((_, refusal)) {
    <p class="refusal danger" role="alert">{refusal.reason}</p>
  }
  <input
    id="factor-name"
    aria-label="Name"
    autocomplete="off"
    aria-invalid={@refused is not none}
    value={edit @name}
    on.keydown.enter={rename()}
    on.keydown.escape={drop_typing()}
    on.change={rename_on_leaving()}
  />
  <div class="tools">
    <button on.click={trace_effects()}><Icon name={icons.route}/>"Trace its effects"</button>
    <MergeMenu factor={factor}/>
    <DeleteButton label="Delete factor" piece={:factor(factor.id)}/>
  </div>
}

// This isn't a select, since there the arrow keys choose each option on their way.
view MergeMenu(factor: Factor) {
  <menus.Menu disabled={document.current.factors.size < 2}>
    view label() { <Icon name={icons.merge}/>"Merge into" }
    for other in document.current.factors {
      if other.id == factor.id { continue }
      <menus.MenuItem on.click={editing.merge_into(other.id)}>
        <span class="other-factor">{other.name}</span>
      </menus.MenuItem>
    }
  </menus.Menu>
}

view ArrowTools(link: Arrow) {
  <p class="meaning">{describe_arrow(document.current, link)}</p>
  <div class="tools">
    <div class="segmented" role="group" aria-label="Sign">
      <button
        aria-pressed={link.sign == :same}
        on.click={editing.change_arrow(it => it.sign = :same)}
      >
        "+ Same"
      </button>
      <button
        aria-pressed={link.sign == :opposite}
        on.click={editing.change_arrow(it => it.sign = :opposite)}
      >
        "− Opposite"
      </button>
    </div>
    <label>
      <input
        type="checkbox"
        checked={link.is_delayed}
        on.change={editing.change_arrow(it => it.is_delayed = checked)}
      />
      "Delay"
    </label>
    <button
      class="icon"
      aria-label="Reverse arrow"
      data-tip="Reverse arrow"
      on.click={editing.reverse()}
    >
      <Icon name={icons.arrow_left_right}/>
    </button>
    <DeleteButton label="Delete arrow" piece={:arrow(link.from, link.to)}/>
  </div>
}

view DeleteButton(label: Str, piece: Piece) {
  <button class="icon" aria-label={label} data-tip={label} on.click={editing.remove(piece)}>
    <Icon name={icons.trash_2}/>
  </button>
}

view Legend() {
  <p class="legend">
    <span><b class="same">"+"</b>"same way"</span>
    <span><b class="opposite">"−"</b>"opposite way"</span>
    <span><b class="delay"></b>"delay"</span>
  </p>
  <p class="hint">"Double-click to add a factor. Drag its blue handle to draw an arrow."</p>
}
