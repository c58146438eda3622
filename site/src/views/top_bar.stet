// The diagram's title, and the commands that apply to all of it.
import icons { Icon }
import ../state/document

pub view TopBar() {
  <header>
    <h1><Icon name={icons.refresh_cw}/>"Causal Loop Workshop"</h1>
    <input
      class="title"
      aria-label="Title"
      placeholder="What are you trying to understand?"
      value={document.current.title}
      on.change={document.change(it => it.title = value.trim())}
    />
    <button
      class="ghost icon"
      aria-label="Undo"
      data-tip="Undo"
      disabled={not document.can_undo}
      on.click={document.step_back()}
    >
      <Icon name={icons.undo_2}/>
    </button>
    <button
      class="ghost icon"
      aria-label="Redo"
      data-tip="Redo"
      disabled={not document.can_redo}
      on.click={document.step_forward()}
    >
      <Icon name={icons.redo_2}/>
    </button>
  </header>
}
