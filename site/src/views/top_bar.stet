// The diagram's title, and the commands that apply to all of it.
import icons { Icon }
import uploads
import widgets/menus
import ../examples
import ../rules/diagram { Diagram }
import ../state/commands
import ../state/document
import ../state/library

pub view TopBar() {
  <header>
    <h1><Icon name={icons.refresh_cw}/><span>"Causal Loop Workshop"</span></h1>
    <input
      class="title"
      aria-label="Title"
      placeholder="What are you trying to understand?"
      value={document.current.title}
      on.change={document.change(it => it.title = value.trim())}
    />
    <button
      class="ghost icon"
      aria-label="Undo"
      data-tip="Undo"
      disabled={not document.can_undo}
      on.click={document.step_back()}
    >
      <Icon name={icons.undo_2}/>
    </button>
    <button
      class="ghost icon"
      aria-label="Redo"
      data-tip="Redo"
      disabled={not document.can_redo}
      on.click={document.step_forward()}
    >
      <Icon name={icons.redo_2}/>
    </button>
    <NewMenu/>
    <uploads.FileButton
      class="ghost"
      accept=".json"
      multiple={false}
      on.files={for file in value { library.open_file(file) }}
    >
      <Icon name={icons.folder_open}/>"Open"
    </uploads.FileButton>
    <SaveMenu/>
    <button class="ghost icon" aria-label="Help" data-tip="Help" on.click={commands.set_help(true)}>
      <Icon name={icons.circle_question_mark}/>
    </button>
  </header>
}

view NewMenu() {
  <menus.Menu class="ghost">
    view label() { <Icon name={icons.file_plus}/>"New" }
    <menus.MenuItem on.click={library.open(Diagram())}>"Blank diagram"</menus.MenuItem>
    <hr/>
    for example in examples.all() key example.title {
      <menus.MenuItem on.click={library.open(example)}>"Example: {example.title}"</menus.MenuItem>
    }
  </menus.Menu>
}

view SaveMenu() {
  <menus.Menu class="ghost">
    view label() { <Icon name={icons.download}/>"Save" }
    <menus.MenuItem on.click={library.save_file()}>"File to open here later"</menus.MenuItem>
    <menus.MenuItem on.click={library.save_picture()}>"Picture (SVG)"</menus.MenuItem>
    <menus.MenuItem on.click={library.save_handout()}>
      "Handout with the loops in words"
    </menus.MenuItem>
  </menus.Menu>
}
