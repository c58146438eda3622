import icons { Icon }
import extra/panes { Pane, Panes }
import ./state/document
import ./views/board { Board }
import ./views/loops_panel { LoopsPanel }

const side_by_side = [
  Pane { label: "Board", least: 360 },
  Pane { label: "Findings", size: 420, least: 320 },
]

const stacked = [Pane { label: "Board", least: 200 }, Pane { label: "Findings", least: 100 }]

const narrow_window = "(max-width: 760px)"

var is_narrow = Window.matches_media(narrow_window)

task watch_width {
  loop {
    await Window.wait_for(["resize"])
    @is_narrow = Window.matches_media(narrow_window)
  }
}

view Page() {
  <div class="app">
    <header>
      <h1><Icon name={icons.refresh_cw}/><span>"Causal Loop Workshop"</span></h1>
      <p class="title">{document.diagram.title}</p>
    </header>
    <main>
      <Panes
        key={@is_narrow}
        panes={if @is_narrow { stacked } else { side_by_side }}
        is_stacked={@is_narrow}
      >
        view pane(index) {
          if index == 0 { <div class="workspace"><Board/></div> } else { <Findings/> }
        }
      </Panes>
    </main>
  </div>
}

view Findings() {
  <aside><div class="panel"><LoopsPanel/></div></aside>
}
