import extra/panes { Pane, Panes }
import widgets/dialog
import widgets/toasts
import widgets/tooltips
import ./state/commands
import ./views/board { Board }
import ./views/help { Help }
import ./views/inspector { Inspector }
import ./views/sidebar { Sidebar }
import ./views/top_bar { TopBar }

const side_by_side = [
  Pane { label: "Board", least: 360 },
  Pane { label: "Findings", size: 420, least: 320 },
]

const stacked = [
  Pane { label: "Board", least: 200 },
  Pane { label: "Findings", size: 310, least: 100 },
]

const narrow_window = "(max-width: 760px)"

var is_narrow = Window.matches_media(narrow_window)

task watch_width {
  loop {
    await Window.wait_for(["resize"])
    @is_narrow = Window.matches_media(narrow_window)
  }
}

view Page() {
  <div class="app" on.keydown={commands.press(event)}>
    <TopBar/>
    <main>
      <Panes
        key={@is_narrow}
        panes={if @is_narrow { stacked } else { side_by_side }}
        is_stacked={@is_narrow}
      >
        view pane(index) {
          if index == 0 { <div class="workspace"><Board/><Inspector/></div> } else { <Sidebar/> }
        }
      </Panes>
    </main>
    if commands.shows_help { <Help/> }
    <tooltips.Tooltips/>
    <toasts.ToastList/>
    <dialog.ConfirmDialog/>
  </div>
}
