import extra/panes { Pane, Panes }
import widgets/dialog
import widgets/toasts
import widgets/tooltips
import ./state/commands
import ./views/board { Board }
import ./views/help { Help }
import ./views/inspector { Inspector }
import ./views/marks_legend { MarksLegend }
import ./views/sidebar { Sidebar }
import ./views/top_bar { TopBar }

const side_by_side = [
  Pane { label: "Board", least: 360 },
  Pane { label: "Findings", size: 420, least: 320 },
]

const stacked = [
  Pane { label: "Board", least: 200 },
  Pane { label: "Findings", size: 310, least: 100 },
]

const narrow_window = "(max-width: 760px)"

var is_narrow = Window.matches_media(narrow_window)

// Each layout starts from its own sizes. A `key` would do that too, but lose what's being typed.
var pane_sizes: List<Int> = []

task watch_width {
  loop {
    await Window.wait_for(["resize"])
    if @is_narrow != Window.matches_media(narrow_window) {
      (@is_narrow, @pane_sizes) = (not @is_narrow, [])
    }
  }
}

// A field saves its text when it loses the focus, which a reload or a closed tab doesn't cause.
task save_typing_before_leaving {
  loop {
    await Window.wait_for(["beforeunload", "pagehide"])
    Window.focus("board")
  }
}

view Page() {
  <div class="app" on.keydown={commands.press(event)}>
    <TopBar/>
    <main>
      <Panes
        panes={if @is_narrow { stacked } else { side_by_side }}
        is_stacked={@is_narrow}
        sizes={edit @pane_sizes}
      >
        view pane(index) {
          if index == 0 {
            <div class="workspace"><Board/><MarksLegend/><Inspector/></div>
          } else {
            <Sidebar/>
          }
        }
      </Panes>
    </main>
    if commands.shows_help { <Help/> }
    <tooltips.Tooltips/>
    <toasts.ToastList/>
    <dialog.ConfirmDialog/>
  </div>
}
