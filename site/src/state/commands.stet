// What the keyboard can do.
import widgets/shortcuts { Command }
import ../drawing/geometry { Point }
import ./camera
import ./document
import ./pointer
import ./reading
import ./selection
import ./study
import ./tracing

pub type Action = new_factor | remove | back_out | undo | redo | show_all | help

pub const listed: List<Command<Action>> = [
  Command { id: :new_factor, label: "Add a factor", keys: "n" },
  Command { id: :remove, label: "Delete what's selected", keys: "delete" },
  Command {
    id: :back_out,
    label: "Cancel a drag, or clear the board's highlights",
    keys: "escape",
  },
  Command { id: :show_all, label: "Show the whole diagram", keys: "0" },
  Command { id: :undo, label: "Undo", keys: "mod+z" },
  Command { id: :redo, label: "Redo", keys: "mod+shift+z" },
  Command { id: :help, label: "Help", keys: "?" },
]

// A Mac's delete key is Backspace, and Windows has its own keys for Redo.
const unlisted: List<Command<Action>> = [
  Command { id: :remove, label: "", keys: "backspace" },
  Command { id: :redo, label: "", keys: "mod+y" },
]

var listener = shortcuts.Listener()

pub var shows_help = false

pub fn set_help(is_shown: Bool) { @shows_help = is_shown }

pub fn press(event: KeyEvent) {
  if event.in_text_field { return }
  chosen = @listener.press(event, listed + unlisted) else return
  pointer.let_go()
  match chosen {
    :new_factor => {
      study.show(:build)
      Window.focus("new-factor")
    }
    :remove => selection.remove()
    :back_out => {
      selection.clear()
      reading.close()
      tracing.choose(none, none)
    }
    :undo => document.step_back()
    :redo => document.step_forward()
    :show_all => camera.show_all()
    :help => set_help(true)
  }
}

// The board sends its own keys here, since elsewhere the arrow keys belong to sliders and tabs.
pub fn press_on_board(event: KeyEvent) {
  if event.in_text_field { return }
  factor = copy (selection.factor else return)
  step = nudge(event.key) else return
  event.prevent_default()
  camera.hold_still()
  (x, y) = Point(F64(factor.x), F64(factor.y)).plus(step).coordinates()
  document.change(it => it.move_factor(factor.id, x, y))
}

fn nudge(key: Str) -> Point? {
  match key {
    "ArrowLeft" => Point(-20.0, 0.0)
    "ArrowRight" => Point(20.0, 0.0)
    "ArrowUp" => Point(0.0, -20.0)
    "ArrowDown" => Point(0.0, 20.0)
    else => none
  }
}
