// What the keyboard can do.
import widgets/shortcuts { Command }
import ../drawing/geometry { Point }
import ../drawing/scene { Scene }
import ../rules/arrow { Arrow }
import ../rules/diagram { Factor }
import ./camera
import ./document
import ./editing
import ./highlights
import ./pointer
import ./selection
import ./study

pub type Action = new_factor | remove | spring_back | back_out | undo | redo | show_all | help

pub const listed: List<Command<Action>> = [
  Command { id: :new_factor, label: "Add a factor", keys: "n" },
  Command { id: :remove, label: "Delete what you last tabbed to or selected", keys: "delete" },
  Command { id: :spring_back, label: "Let that arrow spring back", keys: "b" },
  Command {
    id: :back_out,
    label: "Cancel a drag, or clear the board's highlights",
    keys: "escape",
  },
  Command { id: :show_all, label: "Show the whole diagram", keys: "0" },
  Command { id: :undo, label: "Undo", keys: "mod+z" },
  Command { id: :redo, label: "Redo", keys: "mod+shift+z" },
  Command { id: :help, label: "Help", keys: "?" },
]

// A Mac's delete key is Backspace, and Windows has its own keys for Redo.
const unlisted: List<Command<Action>> = [
  Command { id: :remove, label: "", keys: "backspace" },
  Command { id: :redo, label: "", keys: "mod+y" },
]

var listener = shortcuts.Listener()

pub var shows_help = false

pub fn set_help(is_shown: Bool) { @shows_help = is_shown }

pub fn press(event: KeyEvent) {
  if event.key == "Tab" { selection.note(:tab_key) }
  if event.in_text_field or is_menu_open() { return }
  chosen = @listener.press(event, listed + unlisted) else return
  pointer.let_go()
  match chosen {
    :new_factor => {
      study.show(:build)
      Window.focus("new-factor")
    }
    :remove => if selection.for_keys is some(piece) { editing.remove(piece) }
    :spring_back => spring_back()
    :back_out => highlights.clear()
    :undo => document.step_back()
    :redo => document.step_forward()
    :show_all => camera.show_all()
    :help => set_help(true)
  }
}

// Someone who's typing to find an item in a menu doesn't mean Backspace to delete a factor.
fn is_menu_open() -> Bool { not Window.find("[role=menu]", "role").is_empty() }

// The board sends its own keys here, since elsewhere the arrow keys belong to sliders and tabs.
pub fn press_on_board(event: KeyEvent) {
  if event.in_text_field or event.ctrl or event.alt or event.meta { return }
  direction = direction_of(event.key) else return
  event.prevent_default()
  if event.shift { return camera.look(direction) }
  camera.hold_still()
  piece = selection.for_keys else return camera.look(direction)
  if piece.factor_in(document.current) is some(factor) { return nudge(factor, direction) }
  if piece.arrow_in(document.current) is some(link) { bend(link, direction) }
}

fn nudge(factor: Factor, direction: Point) {
  (x, y) = Point(F64(factor.x), F64(factor.y)).plus(direction.times(20.0)).coordinates()
  document.change(it => it.move_factor(factor.id, x, y))
}

fn bend(link: Arrow, direction: Point) {
  curve = Scene(document.current).curves.first_where(it => it.arrow == link)
    else panic("the arrow isn't in the scene")
  document.change(it => it.update_arrow(curve.pushed(direction)))
}

fn spring_back() {
  link = selection.for_keys?.arrow_in(document.current) else return
  document.change(it => it.update_arrow(Arrow { ..link, bend: none }))
}

fn direction_of(key: Str) -> Point? {
  match key {
    "ArrowLeft" => Point(-1.0, 0.0)
    "ArrowRight" => Point(1.0, 0.0)
    "ArrowUp" => Point(0.0, -1.0)
    "ArrowDown" => Point(0.0, 1.0)
    else => none
  }
}
