import test_tabs { BrowserTab, css }
import ../rules/diagram { Diagram }
import ../rules/helpers { sketch }
import ./driver {
  arrow_piece, board, card, counts, double_click_at, factor_piece, hold, open_with, pull_arrow,
  saved_diagram, sign,
}

with test_tabs

// In a sketch, A is at (0, 0), B at (200, 200), C at (400, 0), D at (600, 200) and E at (800, 0).
fn is_saved_near(tab: BrowserTab, name: Str, x: Int, y: Int) -> Bool {
  saved_diagram(tab).factors
    .any(it => it.name == name and (it.x - x).abs() <= 2 and (it.y - y).abs() <= 2)
}

test "a factor follows the pointer, and its move is one step to undo" {
  tab = open_with(sketch("A+B"))
  hold(tab, card("B"), 250.0, 250.0)
  tab.point_at(board(), 320.0, 300.0)
  tab.pointer_up()
  expect is_saved_near(tab, "B", 320, 300)
  tab.click("Undo")
  expect is_saved_near(tab, "B", 200, 200) and tab.is_disabled("Undo")
}

test "an arrow is pulled from a handle, and closes a loop" {
  tab = open_with(sketch("A+B"))
  pull_arrow(tab, "B", 200.0, 200.0)
  pull_arrow(tab, "A", 200.0, 200.0)
  expect counts(tab) == (5, 1) and tab.is_disabled("Undo")
  pull_arrow(tab, "B", 0.0, 0.0)
  expect tab.texts(css(".meaning")) == ["A rise in B raises A."]
  expect tab.texts(css(".loop strong, .facts")) == ["Reinforcing loop", "2 arrows"]
}

test "an arrow bends to where it's dragged" {
  tab = open_with(sketch("A+C"))
  hold(tab, sign("A", "C"), 200.0, 100.0)
  tab.pointer_up()
  expect tab.attribute(sign("A", "C"), "transform") == "translate(200.0 100.0)"
}

test "a second finger abandons a drag, and pinches" {
  tab = open_with(sketch(""))
  width = tab.bounding_box(card("C")).width
  tab.finger_down(board(), 200.0, 200.0)
  tab.finger_move(board(), 300.0, 100.0)
  tab.finger_down(board(), 450.0, 100.0, finger: 2)
  tab.finger_move(board(), 600.0, 100.0, finger: 2)
  tab.finger_up(2)
  tab.finger_up()
  expect is_saved_near(tab, "B", 200, 200)
  expect tab.bounding_box(card("C")).width > 1.5 * width
}

test "the pointer still lands in the right place after a zoom and a pan" {
  tab = open_with(sketch(""))
  whole = tab.attribute(board(), "viewBox")
  tab.click("Zoom in")
  zoomed = tab.attribute(board(), "viewBox")
  tab.point_at(board(), 400.0, 100.0)
  tab.pointer_down()
  tab.point_at(board(), 450.0, 130.0)
  tab.pointer_up()
  expect whole != zoomed and zoomed != tab.attribute(board(), "viewBox")
  hold(tab, card("C"), 350.0, 90.0)
  tab.pointer_up()
  expect is_saved_near(tab, "C", 350, 90)
  tab.click("Zoom out")
  expect tab.attribute(board(), "viewBox") == whole
}

test "a double click adds a factor, unless it's left blank or escaped" {
  tab = open_with(Diagram())
  expect tab.count(css(".invitation")) == 1
  tab.double_click(board())
  expect tab.is_focused("Name the new factor")
  tab.press("enter")
  tab.double_click(board())
  tab.type("Name the new factor", "Doubt")
  tab.press("escape")
  expect counts(tab) == (0, 0)
  double_click_at(tab, 0.0, 0.0)
  tab.type("Name the new factor", "Morale")
  tab.click("Build")
  expect is_saved_near(tab, "Morale", 0, 0) and tab.count(css(".invitation")) == 0
}

test "an arrow that's pulled to an empty place ends at a new factor" {
  tab = open_with(sketch(""))
  pull_arrow(tab, "B", 400.0, 300.0)
  tab.type("Name the new factor", "a")
  tab.press("enter")
  expect tab.is_visible("There's already a factor with that name.")
  tab.type("Name the new factor", "Morale")
  tab.press("enter")
  expect tab.texts(css(".meaning")) == ["A rise in B raises Morale."]
  expect is_saved_near(tab, "Morale", 400, 300)
  tab.click("Undo")
  expect counts(tab) == (5, 0) and tab.count(css(".sketch")) == 0
}

test "a loop's marker opens it" {
  tab = open_with(sketch("A+C C-B B+A"))
  tab.click("Loop B1")
  expect tab.texts(css(".sentence"))[1] == "A rise in C lowers B."
}

test "Escape abandons a drag, and so does deleting what's held" {
  tab = open_with(sketch("A+B"))
  hold(tab, card("B"), 300.0, 300.0)
  tab.press("escape")
  tab.point_at(board(), 320.0, 320.0)
  tab.pointer_up()
  expect is_saved_near(tab, "B", 200, 200) and tab.is_disabled("Undo")

  tab.click(card("A"))
  hold(tab, css(".selected .handle"), 400.0, 0.0)
  expect tab.count(css(".sketch")) == 1
  tab.press("delete")
  tab.pointer_up()
  expect counts(tab) == (4, 0) and tab.count(css(".sketch")) == 0
}

test "a factor can be selected and moved with the keys" {
  tab = open_with(sketch(""))
  tab.press_in(factor_piece("B"), "enter")
  for key in ["right", "right", "up"] { tab.press(key) }
  expect is_saved_near(tab, "B", 240, 180)
}

test "an arrow can be bent with the keys, and let spring back" {
  tab = open_with(sketch("A+C"))
  place = tab.attribute(sign("A", "C"), "transform")
  tab.press_in(css(".arrow"), "enter")
  tab.press("up")
  expect tab.attribute(sign("A", "C"), "transform") != place
  tab.press("b")
  expect tab.attribute(sign("A", "C"), "transform") == place
}

test "the board can be moved with the keys" {
  tab = open_with(sketch(""))
  tab.press_in("Zoom in", "enter")
  zoomed = tab.attribute(board(), "viewBox")
  tab.press("right")
  expect tab.attribute(board(), "viewBox") != zoomed
}

type Draggable = factor | arrow | arrow_back | background

test "whatever a pointer can drag, each arrow key moves its own way" {
  set_time_limit(5m)
  dragged = each(Draggable.all)
  tab = open_with(sketch("B+C C+B"))
  (piece, watched) = match dragged {
    :factor | :background => (factor_piece("B"), card("B"))
    :arrow => (arrow_piece("B", "C"), sign("B", "C"))
    :arrow_back => (arrow_piece("C", "B"), sign("C", "B"))
  }

  // Looking one way moves the diagram the other.
  (held, way) = if dragged == :background { ("shift+", -1.0) } else { ("", 1.0) }
  tab.press_in(piece, "enter")
  for (key, x, y) in [
    ("left", -1.0, 0.0), ("up", 0.0, -1.0), ("right", 1.0, 0.0), ("down", 0.0, 1.0),
  ] {
    before = tab.bounding_box(watched)
    tab.press("ctrl+{key}")
    expect tab.bounding_box(watched) == before
    tab.press("{held}{key}")
    after = tab.bounding_box(watched)
    expect way * (x * (after.x - before.x) + y * (after.y - before.y)) > 5.0
  }

  expect tab.is_disabled("Undo") == (dragged == :background)
}

test "a double click on a factor goes to its name, and one on a bent arrow lets it spring back" {
  tab = open_with(sketch("A+C"))
  tab.double_click(card("B"))
  expect tab.is_focused("Name") and tab.value("Name") == "B"
  place = tab.attribute(sign("A", "C"), "transform")
  hold(tab, sign("A", "C"), 200.0, 100.0)
  tab.pointer_up()
  tab.double_click(sign("A", "C"))
  expect tab.attribute(sign("A", "C"), "transform") == place
}

test "a finger can open a loop and add a factor" {
  tab = open_with(sketch("A+C C-B B+A"))
  tab.tap("Loop B1")
  expect tab.count(css(".sentence")) == 3
  for _ in 0..2 {
    tab.finger_down(board(), 400.0, 300.0)
    tab.finger_up()
  }

  expect tab.is_focused("Name the new factor")
}

test "an arrow's head is at its effect" {
  tab = open_with(sketch("C+A"))
  (head, effect) = (tab.bounding_box(css(".head")), tab.bounding_box(card("A")))
  expect head.width < 20.0 and (head.x - effect.x - effect.width).abs() < 20.0
}
