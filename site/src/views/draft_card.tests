// Naming a new factor on the board.
import test_tabs { BrowserTab, css, open_tab, wait }
import ../examples
import ./driver { card, counts, loops_listed, press_letters, saved_diagram }

with test_tabs

const field = "Name the new factor"

fn double_click_at(tab: BrowserTab, x: F64, y: F64) {
  tab.point_at(css("#board"), x, y)
  tab.double_click(css("#board"))
}

fn pull_from_focus(tab: BrowserTab, x: F64, y: F64) {
  tab.hover(card("Focus"))
  tab.hover(css(".factor[aria-label=Focus] .handle"))
  tab.pointer_down()
  tab.point_at(css("#board"), x, y)
  tab.pointer_up()
}

fn open_with_refused_name() -> BrowserTab {
  tab = open_tab("/")
  double_click_at(tab, 700.0, 20.0)
  press_letters(tab, "Fatigue")
  tab.press("enter")
  expect tab.is_visible("There's already a factor with that name.")
  wait(1s)
  tab
}

test "after a refused name, an arrow that's pulled to an empty place gets an empty field" {
  tab = open_with_refused_name()
  loops = loops_listed(tab)
  pull_from_focus(tab, 760.0, 330.0)
  expect tab.value(field) == ""
  press_letters(tab, "Team mp")
  tab.press("backspace")
  press_letters(tab, "orale")
  tab.press("enter")
  expect counts(tab) == (10, 14) and loops_listed(tab) == loops
  expect tab.is_visible("A rise in Focus raises Team morale.")
}

test "after a refused name, a second double click names a factor at the second place" {
  tab = open_with_refused_name()
  double_click_at(tab, 70.0, 20.0)
  press_letters(tab, "Training")
  tab.press("enter")
  added = saved_diagram(tab).factors[9]
  expect added.name == "Training" and (added.x - 70).abs() <= 2 and (added.y - 20).abs() <= 2
  expect counts(tab) == (10, 13) and tab.is_visible("5 feedback loops")
  tab.click("Undo")
  expect saved_diagram(tab) == examples.all()[0] and tab.is_disabled("Undo")
}
