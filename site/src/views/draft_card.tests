// Naming a new factor on the board.
import test_tabs { BrowserTab, css, open_tab, wait }
import ../examples
import ./driver {
  card, counts, double_click_at, loops_listed, press_letters, pull_arrow, saved_diagram, saved_json,
  store_diagram,
}

with test_tabs

const field = "Name the new factor"

fn open_with_refused_name() -> BrowserTab {
  tab = open_tab("/")
  double_click_at(tab, 700.0, 20.0)
  press_letters(tab, "Fatigue")
  tab.press("enter")
  expect tab.is_visible("There's already a factor with that name.")
  wait(1s)
  tab
}

test "after a refused name, an arrow that's pulled to an empty place gets an empty field" {
  tab = open_with_refused_name()
  loops = loops_listed(tab)
  pull_arrow(tab, "Focus", 760.0, 330.0)
  expect tab.value(field) == ""
  press_letters(tab, "Team mp")
  tab.press("backspace")
  press_letters(tab, "orale")
  tab.press("enter")
  expect counts(tab) == (10, 14) and loops_listed(tab) == loops
  expect tab.is_visible("A rise in Focus raises Team morale.")
}

test "after a refused name, a second double click names a factor at the second place" {
  tab = open_with_refused_name()
  double_click_at(tab, 70.0, 20.0)
  press_letters(tab, "Training")
  tab.press("enter")
  added = saved_diagram(tab).factors[9]
  expect added.name == "Training" and (added.x - 70).abs() <= 2 and (added.y - 20).abs() <= 2
  expect counts(tab) == (10, 13) and tab.is_visible("5 feedback loops")
  tab.click("Undo")
  expect saved_diagram(tab) == examples.all()[0] and tab.is_disabled("Undo")
}

// The ways to start naming something on the board.
table Start    | field: Str            | first_text: Str {
  double_click | "Name the new factor" | ""
  pull_arrow   | "Name the new factor" | ""
  rename       | "Name"                | "Hiring"
}

// `name` is the factor to rename, and (`x`, `y`) is the place for a new one.
fn Start.make(self, tab: BrowserTab, name: Str, x: F64, y: F64) {
  match self {
    :double_click => double_click_at(tab, x, y)
    :pull_arrow => pull_arrow(tab, "Focus", x, y)
    :rename => tab.double_click(card(name))
  }
}

type Parting = stay | enter | escape | select_another

test "however the last name was left, the next field starts afresh and gets every key" {
  set_time_limit(10m)
  (first, typed) = (each(Start.all), each("", "Morale", "Backlog"))
  tab = open_tab("/")
  for parting in Parting.all {
    for second in Start.all {
      first.make(tab, "Team size", 700.0, 20.0)
      tab.type(first.field, typed)
      match parting {
        :stay => {}
        :enter | :escape => tab.press(parting.name)
        :select_another => tab.click(card("Mistakes"))
      }

      wait(10s)  // This lets a toast go, and keeps two clicks from being a double one.
      second.make(tab, "Hiring", 760.0, 330.0)
      expect tab.is_focused(second.field) and tab.value(second.field) == second.first_text
      before = saved_json(tab)
      for key in ["end", "n", "space", "b", "backspace", "delete"] { tab.press(key) }
      expect tab.value(second.field) == "{second.first_text}n "
      expect saved_json(tab) == before
      tab.press("escape")
      store_diagram(tab, examples.all()[0])
      wait(10s)
    }
  }
}
