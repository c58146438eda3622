// A finger on the board, on a screen that has a keyboard too.
import random
import test_tabs { BrowserTab, css, open_blank_tab, wait }
import ../examples
import ../rules/diagram { Diagram }
import ../rules/sentences { describe_arrow }
import ./driver { board, card, counts, loops_listed, saved_diagram }

with test_tabs

const screens = [(768, 1024), (820, 1180), (360, 740), (1180, 820)]

fn open_on_touch_screen(size: (Int, Int)) -> BrowserTab {
  tab = open_blank_tab()
  tab.add_touch_screen()
  tab.resize(size.0, size.1)
  tab.visit("/")
  tab
}

test "Delete takes the factor that was tapped" {
  set_time_limit(5m)
  tab = open_on_touch_screen(each(screens))
  tab.tap(card("Fatigue"))
  expect tab.count(css(".focus-frame")) == 0
  tab.press("delete")
  expect counts(tab) == (8, 9) and loops_listed(tab) == ["Catching up", "More hands"]
}

// The diagram without the factor or the arrow that has this label on the board.
fn without(label: Str, take diagram: Diagram) -> Diagram {
  if diagram.arrows.first_where(it => describe_arrow(diagram, it) == label) is some(link) {
    diagram.remove_arrow(link.from, link.to)
  } else if diagram.factors.first_where(it => it.name == label) is some(factor) {
    diagram.remove_factor(factor.id)
  }

  diagram
}

fn touch(tab: BrowserTab, x: F64, y: F64) {
  tab.finger_down(css("html"), x, y)
  tab.finger_up()
}

// Routes adds a legend under the board at the first tap, so there it moves on a wide screen too.
test "wherever a tap selects a piece, the keys act on that piece, however the board then moves" {
  set_time_limit(10m)
  (size, topic) = (each(screens), each("Loops", "Routes"))
  (tab, example) = (open_on_touch_screen(size), examples.all()[0])
  tab.tap(topic)
  var rng = random.new(size.0), selections = 0
  for box in tab.bounding_boxes(css(".factor rect, .sign")) {
    touch(tab, box.x + box.width * rng.float(), box.y + box.height * rng.float())
    expect tab.count(css(".focus-frame")) == 0
    if tab.count(css("#board .selected")) == 1 {
      selections += 1
      label = tab.name_of(css("#board .selected"))
      expect tab.is_focused(css("#board .selected"))
      tab.press("delete")
      expect saved_diagram(tab) == without(label, example)
      tab.press("ctrl+z")
    }

    for key in ["escape", "0"] { tab.press(key) }
    wait(1s)
  }

  // A tap on the very corner of a piece can miss it.
  expect selections >= 18
}

// In Routes, a second tap on the first factor lets go of it, which takes its mark away.
test "the keys follow a tap that removes the very mark that it landed on" {
  set_time_limit(10m)
  tab = open_on_touch_screen(each(screens))
  tab.tap("Routes")
  for factor in examples.all()[0].factors {
    tab.type("From", factor.name)
    box = tab.bounding_box(css("#board .origin circle"))
    touch(tab, box.x + box.width / 2.0, box.y + box.height / 2.0)
    expect tab.count(css("#board .origin")) == 0 and tab.texts(css(".selected")) == [factor.name]
    expect tab.count(css(".focus-frame")) == 0 and tab.is_focused(css("#board .selected"))
    tab.press("escape")
    wait(1s)
  }
}

test "a double tap on any factor goes to its name, where Backspace deletes no piece" {
  set_time_limit(10m)
  tab = open_on_touch_screen(each(screens))
  tab.tap(each("Loops", "Routes"))
  for factor in examples.all()[0].factors {
    box = tab.bounding_box(card(factor.name))
    for _ in 0..2 {
      touch(tab, box.x + box.width / 2.0, box.y + box.height / 2.0)
    }

    expect tab.is_focused("Name") and tab.value("Name") == factor.name
    for key in ["backspace", "escape"] { tab.press(key) }
    expect counts(tab) == (9, 13)
    tab.press_in(board(), "escape")
    wait(1s)
  }
}

test "a tap on a new factor's field goes back to it" {
  tab = open_on_touch_screen(screens[0])
  for _ in 0..2 {
    tab.finger_down(board(), 700.0, 20.0)
    tab.finger_up()
  }

  tab.type("Name the new factor", "Focus")
  wait(1s)
  tab.tap(card("Hiring"))
  wait(1s)
  tab.tap("Name the new factor")
  expect tab.is_focused("Name the new factor")
}
