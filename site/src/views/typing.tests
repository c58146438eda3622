// What's been typed in a field mustn't be lost, even if nobody has pressed Enter yet.
import test_tabs { BrowserTab, css, open_tab, wait }
import ./driver { board, card, double_click_at, loop_row, saved_json, sign }

with test_tabs

table Field   | label: Str {
  title       | "Title"
  factor_name | "Name"
  loop_name   | "Loop name"
  draft       | "Name the new factor"
  build_form  | "New factor"
}

fn start_typing(field: Field, text: Str, browser: Str = "tab") -> BrowserTab {
  tab = open_tab("/", browser)
  match field {
    :title => {}
    :factor_name => tab.click(card("Focus"))
    :loop_name => tab.click(loop_row("Rework"))
    :draft => double_click_at(tab, 700.0, 20.0)
    :build_form => tab.click("Build")
  }

  tab.type(field.label, text)
  tab
}

test "a loop's name that's being typed outlasts turning a tablet" {
  tab = open_tab("/")
  tab.click(loop_row("Rework"))
  tab.type("Loop name", "Doing it twice")
  tab.resize(744, 1133)
  expect tab.value("Loop name") == "Doing it twice"
}

test "every field keeps its text and the focus when the layout changes" {
  set_time_limit(5m)
  field = each(Field.all)
  tab = start_typing(field, "Morale")
  for (width, height) in [(744, 1133), (1133, 744)] {
    tab.resize(width, height)
    expect tab.value(field.label) == "Morale" and tab.is_focused(field.label)
  }
}

test "a title that's being typed outlasts a reload" {
  tab = start_typing(:title, "Why are we late?")
  tab.reload()
  expect tab.value("Title") == "Why are we late?"
}

// The Build form has a button, and adds nothing until that's pressed.
test "leaving the page keeps just what Enter would, in every field that has no button" {
  set_time_limit(5m)
  field = each(Field.title, :factor_name, :loop_name, :draft)
  text = each("Morale", "Backlog")
  entered = start_typing(field, text, browser: "another")
  entered.press("enter")
  left = start_typing(field, text)
  left.reload()
  expect saved_json(left) == saved_json(entered)
  expect left.screen().contains(text)
}

test "the left key in a refused name moves the caret, and not the selected factor" {
  tab = start_typing(:draft, "Focus")
  tab.click(card("Hiring"))
  tab.press_in("Name the new factor", "left")
  expect tab.is_disabled("Undo")
}

test "no key that edits text does anything to the board, in any field" {
  set_time_limit(5m)
  field = each(Field.all)
  tab = start_typing(field, "Backlog")
  tab.click(card("Hiring"))
  (saved, frame) = (saved_json(tab), tab.attribute(board(), "viewBox"))
  for key in [
    "left", "shift+left", "up", "right", "down", "backspace", "delete", "0", "b", "n", "?",
  ] {
    tab.press_in(field.label, key)
    expect tab.is_focused(field.label) and saved_json(tab) == saved
    expect tab.attribute(board(), "viewBox") == frame
  }
}

table Mistake | text: Text          | reason: Str {
  blank       | " \u{ad}"           | "Give the factor a name."
  long        | "Morale ".repeat(9) | "Keep the name to 60 characters."
  taken       | "backlog"           | "There's already a factor with that name."
}

test "every field for a factor's name keeps what it refuses, says why, and saves none of it" {
  set_time_limit(5m)
  field = each(Field.factor_name, :draft, :build_form)
  mistake = each(Mistake.all)
  tab = start_typing(field, mistake.text)
  tab.press("enter")
  expect tab.value(field.label) == mistake.text and tab.is_visible(mistake.reason)
  tab.focus("Title")
  expect tab.value(field.label) == mistake.text and tab.is_visible(mistake.reason)
  tab.reload()
  expect saved_json(tab) is none
}

type Ending = escape | another_factor | an_arrow | background

test "Escape or another selection drops a refused name, which no factor ever gets" {
  set_time_limit(5m)
  tab = start_typing(:factor_name, "Focus")
  (ending, key) = (each(Ending.all), each("enter", "tab"))
  for mistake in Mistake.all {
    tab.type("Name", mistake.text)
    tab.press(key)
    expect tab.value("Name") == mistake.text and tab.has_text(css(".inspector"), mistake.reason)
    match ending {
      :escape => tab.press_in("Name", "escape")
      :another_factor => tab.click(card("Hiring"))
      :an_arrow => tab.click(sign("Mistakes", "Backlog"))
      :background => {
        tab.point_at(board(), 700.0, 20.0)
        tab.click(board())
      }
    }

    wait(10s)
    expect not tab.is_visible(mistake.reason)
    tab.click(card("Focus"))
    expect tab.value("Name") == "Focus" and tab.is_disabled("Undo")
    wait(1s)
  }
}

test "a name that's been emptied stays empty, with the reason" {
  tab = start_typing(:factor_name, each("", " \u{200b}"))
  tab.press("enter")
  expect tab.value("Name").is_blank() and tab.has_text(css(".inspector"), Mistake.blank.reason)
}

test "the page still says why if a name is refused as something else is selected" {
  tab = start_typing(:factor_name, Mistake.long.text)
  tab.click(card("Hiring"))
  expect tab.value("Name") == "Hiring" and tab.is_visible(Mistake.long.reason)
}
