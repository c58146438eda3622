// The New menu. Open and Save are in files.tests.
import test_tabs { css, open_tab }
import ./driver { add_factor, counts, loop_row, loops_listed, open_with, start_new }

with test_tabs

test "an example opens with nothing left over from the last diagram" {
  tab = open_tab("/")
  tab.click(loop_row("Rework"))
  tab.click("Routes")
  tab.type("From", "Overtime")
  start_new(tab, "Example: Why has our growth stalled?")
  expect loops_listed(tab) == ["Staffing up", "Word of mouth", "Growing pains"]
  expect tab.value("Title") == "Why has our growth stalled?"
  tab.click("Routes")
  expect tab.value("From") == ""
}

test "a team's own work is only replaced once they agree, and Undo brings it back" {
  tab = open_tab("/")
  start_new(tab, "Blank diagram")
  add_factor(tab, "Morale")
  start_new(tab, "Blank diagram")
  tab.click("Cancel")
  expect tab.texts(css(".factor")) == ["Morale"]
  start_new(tab, "Blank diagram")
  tab.click("Replace")
  expect counts(tab) == (0, 0)
  tab.click("Undo")
  expect tab.texts(css(".factor")) == ["Morale"]
}

test "a question that has no factors yet is only replaced once the team agrees" {
  tab = open_with(Diagram("Why are we late?"))
  start_new(tab, "Example: Why has our growth stalled?")
  expect tab.is_visible("Replace this diagram?")
}
