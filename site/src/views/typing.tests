// What's been typed in a field mustn't be lost, even if nobody has pressed Enter yet.
import test_tabs { open_tab }
import ./driver { loop_row }

with test_tabs

test "a loop's name that's being typed outlasts turning a tablet" {
  tab = open_tab("/")
  tab.click(loop_row("Rework"))
  tab.type("Loop name", "Doing it twice")
  tab.resize(744, 1133)
  expect tab.value("Loop name") == "Doing it twice"
}
