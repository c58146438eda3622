import test_tabs { BrowserTab, css, open_tab, wait }
import ../rules/helpers { sketch }
import ./driver { add_factor, card, counts, loop_row, loops_listed, open_with, sign }

with test_tabs

test "changing one sign reclasses the open loop" {
  tab = open_tab("/")
  tab.click(loop_row("Rework"))
  tab.click(sign("Mistakes", "Backlog"))
  tab.click("− Opposite")
  tab.click("Delay")
  expect tab.texts(css(".meaning")) == ["A rise in Mistakes lowers Backlog, after a delay."]
  expect tab.texts(css(".open .facts")) == ["Balancing · 4 arrows · 2 delays"]
  tab.click("Delete arrow")
  expect loops_listed(tab) == ["Catching up", "More hands", "Burnout", "Exodus"]
  expect tab.count(css(".open, .dim, .meaning")) == 0
}

test "an arrow is reversed, unless there's already one that way" {
  tab = open_with(sketch("A+B B+A B-C"))
  tab.click(sign("B", "C"))
  tab.click("Reverse arrow")
  expect tab.texts(css(".meaning")) == ["A rise in C lowers B."]
  tab.click(sign("A", "B"))
  tab.click("Reverse arrow")
  expect tab.is_visible("There's already an arrow that way between those factors.")
  expect tab.texts(css(".meaning")) == ["A rise in A raises B."]
}

test "a factor is renamed everywhere, but not to a name that's taken" {
  tab = open_tab("/")
  tab.click(card("Backlog"))
  tab.type("Name", "Focus")
  tab.press("enter")
  expect tab.is_visible("There's already a factor with that name.") and tab.value("Name") == "Focus"

  // Going straight to another factor still renames the first.
  tab.type("Name", "Queue")
  tab.click(card("Hiring"))
  expect tab.texts(css(".itinerary"))[2] == "Queue → Hiring → Team size → Work done → Queue"
}

const too_long = "Fatigue among the people who work the night shift in the warehouse"

fn refuse_a_long_name() -> BrowserTab {
  tab = open_tab("/")
  tab.click(card("Fatigue"))
  tab.type("Name", too_long)
  tab.press("enter")
  tab
}

test "a name that's refused stays in its field, with the reason, until it's corrected" {
  tab = refuse_a_long_name()
  wait(1m)
  expect tab.value("Name") == too_long and tab.is_visible("Keep the name to 60 characters.")
  expect tab.texts(css(".selected .name")) == ["Fatigue"] and tab.is_disabled("Undo")
  for _ in " in the warehouse".chars { tab.press("backspace") }
  tab.press("enter")
  expect tab.is_visible(card("Fatigue among the people who work the night shift"))
  expect not tab.is_visible("Keep the name to 60 characters.")
}

test "a refused name doesn't go to the next factor that's selected" {
  tab = refuse_a_long_name()
  tab.click(card("Hiring"))
  expect tab.value("Name") == "Hiring" and tab.is_disabled("Undo")
  expect not tab.is_visible("Keep the name to 60 characters.")
}

test "deleting a factor ends its loops, and Undo brings them back with their names" {
  tab = open_tab("/")
  tab.click(loop_row("Burnout"))
  expect tab.attribute("Loop name", "maxlength") == "60"
  tab.type("Loop name", "Running on empty")
  tab.click("Play")
  tab.click(card("Fatigue"))
  tab.click("Delete factor")
  expect loops_listed(tab) == ["Catching up", "More hands"]
  expect counts(tab) == (8, 9)
  tab.click("Undo")
  expect loops_listed(tab)[3] == "Running on empty"
}

test "factors that are picked on the board choose the routes" {
  tab = open_tab("/")
  tab.click(card("Fatigue"))
  tab.click("Trace its effects")
  tab.click(card("Hiring"))
  expect tab.is_visible("A rise in Fatigue raises Hiring, and all 3 routes found agree.")
  tab.click("Delete factor")
  tab.click("Build")
  add_factor(tab, "Morale")
  tab.click("Routes")
  expect tab.texts(css(".effect-no_route > *")) == ["No route found", "Morale"]
  tab.click(card("Fatigue"))
  expect tab.count(css(".group, .dim")) == 0
}

test "the first factor picked is the cause, and picking the target again lets go of it" {
  tab = open_tab("/")
  for target in ["Routes", card("Fatigue"), card("Focus")] { tab.click(target) }
  expect tab.is_visible("A rise in Fatigue lowers Focus, along the one route found.")
  wait(1s)  // Any sooner would be a double click.
  tab.click(card("Focus"))
  expect tab.count(css(".verdict")) == 0 and tab.is_visible("Routes to Focus")
}

test "a button that's pressed straight after typing a name still works, and Undo resets the field" {
  tab = open_tab("/")
  tab.click(card("Backlog"))
  tab.type("Name", "Queue")
  tab.click("Trace its effects")
  expect tab.texts(css(".factor:has(.origin) .name")) == ["Queue"]
  tab.click("Undo")
  expect tab.value("Name") == "Backlog"
}
