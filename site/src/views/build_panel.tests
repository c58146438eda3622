import test_tabs { css, open_tab }
import ../rules/diagram { Diagram }
import ./driver { add_arrow, add_factor, card, counts, loop_row, open_with }

with test_tabs

test "a loop that's built from nothing is listed, and outlasts a reload" {
  tab = open_with(Diagram())
  tab.click("Build")
  add_factor(tab, "Hunger")
  add_factor(tab, "Eating")
  add_arrow(tab, "Hunger", "raises", "Eating")
  tab.click("after a delay")
  add_arrow(tab, "Eating", "lowers", "Hunger")
  expect tab.texts(css("h2")) == ["2 factors, 2 arrows"]
  expect tab.is_disabled("Add arrow") and not tab.is_checked("after a delay")
  tab.type("Title", "Lunch")
  tab.press("enter")

  tab.reload()
  expect tab.value("Title") == "Lunch"
  tab.click(loop_row("Balancing loop"))
  expect tab.texts(css(".sentence"))
    == ["A rise in Hunger raises Eating.", "A rise in Eating lowers Hunger, after a delay."]
}

test "a mistake is explained, and what was entered is kept" {
  tab = open_tab("/")
  tab.click("Build")
  add_factor(tab, "fatigue")
  expect tab.is_visible("There's already a factor with that name.")
  expect tab.value("New factor") == "fatigue"
  tab.type("Cause", "Backlog")
  tab.type("Effect", "Backlog")
  expect tab.is_visible("An arrow joins two different factors.") and tab.is_disabled("Add arrow")
  tab.type("Effect", "Overtime")
  expect tab.is_visible("There's already an arrow that way between those factors.")
  expect tab.is_disabled("Add arrow") and tab.is_disabled("Undo")
}

test "a character that can't be seen doesn't make a name new, or keep it from being blank" {
  tab = open_tab("/")
  tab.click("Build")
  tab.paste("New factor", "Fa\u{ad}tigue")  // A soft hyphen, as web pages have.
  tab.press("enter")
  expect tab.texts(css(".danger")) == ["There's already a factor with that name."]
  tab.type("New factor", "")
  tab.paste("New factor", "\u{200e}")
  tab.press("enter")
  expect counts(tab) == (9, 13)
}

test "undoing a factor takes it out of a half-filled arrow" {
  tab = open_tab("/")
  tab.click("Build")
  add_factor(tab, "Morale")
  tab.type("Cause", "Morale")
  tab.type("Effect", "Focus")
  tab.click("Undo")
  expect counts(tab) == (9, 13) and tab.is_disabled("Add arrow")
  tab.click("Redo")
  expect counts(tab) == (10, 13) and tab.is_disabled("Redo")
}

test "a new factor doesn't take a deleted one's place in a half-filled arrow" {
  tab = open_tab("/")
  tab.click("Build")
  tab.type("Cause", "Hiring")
  tab.type("Effect", "Focus")
  tab.click(card("Hiring"))
  tab.click("Delete factor")
  add_factor(tab, "Morale")
  expect tab.value("Cause") == "" and tab.is_disabled("Add arrow")
}

test "two tabs share the diagram, and neither can undo the other's work" {
  (one, other) = (open_tab("/"), open_tab("/"))
  one.click("Build")
  other.click("Build")
  add_factor(one, "Morale")
  add_factor(other, "Meetings")
  expect one.texts(css(".factor .name"))[9..] == ["Morale", "Meetings"]
  expect one.is_disabled("Undo") and other.is_enabled("Undo")
}
