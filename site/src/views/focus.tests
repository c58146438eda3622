// Which piece of the board the keys act on.
import test_tabs { BrowserTab, css, open_tab }
import ./driver { arrow, card, factor }

with test_tabs

fn tab_to(tab: BrowserTab, piece: Str, key: Str = "tab") {
  for _ in 0..30 {
    tab.press(key)
    if tab.is_focused(piece) { return }
  }

  panic("Tab never reached the piece")
}

test "Delete takes the factor that was tabbed to, and not the one that's selected" {
  tab = open_tab("/")
  tab.click(card("Fatigue"))
  tab_to(tab, factor("Hiring"))
  tab.press("delete")
  expect tab.count(card("Hiring")) == 0 and tab.count(card("Fatigue")) == 1
  expect tab.count(css(".arrow")) == 11
  expect tab.texts(css(".loop strong")) == ["Catching up", "Rework", "Burnout", "Exodus"]

  // A key that's held a moment too long mustn't go on to the selected factor.
  tab.press("delete")
  expect tab.count(css(".factor")) == 8
  tab.click("Undo")
  expect tab.count(css(".loop")) == 5 and tab.is_disabled("Undo")
}

test "Delete takes just the arrow that was tabbed to" {
  tab = open_tab("/")
  tab.click(card("Fatigue"))
  tab_to(tab, arrow("Work done", "Backlog"), "shift+tab")
  tab.press("delete")
  expect tab.count(css(".factor")) == 9 and tab.count(css(".arrow")) == 12
  expect tab.texts(css(".loop strong")) == ["Rework"]
}

test "a piece that's only focused has a frame, and isn't drawn as selected" {
  tab = open_tab("/")
  tab.click(card("Fatigue"))
  expect tab.count(css(".focus-frame")) == 0
  tab_to(tab, factor("Hiring"))
  expect tab.texts(css(".selected")) == ["Fatigue"]
  expect tab.texts(css("[role=button]:has(.focus-frame)")) == ["Hiring"]
  tab_to(tab, arrow("Work done", "Backlog"), "shift+tab")
  expect tab.texts(css(".selected")) == ["Fatigue"]
  expect tab.name_of(css("[role=button]:has(.focus-frame)"))
    == "A rise in Work done lowers Backlog."
}

test "tabbing changes neither the diagram nor the factors that are chosen in Routes" {
  tab = open_tab("/")
  for target in ["Routes", card("Overtime"), card("Fatigue")] { tab.click(target) }
  tab_to(tab, "Name")
  expect tab.is_visible("A rise in Overtime raises Fatigue, along the one route found.")
  expect tab.value("Name") == "Fatigue" and tab.is_disabled("Undo")
}
