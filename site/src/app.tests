import test_tabs { css, open_tab }
import ./rules/helpers { file_with_names }
import ./views/driver { add_factor }

test "a new visitor sees the overtime example, with its signs and delays" with test_tabs {
  tab = open_tab("/")
  expect tab.texts(css(".factor .name")).join(", ")
    == "Overtime, Backlog, Work done, Fatigue, Mistakes, Focus, Resignations, Team size, Hiring"
  expect tab.texts(css(".arrow .sign")).join("") == "++−+++−++−+++"
  expect tab.count(css(".arrow .delay")) == 3
  expect tab.count(css(`.arrow[aria-label$="after a delay."] .delay`)) == 3
}

test "shortcuts work, but not while a name is being typed" with test_tabs {
  tab = open_tab("/")
  tab.press_in("Hiring", "enter")
  tab.press_in("Name", "delete")
  expect tab.count(css(".factor")) == 9
  tab.press_in("Hiring", "backspace")
  expect tab.count(css(".factor")) == 8
  tab.press("ctrl+z")
  expect tab.count(css(".factor")) == 9
  tab.press("?")
  expect tab.has_text(css("dialog"), "an even number of opposite arrows is reinforcing")
  tab.click("Close")
  tab.press("n")
  expect tab.is_focused("New factor")
}

test "the page fits a phone" with test_tabs {
  tab = open_tab("/")
  tab.resize(360, 740)
  tab.click(css(".loop strong", text: "Exodus"))
  for topic in ["Loops", "Build", "Routes"] {
    tab.click(topic)
    expect not tab.overflows_horizontally(css("html"))
    expect not tab.overflows_horizontally(css(".panel"))
  }
}

test "a divider's place doesn't carry over to the other layout" with test_tabs {
  tab = open_tab("/")
  tab.press_in(css("[role=separator][tabindex]"), "home")
  expect tab.bounding_box(css("aside")).width > 900.0
  tab.resize(744, 1133)
  expect tab.bounding_box(css("aside")).height.is_near(310.0, 1.0)
  tab.resize(1133, 744)
  expect tab.bounding_box(css("aside")).width.is_near(420.0, 1.0)
}

test "random use never breaks the page" with test_tabs {
  set_time_limit(5m)
  open_tab("/").run_random_steps(300)
}

test "the page says so if it can't read what was saved" with test_tabs {
  tab = open_tab("/")
  tab.store(:unsent, "diagram", "[1, 2")
  tab.reload()
  expect tab.has_text(css(".toast"), "couldn't be read") and tab.count(css(".factor")) == 9
}

test "a diagram that was kept with repeated names isn't lost" with test_tabs {
  tab = open_tab("/")
  tab.store(:unsent, "diagram", file_with_names(["A", "A", ""]))
  tab.reload()
  expect tab.texts(css(".factor .name")) == ["A", "A 2", "Factor 3"]
  expect tab.texts(css(".itinerary")) == ["A → A 2 → A"]
}

test "the browser asks before leaving, just while there's work that it couldn't save"
    with test_tabs {
  tab = open_tab("/")
  tab.click("Build")
  tab.set_storage_full(true)
  add_factor(tab, "Morale")
  tab.set_storage_full(false)
  add_factor(tab, "Pay")
  tab.reload()
  expect tab.count(css(".factor")) == 11 and tab.browser_messages() == []

  tab.click("Build")
  tab.set_storage_full(true)
  for name in ["Meetings", "Trust"] { add_factor(tab, name) }
  expect tab.count(css(".factor")) == 13
  tab.click("Dismiss")
  tab.reload()
  expect tab.browser_messages() == ["Leave site?"]
}
