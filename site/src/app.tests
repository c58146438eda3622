import test_tabs { BrowserTab, css, open_tab }
import ./rules/helpers { file_with_names, sketch }
import ./views/driver {
  add_factor, card, counts, loop_row, open_with, pull_arrow, sign, store_diagram,
}

test "a new visitor sees the overtime example, with its signs and delays" with test_tabs {
  tab = open_tab("/")
  expect tab.texts(css(".factor .name")).join(", ")
    == "Overtime, Backlog, Work done, Fatigue, Mistakes, Focus, Resignations, Team size, Hiring"
  expect tab.texts(css(".arrow .sign")).join("") == "++−+++−++−+++"
  expect tab.count(css(".arrow .delay")) == 3
  expect tab.count(css(`.arrow[aria-label$="after a delay."] .delay`)) == 3
}

test "shortcuts work, but not while a name is being typed" with test_tabs {
  tab = open_tab("/")
  tab.press_in("Hiring", "enter")
  tab.press_in("Name", "delete")
  expect counts(tab) == (9, 13)
  tab.press_in("Hiring", "backspace")
  expect counts(tab) == (8, 11)
  tab.press("ctrl+z")
  expect counts(tab) == (9, 13)
  tab.press("?")
  expect tab.has_text(css("dialog"), "an even number of opposite arrows is reinforcing")
  tab.click("Close")
  tab.press("n")
  expect tab.is_focused("New factor")
}

test "the page fits a phone" with test_tabs {
  tab = open_tab("/")
  tab.resize(360, 740)
  tab.click(loop_row("Exodus"))
  for topic in ["Loops", "Build", "Routes", "Plan"] {
    tab.click(topic)
    expect not tab.overflows_horizontally(css("html"))
    expect not tab.overflows_horizontally(css(".panel"))
  }
}

test "a divider's place doesn't carry over to the other layout" with test_tabs {
  tab = open_tab("/")
  tab.press_in(css("[role=separator][tabindex]"), "home")
  expect tab.bounding_box(css("aside")).width > 900.0
  tab.resize(744, 1133)
  expect tab.bounding_box(css("aside")).height.is_near(310.0, 1.0)
  tab.resize(1133, 744)
  expect tab.bounding_box(css("aside")).width.is_near(420.0, 1.0)
}

test "random use never breaks the page" with test_tabs {
  set_time_limit(5m)
  open_tab("/").run_random_steps(300)
}

test "the page says so if it can't read what was saved" with test_tabs {
  tab = open_tab("/")
  tab.store(:unsent, "diagram", "[1, 2")
  tab.reload()
  expect tab.has_text(css(".toast"), "couldn't be read") and counts(tab) == (9, 13)
}

test "a diagram that was kept with repeated names isn't lost" with test_tabs {
  tab = open_tab("/")
  tab.store(:unsent, "diagram", file_with_names(["A", "A", ""]))
  tab.reload()
  expect tab.texts(css(".factor .name")) == ["A", "A 2", "Factor 3"]
  expect tab.texts(css(".itinerary")) == ["A → A 2 → A"]
}

test "the browser asks before leaving, just while there's work that it couldn't save"
    with test_tabs {
  tab = open_tab("/")
  tab.click("Build")
  tab.set_storage_full(true)
  add_factor(tab, "Morale")
  tab.set_storage_full(false)
  add_factor(tab, "Pay")
  tab.reload()
  expect counts(tab) == (11, 13) and tab.browser_messages() == []

  tab.click("Build")
  tab.set_storage_full(true)
  for name in ["Meetings", "Trust"] { add_factor(tab, name) }
  expect counts(tab) == (13, 13)
  tab.click("Dismiss")
  tab.reload()
  expect tab.browser_messages() == ["Leave site?"]
}

// The ways in which the page can be holding on to a factor.
type Hold =
  | selected
  | on_selected_arrow
  | in_open_loop
  | cause
  | effect
  | from
  | to
  | aimed_at
  | moved
  | drafted_from

fn take_hold_of_e(tab: BrowserTab, hold: Hold) {
  match hold {
    :selected => tab.click(card("E"))
    :on_selected_arrow => tab.click(sign("D", "E"))
    :in_open_loop => tab.click(css(".loop strong"))
    :cause | :effect => {
      tab.click("Build")
      tab.type(if hold == :cause { "Cause" } else { "Effect" }, "E")
    }
    :from | :to => {
      tab.click("Routes")
      tab.type(if hold == :from { "From" } else { "To" }, "E")
    }
    :aimed_at | :moved => {
      tab.click("Plan")
      tab.type(if hold == :moved { "Factor to move" } else { "Factor for the goal" }, "E")
    }
    :drafted_from => pull_arrow(tab, "E", 400.0, 300.0)
  }
}

fn holds_something(tab: BrowserTab) -> Bool {
  tab.count(css("#board .selected, .loop.open, .sketch")) > 0 or tab.screen().contains(`: "4">`)
}

test "nothing that held a removed factor takes hold of the next one to get its id" with test_tabs {
  set_time_limit(5m)
  var diagram = sketch("D+E E+D")
  tab = open_with(diagram)
  take_hold_of_e(tab, each(Hold.all))
  expect holds_something(tab)

  // Another tab makes the edits, so no handler in this one can tidy up after them.
  diagram.remove_factor(4)
  store_diagram(tab, diagram)
  expect diagram.add_factor("Morale", 800, 0) == 4
  for arrow in sketch("D+E E+D").arrows { diagram.add_arrow(arrow) }
  store_diagram(tab, diagram)
  expect tab.is_visible(card("Morale")) and not holds_something(tab)
}
