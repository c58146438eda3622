// Short sessions that go from one tab to another. Each starts from the first example.
import test_tabs { BrowserTab, css, open_tab }
import ./driver {
  act, add_arrow, add_factor, ask_routes, board, card, counts, groups_shown, loop_row, loops_listed,
  loops_tagged, plan_shown, route_row, sign, start_new, verdict_shown, want,
}

with test_tabs

const quick_route = "Overtime → Work done → Backlog"
const slow_route = "Overtime → Fatigue → Mistakes → Backlog"

fn open_routes(tab: BrowserTab) -> List<Text> { tab.texts(css(".route.open strong")) }
fn frame(tab: BrowserTab) -> Text? { tab.attribute(board(), "viewBox") }

test "a length that hides a route from building roads warns of the verdict and of later" {
  tab = open_tab("/")
  start_new(tab, "Example: Why don't wider roads end traffic jams?")
  ask_routes(tab, "Road building", to: "Congestion")
  expect verdict_shown(tab) == "Ambiguous, No route, Ambiguous"
  expect tab.texts(css(".route strong, .route b")) == [
    "Road building → Road capacity → Congestion",
    "Lowers",
    "Road building → Suburban sprawl → Cars on the road → Congestion",
    "Raises",
  ]
  tab.type("Longest route", "2")
  expect verdict_shown(tab) == "Lowers, No route, Lowers"
  expect tab.texts(css(".alert")) == [
    "With longer routes, this effect would be ambiguous.",
    "With longer routes, it would be ambiguous later.",
  ]
  expect tab.is_visible("This length leaves out 1 longer route.")
}

test "more support staff helps growth later, and breaks one loop" {
  tab = open_tab("/")
  start_new(tab, "Example: Why has our growth stalled?")
  want(tab, "Customers", "higher")
  act(tab, "Raise", "Support staff")
  expect verdict_shown(tab) == "Helps, No route, Helps"
  expect tab.texts(css(".route strong"))
    == ["Support staff → Wait for support → Reputation → Sign-ups → Customers"]
  expect groups_shown(tab, ".side-effects")
    == "Raised, Referrals, Sign-ups, Reputation, Lowered, Wait for support"
  expect groups_shown(tab, ".loops")
    == "Broken, B1 Staffing up, Remaining, R1 Word of mouth, B2 Growing pains"
}

fn open_a_route_in_each_tab() -> BrowserTab {
  tab = open_tab("/")
  ask_routes(tab, "Overtime", to: "Backlog")
  tab.click(route_row(quick_route))
  want(tab, "Backlog", "lower")
  act(tab, "Raise", "Overtime")
  expect open_routes(tab) == []
  tab.click(route_row(slow_route))
  tab
}

test "Routes and Plan each have their own open route, and a new factor closes just Plan's" {
  tab = open_a_route_in_each_tab()
  tab.click("Routes")
  expect open_routes(tab) == [quick_route]
  tab.click("Plan")
  expect open_routes(tab) == [slow_route]
  tab.click("Build")
  add_factor(tab, "Morale")
  tab.click("Plan")
  expect open_routes(tab) == []
  tab.click("Routes")
  expect open_routes(tab) == [quick_route]
}

test "a route that was open stays closed once the question has changed and changed back" {
  tab = open_a_route_in_each_tab()
  for name in ["Hiring", "Backlog"] { want(tab, name, "lower") }
  expect open_routes(tab) == [] and tab.is_visible(route_row(slow_route))
  tab.click("Routes")
  for name in ["Hiring", "Backlog"] { tab.type("To", name) }
  expect open_routes(tab) == [] and tab.is_visible(route_row(quick_route))
}

test "Escape lets go of what's selected or open in every tab, but not of the plan or the zoom" {
  tab = open_a_route_in_each_tab()
  whole = frame(tab)
  for target in ["Loops", loop_row("Rework"), card("Focus"), "Zoom in"] { tab.click(target) }
  zoomed = frame(tab)
  expect tab.count(css(".selected, .loop.open")) == 2 and zoomed != whole
  tab.press("escape")
  expect tab.count(css(".selected, .loop.open")) == 0
  tab.click("Routes")
  expect open_routes(tab) == [] and (tab.value("From"), tab.value("To")) == ("", "")
  tab.click("Plan")
  expect open_routes(tab) == [] and plan_shown(tab) == ["We want Backlog lower", "Raise Overtime"]
  expect frame(tab) == zoomed
  tab.press("0")
  expect frame(tab) == whole
}

test "an example opens in Loops with all of it in view, and keeps the chosen length" {
  tab = open_tab("/")
  tab.type("Longest loop", "3")
  for target in ["Zoom in", "Plan"] { tab.click(target) }
  start_new(tab, "Example: Why has our growth stalled?")
  expect loops_tagged(tab) == "B1 Staffing up R1 Word of mouth"
  expect tab.value("Longest loop") == "3"
  expect tab.is_visible("This length leaves out 1 longer loop.")
  opened = frame(tab)
  tab.press("0")
  expect frame(tab) == opened
}

test "once the opposite arrow is changed, its two factors merge and every loop keeps its name" {
  tab = open_tab("/")
  for target in [sign("Work done", "Backlog"), "+ Same", card("Work done"), "Merge into"] {
    tab.click(target)
  }

  tab.click(css("[role=menuitem]", text: "Backlog"))
  expect counts(tab) == (8, 12)
  expect loops_tagged(tab) == "R1 Catching up R2 More hands R3 Rework B1 Burnout B2 Exodus"
  expect tab.texts(css(".itinerary"))[0] == "Overtime → Backlog → Overtime"
}

test "the keys undo a deletion, and both of Redo's take it away again" {
  tab = open_tab("/")
  tab.click(card("Hiring"))
  tab.press("delete")
  expect counts(tab) == (8, 11)
  for redo in ["ctrl+y", "ctrl+shift+z"] {
    tab.press("ctrl+z")
    expect counts(tab) == (9, 13) and loops_listed(tab).has("More hands")
    tab.press(redo)
    expect counts(tab) == (8, 11) and tab.count(card("Hiring")) == 0
  }
}

test "the example in README.md runs as it's shown" {
  tab = open_tab("/")
  start_new(tab, "Blank diagram")
  for name in ["Backlog", "Overtime", "Fatigue"] { add_factor(tab, name) }
  add_arrow(tab, "Backlog", "raises", "Overtime")
  add_arrow(tab, "Overtime", "lowers", "Backlog")
  tab.click("after a delay")
  add_arrow(tab, "Overtime", "raises", "Fatigue")
  add_arrow(tab, "Fatigue", "raises", "Backlog")
  tab.click("Loops")
  expect loops_tagged(tab) == "B1 Balancing loop R1 Reinforcing loop"
  tab.click(loop_row("Reinforcing loop"))
  expect tab.texts(css(".sentence, .conclusion")) == [
    "A rise in Backlog raises Overtime.",
    "A rise in Overtime raises Fatigue, after a delay.",
    "A rise in Fatigue raises Backlog.",
    "So a rise in Backlog comes back as a further rise. The loop feeds on itself.",
  ]
  ask_routes(tab, "Overtime", to: "Backlog")
  expect verdict_shown(tab) == "Ambiguous, Lowers, Raises"
  expect tab.texts(css(".route strong, .route b"))
    == ["Overtime → Backlog", "Lowers", "Overtime → Fatigue → Backlog", "Raises"]
}
