import test_tabs { BrowserTab, css, open_tab }
import ../rules/helpers { planned, tangle }
import ./driver {
  act, ask_routes, factor_piece, groups_shown, open_with, open_with_goal, route_row, verdict_shown,
}

with test_tabs

fn routes_shown(tab: BrowserTab) -> List<Text> { tab.texts(css(".route strong, .route .facts")) }

test "overtime helps now and hurts later, and cutting it does the reverse" {
  tab = open_with_goal()
  expect verdict_shown(tab) == "No route, No route, No route"
  expect groups_shown(tab, ".loops").starts_with("Broken, None, Remaining, B1 Catching up")
  act(tab, "Raise", "Overtime")
  expect verdict_shown(tab) == "Ambiguous, Helps, Hurts, Better before worse"
  expect tab.has_text(css(".verdict"), "helps along 1 route, and hurts along 3 routes.")
  expect routes_shown(tab) == [
    "Overtime → Work done → Backlog",
    "Helps · 2 arrows",
    "Overtime → Fatigue → Mistakes → Backlog",
    "Hurts · 3 arrows · 1 delay",
    "Overtime → Fatigue → Focus → Work done → Backlog",
    "Hurts · 4 arrows · 1 delay",
    "Overtime → Fatigue → Resignations → Team size → Work done → Backlog",
    "Hurts · 5 arrows · 2 delays",
  ]
  expect groups_shown(tab, ".loops")
    == "Broken, B1 Catching up, R1 Rework, R2 Burnout, R3 Exodus, Remaining, B2 More hands"
  act(tab, "Lower", "Overtime")
  expect verdict_shown(tab) == "Ambiguous, Hurts, Helps, Worse before better"
  expect tab.texts(css(".route .symbol")) == ["↑", "↓", "↓", "↓"]
  tab.click(route_row("Overtime → Work done → Backlog"))
  expect tab.texts(css(".sentence"))
    == ["A fall in Overtime lowers Work done.", "A fall in Work done raises Backlog."]
  tab.press("escape")
  expect tab.count(css(".sentence")) == 0
}

test "a held factor blocks the routes through it, and a lowered one starts its own" {
  tab = open_with_goal()
  act(tab, "Raise", "Overtime")
  act(tab, "Hold", "Fatigue")
  expect verdict_shown(tab) == "Helps, Helps, No route"
  expect tab.is_visible("The plan lowers Backlog, along the one route found.")
  expect groups_shown(tab, ".side-effects")
    == "Raised, Work done, Lowered, Team size, Hiring, No route found, Mistakes, Focus, Resignations"
  act(tab, "Lower", "Fatigue")
  expect verdict_shown(tab) == "Helps, Helps, Helps"
  expect routes_shown(tab) == [
    "Overtime → Work done → Backlog",
    "Helps · 2 arrows",
    "Fatigue → Mistakes → Backlog",
    "Helps · 2 arrows",
    "Fatigue → Focus → Work done → Backlog",
    "Helps · 3 arrows",
    "Fatigue → Resignations → Team size → Work done → Backlog",
    "Helps · 4 arrows · 1 delay",
  ]
  expect groups_shown(tab, ".side-effects")
    .starts_with("Pulled both ways, Work done, Team size, Raised")
}

// All that Loops and Routes say about the first example.
fn other_answers(tab: BrowserTab) -> List<Text> {
  tab.click("Loops")
  loops = tab.texts(css(".panel, #board"))
  ask_routes(tab, "Overtime", to: "Backlog")
  loops + tab.texts(css(".panel, #board"))
}

test "a plan changes nothing in Loops or Routes" {
  tab = open_with_goal()
  act(tab, "Raise", "Overtime")
  act(tab, "Hold", "Fatigue")
  expect other_answers(tab) == other_answers(open_tab("/", browser: "another"))
  expect verdict_shown(tab) == "Ambiguous, Lowers, Raises"
}

test "routes from different moves can disagree" {
  tab = open_with_goal()
  act(tab, "Raise", "Hiring")
  expect verdict_shown(tab) == "Helps, No route, Helps"
  act(tab, "Lower", "Focus")
  expect verdict_shown(tab) == "Ambiguous, Hurts, Helps, Worse before better"
  expect routes_shown(tab) == [
    "Focus → Work done → Backlog",
    "Hurts · 2 arrows",
    "Hiring → Team size → Work done → Backlog",
    "Helps · 3 arrows · 1 delay",
  ]
  tab.click("Remove the move on Focus")
  act(tab, "Hold", "Team size")
  expect verdict_shown(tab) == "No route, No route, No route"
  expect tab.texts(css(".broken .item")) == ["B2 More hands", "R3 Exodus"]
  act(tab, "Lower", "Team size")
  expect tab.texts(css(".verdict > *"))
    == ["Hurts", "The plan raises Backlog, along the one route found."]
}

test "with no goal there's no verdict, but there are side effects" {
  tab = open_with_goal()
  act(tab, "Raise", "Hiring")
  tab.press_in(factor_piece("Backlog"), "enter")
  tab.click("Delete factor")
  expect verdict_shown(tab) == ""
  expect tab.texts(css(".effect-raises .item")) == ["Work done", "Team size"]
}

test "a short length owns up to the routes and loops that it leaves out" {
  tab = open_with_goal()
  act(tab, "Raise", "Overtime")
  tab.type("Longest route or loop", "2")
  expect verdict_shown(tab) == "Helps, Helps, No route"
  expect tab.texts(css(".panel > .alert, .panel > .muted")) == [
    "With longer routes, this verdict would be ambiguous.",
    "This length leaves out 3 longer routes.",
  ]
  expect tab.texts(css(".side-effects > p")) == [
    "With longer routes, the side effect would be ambiguous for Work done, Team size, Hiring.",
    "This length leaves out 11 longer routes to these factors.",  // 3, 4 and 4 to those three.
  ]
  expect tab.is_visible("This length leaves out 5 longer loops.")
}

test "a plan in a tangle says how far it was searched, and lists its loops a few at a time" {
  tab = open_with(planned(tangle(12), "B> A+"))
  tab.click("Plan")
  expect tab.has_text(css(".panel > .alert"), "all the routes of up to 4 arrows")
  expect tab.has_text(css(".loops .alert"), "all the loops of up to 4 arrows")
  expect tab.is_visible("The plan raises B, and all 821 routes found agree.")
  expect tab.count(css(".route")) == 30 and tab.count(css(".broken .item")) == 30
  tab.click(css(".broken button"))
  expect tab.count(css(".broken .item")) == 60
  tab.type("Longest route or loop", "4")
  expect tab.is_visible("There may be longer routes. This diagram is too tangled to count them.")
}
