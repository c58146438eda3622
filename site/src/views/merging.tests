// Merging two factors from the bar under the board.
import json
import test_tabs { BrowserTab, css, open_tab, wait }
import ../rules/diagram { Diagram }
import ../rules/helpers { file_with_names, named, planned, sketch }
import ./driver {
  act, add_arrow, add_factor, ask_routes, board, card, choose_file, counts, download, factor_piece,
  loops_tagged, open_with, plan_shown, saved_diagram, saved_json, sign, tab_to, verdict_shown, want,
}

with test_tabs

fn choice(name: Str) -> Text { css("[role=menuitem]", text: name) }

fn merge_selected(tab: BrowserTab, kept: Str) {
  tab.click("Merge into")
  tab.click(choice(kept))
}

fn merge(tab: BrowserTab, gone: Str, kept: Str) {
  tab.click(card(gone))
  merge_selected(tab, kept)
}

fn open_adding(names: [Str]) -> BrowserTab {
  tab = open_tab("/")
  tab.click("Build")
  for name in names { add_factor(tab, name) }
  tab
}

fn open_with_errors() -> BrowserTab {
  tab = open_adding(["Errors", "Morale"])
  tab.click("after a delay")
  add_arrow(tab, "Errors", "lowers", "Morale")
  add_arrow(tab, "Morale", "lowers", "Resignations")
  tab.click("Loops")
  tab
}

// The toasts, oldest first.
fn messages(tab: BrowserTab) -> List<Text> {
  tab.texts(css(".toast")).reversed().map(text => text.replace(" ×", ""))
}

fn place(tab: BrowserTab, name: Str) -> (Text?, Text?) {
  (tab.attribute(card(name), "x"), tab.attribute(card(name), "y"))
}

const five_loops = "B1 Catching up R1 Rework B2 More hands R2 Burnout R3 Exodus"
const six_loops = "{five_loops} R4 Reinforcing loop"

test "merging Errors into Mistakes closes a sixth loop" {
  tab = open_with_errors()
  expect loops_tagged(tab) == five_loops
  before = place(tab, "Mistakes")
  merge(tab, "Errors", "Mistakes")
  expect messages(tab) == ["Merged Errors into Mistakes."]
  expect tab.texts(css(".selected .name")) == ["Mistakes"] and place(tab, "Mistakes") == before
  expect counts(tab) == (10, 15)
  expect tab.is_visible("A rise in Mistakes lowers Morale, after a delay.")
  expect loops_tagged(tab) == six_loops
  expect tab.texts(css(".itinerary"))[5]
    == "Overtime → Fatigue → Mistakes → Morale → Resignations → Team size → Work done → Backlog → Overtime"
  expect tab.texts(css(".loop .facts"))[5] == "8 arrows · 2 delays"
}

test "one Undo takes a merge back, and one that's redone outlasts a reload" {
  tab = open_with_errors()
  (before, spot) = (saved_json(tab), place(tab, "Errors"))
  merge(tab, "Errors", "Mistakes")
  tab.click("Undo")
  expect saved_json(tab) == before
    and place(tab, "Errors") == spot
    and loops_tagged(tab) == five_loops
  expect tab.is_visible("A rise in Errors lowers Morale, after a delay.")
  tab.click("Redo")
  tab.reload()
  expect loops_tagged(tab) == six_loops and tab.count(card("Errors")) == 0
}

test "a loop keeps its name through the factor that stays, in a file and in the handout too" {
  tab = open_with_errors()
  merge(tab, "Mistakes", "Errors")
  expect loops_tagged(tab) == six_loops
  expect tab.texts(css(".itinerary"))[1] == "Overtime → Fatigue → Errors → Backlog → Overtime"
  (file, handout) = (download(tab, :file), download(tab, :handout))
  expect handout.contains("Errors") and not handout.contains("Mistakes")
  later = open_tab("/", browser: "another")
  choose_file(later, "ours.json", file)
  expect later.texts(css(".loop")) == tab.texts(css(".loop"))
}

test "a move passes to the factor that stays, and keeps its place" {
  tab = open_adding(["Long hours"])
  want(tab, "Backlog", "lower")
  act(tab, "Raise", "Long hours")
  act(tab, "Hold", "Hiring")
  expect tab.texts(css(".verdict h3")) == ["No route"]
  before = saved_json(tab)
  merge(tab, "Long hours", "Overtime")
  expect plan_shown(tab) == ["We want Backlog lower", "Raise Overtime", "Hold Hiring"]
  expect verdict_shown(tab) == "Ambiguous, Helps, Hurts, Better before worse"
  expect tab.has_text(css(".verdict"), "helps along 1 route, and hurts along 3 routes.")
  tab.click("Undo")
  expect saved_json(tab) == before
}

test "the goal and the second factor in Routes pass to the factor that stays" {
  set_time_limit(5m)
  tab = open_adding(["Queue"])
  want(tab, "Queue", "lower")
  act(tab, "Lower", "Fatigue")
  expect tab.texts(css(".verdict h3")) == ["No route"]
  for target in ["Routes", card("Overtime"), card("Queue")] { tab.click(target) }
  expect tab.texts(css(".verdict h3")) == ["No route"]
  tab.click(each("Routes", "Plan"))
  merge_selected(tab, "Backlog")
  tab.click("Plan")
  expect plan_shown(tab) == ["We want Backlog lower", "Lower Fatigue"]
  expect tab.texts(css(".verdict h3")) == ["Helps"] and tab.count(css(".route")) == 3
  tab.click("Routes")
  expect (tab.value("From"), tab.value("To")) == ("0", "1")
  expect tab.texts(css(".verdict h3")) == ["Ambiguous"] and tab.count(css(".route")) == 4
}

test "in Routes, a merge replaces the factor that goes, and picks nothing else" {
  set_time_limit(5m)
  (from, to, after) = each(
    ("E", "C", ("1", "2")),
    ("E", "Every other factor", ("1", "")),
    ("Choose a factor", "E", ("", "1")),
    ("B", "C", ("1", "2")),
    ("A", "C", ("0", "2")),
    ("E", "B", ("1", "1")),
  )

  tab = open_with(sketch("A+E E+C"))
  for target in [card("E"), "Routes"] { tab.click(target) }
  tab.type("From", from)
  tab.type("To", to)
  merge_selected(tab, "B")
  expect (tab.value("From"), tab.value("To")) == after
}

test "the click that selects a factor for merging doesn't cost it its place in Routes" {
  set_time_limit(5m)
  (from, to, after) = each(("A", "E", ("0", "1")), ("E", "C", ("1", "2")))
  tab = open_with(sketch("A+E E+C"))
  ask_routes(tab, from, to: to)
  merge(tab, "E", "B")
  expect (tab.value("From"), tab.value("To")) == after
}

test "a merge brings back no choice in Routes that's since been replaced, or was another factor's" {
  set_time_limit(5m)
  tab = open_with(sketch("A+E E+C"))
  ask_routes(tab, "A", to: "E")
  tab.click(card("E"))
  is_replaced = each(true, false)
  if is_replaced { tab.type("To", "C") }
  tab.click("Loops")
  merge(tab, if is_replaced { "E" } else { "A" }, "B")
  tab.click("Routes")
  expect (tab.value("From"), tab.value("To")) == if is_replaced { ("0", "2") } else { ("1", "") }
}

test "a merge brings back no choice in Routes once a factor has come" {
  tab = open_with(sketch("A+E E+C"))
  ask_routes(tab, "A", to: "E")
  for target in [card("E"), "Build"] { tab.click(target) }
  add_factor(tab, "Morale")
  merge_selected(tab, "B")
  tab.click("Routes")
  expect (tab.value("From"), tab.value("To")) == ("0", "")
}

test "a merge that's refused says why, and changes nothing" {
  set_time_limit(5m)
  diagram = each(
    sketch("E+A B-A"),
    planned(sketch("E+A"), each("E< B+", "E+ B-")),
    named(sketch("A+B B+A A+E E+A"), "AB:One AE:Other"),
  )

  tab = open_with(diagram)
  for target in ["Routes", card("E")] { tab.click(target) }
  merge_selected(tab, "B")
  expect messages(tab).size == 1 and messages(tab)[0].starts_with("Can't merge: ")
  expect saved_diagram(tab) == diagram and tab.is_disabled("Undo")
  expect tab.texts(css(".selected .name")) == ["E"] and tab.value("From") == "4"
}

test "a merge tells of what it has no place for, and Undo brings that back" {
  tab = open_tab("/")
  merge(tab, "Mistakes", "Overtime")
  expect messages(tab)
    == ["Merged Mistakes into Overtime.", "“Rework” went through both, and is no longer a loop."]
  tab.click("Undo")
  expect loops_tagged(tab) == five_loops
}

test "two factors that an opposite arrow joins aren't merged, either way round" {
  tab = open_tab("/")
  (gone, kept) = each(("Work done", "Backlog"), ("Backlog", "Work done"))
  merge(tab, gone, kept)
  expect loops_tagged(tab) == five_loops and counts(tab) == (9, 13) and tab.is_disabled("Undo")
  expect messages(tab) == [
    "Can't merge: they move opposite ways. A rise in Work done lowers Backlog. Change or delete that arrow first.",
  ]
}

test "an opposite arrow stops a merge even if it's delayed, and no loop takes it" {
  tab = open_adding(["Morale"])
  tab.click("after a delay")
  add_arrow(tab, "Fatigue", "lowers", "Morale")
  before = saved_json(tab)
  merge(tab, "Morale", "Fatigue")
  expect saved_json(tab) == before
  expect messages(tab)[0].contains("A rise in Fatigue lowers Morale, after a delay.")
}

test "deleting the opposite arrow and then merging doesn't bring its loops' names back flipped" {
  tab = open_tab("/")
  for target in [sign("Work done", "Backlog"), "Delete arrow"] { tab.click(target) }
  merge(tab, "Work done", "Backlog")
  expect loops_tagged(tab)
    == "R1 Reinforcing loop R2 Reinforcing loop R3 Rework B1 Balancing loop B2 Balancing loop"
}

test "an arrow between the two that goes the same way is removed, and every loop keeps its kind" {
  tab = open_tab("/")
  merge(tab, "Mistakes", "Fatigue")
  expect messages(tab) == [
    "Merged Mistakes into Fatigue.",
    "The arrow between them was removed, since a factor can't point at itself.",
  ]
  expect counts(tab) == (8, 12) and loops_tagged(tab) == five_loops
  expect tab.texts(css(".itinerary"))[1] == "Overtime → Fatigue → Backlog → Overtime"
}

test "a name that's just been typed is the one in the message" {
  tab = open_adding(["Errors"])
  tab.click(card("Errors"))
  tab.type("Name", "Slips")
  merge_selected(tab, "Mistakes")
  expect messages(tab) == ["Merged Slips into Mistakes."] and tab.value("Name") == "Mistakes"
}

test "merging is offered once there's another factor, with just that to choose" {
  tab = open_with(Diagram())
  tab.click("Build")
  add_factor(tab, "Errors")
  tab.click(card("Errors"))
  expect tab.is_disabled("Merge into")
  add_factor(tab, "Mistakes")
  tab.click("Merge into")
  expect tab.texts(css("[role=menuitem]")) == ["Mistakes"]
}

test "Help tells of merging" {
  tab = open_tab("/")
  tab.click("Help")
  expect tab.has_text(css("dialog"), "choose the other under “Merge into”")
}

test "the keyboard alone merges, and passing over a choice merges nothing" {
  tab = open_tab("/")
  tab.press("n")
  add_factor(tab, "Long hours")
  before = saved_json(tab)
  tab_to(tab, factor_piece("Overtime"), "shift+tab")
  tab.press("enter")
  tab_to(tab, "Merge into")
  tab.press("enter")
  for _ in 0..8 { tab.press("down") }
  expect tab.is_focused(choice("Long hours")) and saved_json(tab) == before
  tab.press("enter")
  expect messages(tab) == ["Merged Overtime into Long hours."] and tab.is_focused("Diagram")
  expect counts(tab) == (9, 13)
  tab.click("Loops")
  expect loops_tagged(tab) == five_loops
  expect tab.texts(css(".itinerary")).map(line => line.contains("Long hours"))
    == [true, true, false, true, true]
  tab.press("ctrl+z")
  expect saved_json(tab) == before
}

test "keys in the list of choices aren't taken for the page's shortcuts" {
  set_time_limit(5m)
  tab = open_adding(["New hires"])
  for target in ["Loops", card("Fatigue")] { tab.click(target) }
  before = saved_json(tab)
  if each(true, false) { tab.press_in("Merge into", "enter") } else { tab.click("Merge into") }
  for key in ["backspace", "delete", "n"] { tab.press(key) }
  expect tab.is_focused(choice("New hires")) and loops_tagged(tab) == five_loops
  tab.press("escape")
  expect tab.is_focused("Merge into")
    and tab.value("Name") == "Fatigue"
    and saved_json(tab) == before

  // With the list closed, they're shortcuts again.
  tab.press("delete")
  expect tab.count(card("Fatigue")) == 0
}

fn is_on_screen(tab: BrowserTab, target: Str, width: F64, height: F64) -> Bool {
  box = tab.bounding_box(target)
  box.x >= 0.0 and box.x + box.width <= width and box.y >= 0.0 and box.y + box.height <= height
}

test "a factor's tools and the choices fit a phone, even with many factors and a long name" {
  set_time_limit(5m)
  names = ["W".repeat(60)] + List.filled_by(40, number => "F{number}")
  tab = open_with(json.decode<Diagram>(file_with_names(names)))
  tab.resize(360, 740)
  tab.press_in(factor_piece("F0"), "enter")
  for target in ["Name", "Trace its effects", "Merge into", "Delete factor"] {
    expect is_on_screen(tab, target, 360.0, 740.0)
  }

  tab.click("Merge into")
  expect is_on_screen(tab, css("[role=menu]"), 360.0, 740.0)
  expect not tab.overflows_horizontally(css("[role=menu]"))
  expect not tab.overflows_horizontally(css("html"))
  tab.click(choice("F39"))
  expect messages(tab) == ["Merged F0 into F39."]
}

test "selecting a factor doesn't make the board jump, however narrow it is" {
  set_time_limit(5m)
  tab = open_tab("/")
  for width in [360, 768, 820, 880, 902, 1024] {
    tab.resize(width, 900)
    before = tab.bounding_box(board())
    tab.click(card("Fatigue"))
    expect (width, tab.bounding_box(board())) == (width, before)
    tab.press("escape")
    wait(1s)
  }
}
