// What the mark on a factor goes by, in Plan and in Routes.
import test_tabs { BrowserTab, css, open_tab }
import ../rules/arrow { Arrow }
import ../rules/helpers { planned, sketch, tangle }
import ./driver {
  act, arrow_piece, ask_routes, groups_shown, open_with, open_with_goal, outcomes, route_row, want,
}

with test_tabs

fn dimmed(tab: BrowserTab) -> List<Text> { tab.texts(css(".factor.dim")) }

fn open_with_less_fatigue() -> BrowserTab {
  tab = open_tab("/")
  want(tab, "Overtime", "lower")
  act(tab, "Lower", "Fatigue")
  tab
}

const less_fatigue =
  "Overtime ↓ Backlog ↓ Work done ⇅ Mistakes ↓ Focus ↑ Resignations ↓ Team size ⇅"

test "a factor that a plan pulls both ways is marked so, though its routes to the goal agree" {
  tab = open_with_less_fatigue()
  expect tab.texts(css(".verdict h3")) == ["Helps"] and tab.count(css(".route")) == 3
  expect groups_shown(tab, ".side-effects").starts_with("Pulled both ways, Work done, Team size, ")
  expect outcomes(tab) == less_fatigue and dimmed(tab) == ["Hiring"]
}

test "a plan's marks go by the chosen length, and by the arrows that still count" {
  tab = open_with_less_fatigue()
  tab.type("Longest route or loop", "4")
  expect outcomes(tab) == "Overtime ↓ Backlog ↓ Work done ⇅ Mistakes ↓ Focus ↑"
  expect dimmed(tab) == ["Resignations", "Team size", "Hiring"]

  tab.type("Longest route or loop", "8")
  act(tab, "Hold", "Hiring")
  expect outcomes(tab)
    == "Overtime ↓ Backlog ↓ Work done ⇅ Mistakes ↓ Focus ↑ Resignations ↓ Team size ↑"
  expect tab.texts(css(".side-effects .effect-raises .item")) == ["Focus", "Team size"]
}

test "the marks follow one route only while it's open" {
  tab = open_with_less_fatigue()
  route = route_row("Fatigue → Resignations → Team size → Work done → Backlog → Overtime")
  tab.click(route)
  expect outcomes(tab) == "Overtime ↓ Backlog ↓ Work done ↑ Resignations ↓ Team size ↑"
  tab.click(route)
  expect outcomes(tab) == less_fatigue
}

test "a route that goes on through the goal counts toward a mark" {
  tab = open_with_goal()
  act(tab, "Raise", "Overtime")
  expect outcomes(tab)
    == "Backlog ⇅ Work done ⇅ Fatigue ↑ Mistakes ↑ Focus ↓ Resignations ↑ Team size ⇅"
  act(tab, "Hold", "Fatigue")
  expect outcomes(tab) == "Backlog ↓ Work done ↑"
}

test "in Routes, choosing a second factor changes no mark that it leaves on the board" {
  tab = open_tab("/")
  tab.click("Routes")
  tab.type("From", "Overtime")
  marks = "Backlog ⇅ Work done ⇅ Fatigue ↑ Mistakes ↑ Focus ↓ Resignations ↑ Team size ⇅"
  tab.type("To", "Work done")
  expect outcomes(tab) == "{marks} Hiring ⇅" and dimmed(tab) == []
  tab.type("To", "Backlog")
  expect outcomes(tab) == marks and dimmed(tab) == ["Hiring"]
}

test "a route that's within the length counts, though it's too long to go on to the goal" {
  tab = open_with(planned(sketch("B-D A+B B+C C+D D+E E+A"), "E> B+"))
  tab.click("Plan")
  tab.type("Longest route or loop", "2")
  expect outcomes(tab) == "D ⇅ E ↓"
}

test "a route that goes on through the second factor counts toward a mark" {
  tab = open_with(sketch("B-A E-B A+B B+C C+D D+E E+A"))
  tab.click("Routes")
  tab.type("Longest route", "3")
  tab.type("From", "E")
  tab.type("To", "A")
  expect outcomes(tab) == "A ↑ B ⇅"
}

// Each of six factors raises every other, except that F lowers C. There are 65 routes from A to B.
fn open_with_many_routes(topic: Str) -> BrowserTab {
  var diagram = planned(tangle(6), "B> A+")
  diagram.update_arrow(Arrow { from: 5, to: 2, sign: :opposite })
  tab = open_with(diagram)
  ask_routes(tab, "A", to: "B")
  tab.click(topic)
  tab
}

const all_routes = "B ⇅ C ⇅ D ⇅ E ⇅ F ↑"

test "the marks don't go on following a route whose row has left the list" {
  topic = each("Routes", "Plan")
  tab = open_with_many_routes(topic)
  tab.click("Show more (35 left)")
  tab.click(route_row("A → C → D → E → F → B"))
  expect outcomes(tab) == "B ↑ C ↑ D ↑ E ↑ F ↑"

  tab.click("Loops")
  tab.click(topic)
  expect tab.count(css(".route.open")) == 0 and tab.count(css(".route")) == 30
  expect outcomes(tab) == all_routes
}

type ListChange = leave_tab | shorten | lengthen | restore_arrow

test "however the list changes, the marks follow one route just while its sentences show" {
  set_time_limit(5m)
  topic = each("Routes", "Plan")
  tab = open_with_many_routes(topic)
  tab.press_in(arrow_piece("A", "C"), "enter")
  tab.press("delete")
  if each(false, true) { tab.click("Show more (19 left)") }
  tab.click(css(".route:last-child strong"))
  expect tab.count(css(".sentence")) > 0

  slider = css(".length input")
  changes = [each(ListChange.all), each(ListChange.all)]
  for change in changes {
    match change {
      :leave_tab => for name in ["Loops", topic] { tab.click(name) }
      :shorten => tab.type(slider, "4")
      :lengthen => tab.type(slider, "5")
      :restore_arrow => if not tab.is_disabled("Undo") { tab.click("Undo") }
    }

    told = tab.texts(css(".story .symbol"))
    if told.is_empty() {
      expect outcomes(tab) == all_routes
    } else {
      expect tab.texts(css(".outcome")).sorted() == told.sorted()
    }
  }
}
