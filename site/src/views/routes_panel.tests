import test_tabs { BrowserTab, css, open_tab }
import ../rules/arrow { Arrow }
import ../rules/helpers { sketch, tangle }
import ./driver { ask_routes, open_with, outcomes, route_row, verdict_shown }

with test_tabs

test "one factor shows where its change pulls both ways" {
  tab = open_tab("/")
  ask_routes(tab, "Hiring")

  // More hands clear the backlog, which lowers overtime and all that follows from it.
  expect tab.texts(css(".group > *")).join(", ")
    == "Raised, Work done, Focus, Team size, Lowered, Overtime, Backlog, Fatigue, Mistakes, Resignations"
  ask_routes(tab, "Overtime")
  expect tab.texts(css(".effect-ambiguous > *"))
    == ["Pulled both ways", "Backlog", "Work done", "Team size", "Hiring"]
  expect outcomes(tab)
    == "Backlog ⇅ Work done ⇅ Fatigue ↑ Mistakes ↑ Focus ↓ Resignations ↑ Team size ⇅ Hiring ⇅"
  tab.click("Routes to Focus")
  expect tab.texts(css(".verdict > *"))
    == ["Lowers", "A rise in Overtime lowers Focus, along the one route found."]
}

test "routes that disagree are called ambiguous, and each can be read out" {
  tab = open_tab("/")
  ask_routes(tab, "Overtime", to: "Backlog")
  expect tab.texts(css(".verdict h3")) == ["Ambiguous"]
  expect tab.has_text(
    css(".verdict"),
    "raises Backlog along 3 routes, and lowers it along 1 route.",
  )
  expect tab.texts(css(".route strong, .route .facts")) == [
    "Overtime → Work done → Backlog",
    "Lowers · 2 arrows",
    "Overtime → Fatigue → Mistakes → Backlog",
    "Raises · 3 arrows · 1 delay",
    "Overtime → Fatigue → Focus → Work done → Backlog",
    "Raises · 4 arrows · 1 delay",
    "Overtime → Fatigue → Resignations → Team size → Work done → Backlog",
    "Raises · 5 arrows · 2 delays",
  ]
  expect tab.texts(css(".route .symbol")) == ["↓", "↑", "↑", "↑"]
  expect tab.attribute(css(".arrow:has(.tone-both)"), "aria-label")
    == "A rise in Work done lowers Backlog."
  tab.click(route_row("Overtime → Work done → Backlog"))
  expect tab.texts(css(".sentence"))
    == ["A rise in Overtime raises Work done.", "A rise in Work done lowers Backlog."]
  expect outcomes(tab) == "Backlog ↓ Work done ↑"
  tab.click(css(".route.open strong"))
  expect tab.count(css(".sentence")) == 0
}

test "a length that hides a disagreement comes with a warning" {
  tab = open_tab("/")
  ask_routes(tab, "Overtime", to: "Backlog")
  expect tab.count(css(".alert")) == 0
  tab.type("Longest route", "2")
  expect tab.texts(css(".verdict h3")) == ["Lowers"]
  expect tab.texts(css(".alert")) == ["With longer routes, this effect would be ambiguous."]
  expect tab.is_visible("This length leaves out 3 longer routes.")
  tab.type("To", "Hiring")
  expect tab.is_visible("No route was found from Overtime to Hiring.")
}

test "the overview warns of each disagreement that the length hides" {
  tab = open_tab("/")
  ask_routes(tab, "Overtime")
  expect tab.count(css(".alert")) == 0
  tab.type("Longest route", "2")
  expect tab.texts(css(".effect-lowers button")) == ["Backlog", "Focus"]
  expect tab.texts(css(".alert")) == [
    "With longer routes, the effect would be ambiguous for Backlog, Work done, Team size, Hiring.",
  ]
}

test "the same factor twice has no verdict" {
  tab = open_tab("/")
  ask_routes(tab, "Focus", to: "Focus")
  expect tab.count(css(".verdict")) == 0 and tab.has_text(css(".empty"), "is a loop")
}

test "a tangle says how far its routes were searched" {
  tab = open_with(tangle(12))
  ask_routes(tab, "A", to: "B")
  expect tab.has_text(css(".alert"), "all the routes of up to 4 arrows")

  // That's 1 + 10 + 10 × 9 + 10 × 9 × 8.
  expect tab.is_visible("A rise in A raises B, and all 821 routes found agree.")

  tab.type("Longest route", "4")
  for to in ["B", "Every other factor"] {
    tab.type("To", to)
    expect tab.is_visible("There may be longer routes. This diagram is too tangled to count them.")
  }
}

test "a factor beyond where the search stopped isn't passed off as out of reach" {
  // The shortest route from A to P is A, L, M, N, O, P, and the search stops after four arrows.
  var diagram = tangle(12)
  for name in ["M", "N", "O", "P"] {
    id = diagram.add_factor(name, diagram.factors.size * 200, 0)
    diagram.add_arrow(Arrow { from: id - 1, to: id, sign: :same })
  }

  tab = open_with(diagram)
  tab.type("Longest loop", "2")
  ask_routes(tab, "A", to: "P")
  expect tab.is_visible("No route was found from A to P.")
  expect tab.is_visible("There may be longer routes. This diagram is too tangled to count them.")
}

test "the chosen length limits the overview and the board alike" {
  tab = open_tab("/")
  ask_routes(tab, "Hiring")
  tab.type("Longest route", "3")
  expect tab.texts(css(".group > *"))
    .join(", ")
    .starts_with("Raised, Work done, Team size, Lowered, Backlog, No route found")
  expect outcomes(tab) == "Backlog ↓ Work done ↑ Team size ↑"
  expect tab.is_visible("This length leaves out 5 longer routes.")
}

test "the verdict for two factors says what happens at first and later" {
  tab = open_tab("/")
  ask_routes(tab, "Overtime", to: "Backlog")
  expect verdict_shown(tab) == "Ambiguous, Lowers, Raises"
  tab.type("To", "Fatigue")
  expect verdict_shown(tab) == "Raises, No route, Raises"
}

test "a timing line gets its own warning, even under a verdict that's already ambiguous" {
  tab = open_with(sketch("A+D A+B~ B-D A+C C+E~ E+D"))
  ask_routes(tab, "A", to: "D")
  tab.type("Longest route", "2")
  expect verdict_shown(tab) == "Ambiguous, Raises, Lowers"
  expect tab.texts(css(".alert")) == ["With longer routes, it would be ambiguous later."]
}
