// What the board shows in the Plan tab.
import test_tabs { BrowserTab, css, open_tab }
import ./driver { act, arrow_piece, factor_piece, open_with_goal, outcomes, route_row }

with test_tabs

fn marked(tab: BrowserTab, mark: Str) -> Text {
  tab.texts(css(".factor:has({mark}) .name, .factor {mark}")).join(" ")
}

test "the board marks the goal and the moves, lights the routes, and crosses out arrows" {
  tab = open_with_goal()
  expect marked(tab, ".goal") == "Backlog Goal ↓"
    and tab.count(css(".dim, .arrow.cut, .arrow .band")) == 0
  for (setting, name) in [("Lower", "Overtime"), ("Hold", "Fatigue"), ("Raise", "Hiring")] {
    act(tab, setting, name)
  }

  expect marked(tab, ".origin") == "Overtime ↓ Fatigue = Hiring ↑"
  expect outcomes(tab) == "Backlog ⇅ Work done ⇅ Team size ↑"
  expect tab.texts(css(".factor.dim")) == ["Mistakes", "Focus", "Resignations"]
  expect tab.count(css(".arrow .band")) == 4 and tab.count(css(".arrow.cut:not(.dim) .cross")) == 3
  for (cause, effect) in [("Backlog", "Overtime"), ("Overtime", "Fatigue"), ("Backlog", "Hiring")] {
    expect tab.attribute(arrow_piece(cause, effect), "aria-description")
      == "The plan stops this arrow from counting."
  }

  tab.click(route_row("Overtime → Work done → Backlog"))
  expect outcomes(tab) == "Backlog ↑ Work done ↓"
  tab.click(each("Build", "Loops", "Routes"))
  expect tab.count(css("#board :is(.goal, .origin, .cut, .band, .dim)")) == 0
}

test "with no goal, the board lights the routes to every factor, up to the chosen length" {
  tab = open_tab("/")
  act(tab, "Lower", "Hiring")
  tab.type("Longest route or loop", "3")
  expect outcomes(tab) == "Backlog ↑ Work done ↓ Team size ↓"
}

test "Routes and Plan explain their colors and marks, even while a factor is selected" {
  tab = open_tab("/")
  expect tab.count(css(".marks")) == 0
  colors: List<Text> = ["↑ raised", "↓ lowered", "⇅ both ways"]
  tab.click("Routes")
  tab.press_in(factor_piece("Overtime"), "enter")
  expect tab.texts(css(".marks li")) == ["↑ the rise starts here"] + colors
  tab.click("Plan")
  expect tab.texts(css(".marks li"))
    == ["Goal what we want", "↑ ↓ = raise, lower, hold", "✕ stops counting"] + colors
}

test "a plan with long names fits a phone" {
  tab = open_with_goal()
  tab.resize(360, 740)
  act(tab, "Raise", "Overtime")
  for name in ["Overtime", "Backlog", "Focus"] {
    tab.press_in(factor_piece(name), "enter")
    tab.type("Name", name.pad_end(60, 'W'))
    tab.press("enter")
  }

  tab.type("Longest route or loop", each("2", "8"))
  for part in ["html", ".panel", ".marks", ".topics"] {
    expect not tab.overflows_horizontally(css(part))
  }
}
