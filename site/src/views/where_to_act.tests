import test_tabs { css, open_tab }
import ../rules/helpers { planned, tangle }
import ./driver {
  act, download, groups_shown, open_with, open_with_goal, plan_shown, verdict_shown, want,
}

with test_tabs

test "a goal alone says what to raise and what to lower, and its direction swaps the two" {
  one = "Work done (4 loops), Team size (2 loops), Focus (1 loop), Hiring (1 loop)"
  other = "Backlog (5 loops), Fatigue (3 loops), Mistakes (1 loop), Resignations (1 loop)"
  tab = open_tab("/")
  want(tab, "Overtime", "lower")
  expect groups_shown(tab, ".suggestions") == "Raise, {one}, Lower, {other}"
  expect tab.texts(css(".broken > *")) == ["Broken", "None"]
  tab.click("Want it higher")
  expect groups_shown(tab, ".suggestions") == "Raise, {other}, Lower, {one}"
}

test "suggestions leave out the routes and the loops that the moves have cut" {
  tab = open_with_goal()
  expect tab.texts(css(".advice-both_ways .item")) == ["Overtime (4 loops)"]
  act(tab, "Raise", "Hiring")
  act(tab, "Hold", "Team size")
  expect groups_shown(tab, ".suggestions")
    == "Raise, Work done (2 loops), Focus (1 loop), Lower, Fatigue (2 loops), Mistakes (1 loop), "
      + "Both ways, Overtime (3 loops), No route, Resignations (0 loops)"
  expect tab.count(css(".suggestions button")) == 4
  tab.press_in("Lower Fatigue (2 loops)", "enter")
  expect plan_shown(tab)[1..] == ["Raise Hiring", "Hold Team size", "Lower Fatigue"]
  expect tab.is_focused(css(".verdict")) and verdict_shown(tab) == "Helps, Helps, No route"
}

test "a suggestion that longer routes would make ambiguous has a warning, and can be taken" {
  tab = open_with_goal()
  expect tab.count(css(".alert")) == 0
  tab.type("Longest route or loop", "2")
  expect tab.texts(css(".alert"))
    == ["With longer routes, the suggestion would be ambiguous for Overtime."]

  // That's three from Overtime, two from Fatigue, and one each from Resignations and Hiring.
  expect tab.is_visible("This length leaves out 7 longer routes from these factors.")
  tab.click("Raise Overtime (0 loops)")
  expect verdict_shown(tab) == "Helps, Helps, No route" and tab.count(css(".route")) == 1
  expect tab.is_focused(css(".verdict"))
  handout = download(tab, :handout)
  for text in [
    "This length leaves out 3 longer routes.",
    "With longer routes, this verdict would be ambiguous.",
  ] {
    expect tab.is_visible(text) and handout.contains(text)
  }
}

test "suggestions in a tangle say how far they were searched" {
  tab = open_with(planned(tangle(12), "B>"))
  tab.click("Plan")
  expect tab.has_text(css(".suggestions .alert"), "all the routes of up to 4 arrows")
  expect tab.count(css(".advice-raise button")) == 11
}
