import test_tabs { BrowserTab, css, open_tab }
import ./driver {
  act, add_factor, choose_file, download, factor_piece, plan_shown, saved_json, start_new, want,
}

with test_tabs

fn delete(tab: BrowserTab, name: Str) {
  tab.press_in(factor_piece(name), "enter")
  tab.click("Delete factor")
}

test "a goal and moves are set, replaced and removed, and each change is one Undo" {
  tab = open_tab("/")
  act(tab, "Raise", "Overtime")
  expect tab.is_visible("A move sets its factor, so arrows into that factor stop counting.")
  act(tab, "Hold", "Fatigue")
  want(tab, "Focus", "higher")
  want(tab, "Backlog", "lower")
  for _ in 0..2 { act(tab, "Lower", "Overtime") }
  tab.click("Remove the move on Fatigue")
  expect tab.is_focused("Factor to move")
  tab.click("Remove the goal")
  expect tab.is_focused("Factor for the goal")
  for shown in [
    "Lower Overtime",
    "We want Backlog lower, Lower Overtime",
    "We want Backlog lower, Lower Overtime, Hold Fatigue",
    "We want Backlog lower, Raise Overtime, Hold Fatigue",
    "We want Focus higher, Raise Overtime, Hold Fatigue",
    "Raise Overtime, Hold Fatigue",
    "Raise Overtime",
  ] {
    expect plan_shown(tab).join(", ") == shown
    tab.click("Undo")
  }

  expect plan_shown(tab) == [] and tab.is_disabled("Undo")
}

test "the goal can't have a move, and the page says why until something changes" {
  tab = open_tab("/")
  want(tab, "Backlog", "lower")
  act(tab, "Raise", "Hiring")
  kept = saved_json(tab)
  act(tab, "Hold", "Backlog")
  want(tab, "Hiring", "higher")
  expect tab.texts(css(".part .danger")) == [
    "A factor with a move can't be the goal. Remove its move first.",
    "The goal can't have a move. Choose another factor, or remove the goal first.",
  ]
  expect saved_json(tab) == kept
  tab.type("Factor to move", "Focus")
  expect tab.count(css(".part .danger")) == 1
  tab.click("Undo")
  expect plan_shown(tab) == ["We want Backlog lower"] and tab.count(css(".part .danger")) == 0
}

test "a plan outlasts a reload, and a deleted factor takes its move or the goal with it" {
  tab = open_tab("/")
  want(tab, "Backlog", "lower")
  act(tab, "Raise", "Hiring")
  tab.reload()
  tab.click("Plan")
  expect plan_shown(tab) == ["We want Backlog lower", "Raise Hiring"]
  delete(tab, "Hiring")
  tab.click("Build")
  add_factor(tab, "Temps")
  tab.click("Plan")
  expect plan_shown(tab) == ["We want Backlog lower"]
  for _ in 0..2 { tab.click("Undo") }
  expect plan_shown(tab) == ["We want Backlog lower", "Raise Hiring"]
  delete(tab, "Backlog")
  expect plan_shown(tab) == ["Raise Hiring"]
}

fn open_in_new_browser(file: Str, browser: Str) -> BrowserTab {
  tab = open_tab("/", browser: browser)
  choose_file(tab, "ours.json", file)
  tab.click("Plan")
  tab
}

test "a file carries its plan, less any move on a factor that was taken out by hand" {
  tab = open_tab("/")
  want(tab, "Backlog", "lower")
  for (setting, name) in [("Raise", "Overtime"), ("Hold", "Fatigue"), ("Raise", "Hiring")] {
    act(tab, setting, name)
  }

  whole = plan_shown(tab)
  var file = download(tab, :file)
  start_new(tab, "Blank diagram")
  for choice in ["Replace", "Plan"] { tab.click(choice) }
  expect plan_shown(tab) == [] and whole.size == 4
  expect plan_shown(open_in_new_browser(file, "second")) == whole
  for part in [
    `,{"id":8,"name":"Hiring","x":70,"y":510}`,
    `,{"from":1,"to":8,"sign":"same","is_delayed":false}`,
    `,{"from":8,"to":7,"sign":"same","is_delayed":true}`,
  ] {
    file = file.replace(part, "")
  }

  expect plan_shown(open_in_new_browser(file, "third")) == whole[..3]
}

const first_release_file: Str = embed "../rules/diagram/first_release.json"

test "a file from before there were plans opens with none, in place of this diagram's" {
  tab = open_tab("/")
  want(tab, "Backlog", "lower")
  tab.click("Open")
  choose_file(tab, "old.json", first_release_file)
  for choice in ["Replace", "Plan"] { tab.click(choice) }
  expect tab.value("Title") == "Ours" and plan_shown(tab) == []
}

test "two tabs build one plan" {
  (one, other) = (open_tab("/"), open_tab("/"))
  want(one, "Backlog", "lower")
  act(other, "Raise", "Hiring")
  act(one, "Hold", "Focus")
  expect plan_shown(other) == ["We want Backlog lower", "Raise Hiring", "Hold Focus"]
}
