// Steps that several page tests share.
import json
import test_tabs { BrowserTab, css, open_tab }
import ../rules/diagram { Diagram }

pub fn open_with(diagram: Diagram) -> BrowserTab {
  tab = open_tab("/")
  tab.store(:unsent, "diagram", json.encode(diagram))
  tab
}

pub fn choose_file(tab: BrowserTab, name: Str, text: Str) {
  tab.add_file(name, "application/json", text.bytes)
  tab.type(css("input[type=file]"), name)
}

pub fn loop_row(name: Str) -> Text { css(".loop strong", text: name) }

// The factors that the board shows being pushed, such as "Backlog ↑ Focus ↓".
pub fn outcomes(tab: BrowserTab) -> Text {
  tab.texts(css(".factor:has(.outcome) .name, .factor .outcome")).join(" ")
}

pub fn add_factor(tab: BrowserTab, name: Str) {
  tab.type("New factor", name)
  tab.press("enter")
}

pub fn add_arrow(tab: BrowserTab, cause: Str, verb: Str, effect: Str) {
  tab.type("Cause", cause)
  tab.type("Direction", verb)
  tab.type("Effect", effect)
  tab.click("Add arrow")
}

pub fn card(name: Str) -> Text { css(".factor[aria-label=\"{name}\"] rect") }

// The sign on the arrow between two factors.
pub fn sign(cause: Str, effect: Str) -> Text {
  css(".arrow[aria-label^=\"A rise in {cause} \"][aria-label*=\"s {effect}\"] .sign")
}

pub fn factor_piece(name: Str) -> Text { css(".factor[aria-label=\"{name}\"]") }

pub fn arrow_piece(cause: Str, effect: Str) -> Text {
  css(".arrow[aria-label^=\"A rise in {cause} \"][aria-label*=\"s {effect}\"]")
}

pub fn tab_to(tab: BrowserTab, piece: Str, key: Str = "tab") {
  for _ in 0..30 {
    tab.press(key)
    if tab.is_focused(piece) { return }
  }

  panic("Tab never reached the piece")
}

// `direction` is "higher" or "lower".
pub fn want(tab: BrowserTab, name: Str, direction: Str) {
  tab.click("Plan")
  tab.type("Factor for the goal", name)
  tab.click("Want it {direction}")
}

// `setting` is "Raise", "Lower" or "Hold".
pub fn act(tab: BrowserTab, setting: Str, name: Str) {
  tab.click("Plan")
  tab.type("Factor to move", name)
  tab.click(setting)
}

// The goal and then the moves, as the Plan tab lists them.
pub fn plan_shown(tab: BrowserTab) -> List<Text> { tab.texts(css(".choice strong")) }

// The verdict, what happens at first and later, and any name for that turn.
pub fn verdict_shown(tab: BrowserTab) -> Text {
  tab.texts(css(".verdict h3, .timing dd, .turn")).join(", ")
}

// The groups in a part of the Plan tab, each as its heading and then what's under it.
pub fn groups_shown(tab: BrowserTab, part: Str) -> Text {
  tab.texts(css("{part} .group > *")).join(", ")
}

// The first example, where the goal is Backlog, lower.
pub fn open_with_goal() -> BrowserTab {
  tab = open_tab("/")
  want(tab, "Backlog", "lower")
  tab
}

// Presses a key for each letter, wherever the focus is.
pub fn press_letters(tab: BrowserTab, text: Str) {
  for letter in text.chars {
    tab.press(if letter == ' ' { "space" } else { "{letter}" })
  }
}

// How many factors and arrows the board has.
pub fn counts(tab: BrowserTab) -> (Int, Int) {
  (tab.count(css(".factor")), tab.count(css(".arrow")))
}

pub fn loops_listed(tab: BrowserTab) -> List<Text> { tab.texts(css(".loop strong")) }

pub fn saved_diagram(tab: BrowserTab) -> Diagram {
  json.decode<Diagram>(tab.stored(:unsent, "diagram") else "")
}
