// Steps that several page tests share.
import json
import test_tabs { BrowserTab, css, open_tab }
import ../rules/diagram { Diagram }

// What to point at.

pub fn board() -> Text { css("#board") }

fn factor_selector(name: Str) -> Text { ".factor[aria-label=\"{name}\"]" }

fn arrow_selector(cause: Str, effect: Str) -> Text {
  ".arrow[aria-label^=\"A rise in {cause} \"][aria-label*=\"s {effect}\"]"
}

// A whole piece takes the focus, and its card or its sign is the place to click.
pub fn factor_piece(name: Str) -> Text { css(factor_selector(name)) }
pub fn card(name: Str) -> Text { css("{factor_selector(name)} rect") }
pub fn handle(name: Str) -> Text { css("{factor_selector(name)} .handle") }
pub fn arrow_piece(cause: Str, effect: Str) -> Text { css(arrow_selector(cause, effect)) }
pub fn sign(cause: Str, effect: Str) -> Text { css("{arrow_selector(cause, effect)} .sign") }

pub fn loop_row(name: Str) -> Text { css(".loop strong", text: name) }
pub fn route_row(line: Str) -> Text { css(".route strong", text: line) }

// Opening and saving.

pub fn open_with(diagram: Diagram) -> BrowserTab {
  tab = open_tab("/")
  store_diagram(tab, diagram)
  tab
}

// The first example, where the goal is Backlog, lower.
pub fn open_with_goal() -> BrowserTab {
  tab = open_tab("/")
  want(tab, "Backlog", "lower")
  tab
}

// The page hears this as another tab's edit.
pub fn store_diagram(tab: BrowserTab, diagram: Diagram) {
  tab.store(:unsent, "diagram", json.encode(diagram))
}

// The browser's copy of the diagram. There's none until the first change.
pub fn saved_json(tab: BrowserTab) -> Text? { tab.stored(:unsent, "diagram") }
pub fn saved_diagram(tab: BrowserTab) -> Diagram { json.decode<Diagram>(saved_json(tab) else "") }

// `item` is in the New menu.
pub fn start_new(tab: BrowserTab, item: Str) {
  tab.click("New")
  tab.click(item)
}

pub fn choose_file(tab: BrowserTab, name: Str, text: Str) {
  tab.add_file(name, "application/json", text.bytes)
  tab.type(css("input[type=file]"), name)
}

pub table Download | item: Str {
  file             | "File to open here later"
  picture          | "Picture (SVG)"
  handout          | "Handout with the loops in words"
}

// Chooses an item in the Save menu, and returns the text of the file that it gives.
pub fn download(tab: BrowserTab, kind: Download) -> Text {
  earlier = tab.downloads().size
  tab.click("Save")
  tab.click(kind.item)
  tab.downloads()[earlier].text()
}

// The pointer and the keys. A place on the board is given in the diagram's own units.

// Presses on the target, and drags it to this place without letting go.
pub fn hold(tab: BrowserTab, target: Str, x: F64, y: F64) {
  tab.hover(target)
  tab.pointer_down()
  tab.point_at(board(), x, y)
}

// A handle only shows once the pointer is on its factor.
pub fn pull_arrow(tab: BrowserTab, from: Str, x: F64, y: F64) {
  tab.hover(card(from))
  hold(tab, handle(from), x, y)
  tab.pointer_up()
}

pub fn double_click_at(tab: BrowserTab, x: F64, y: F64) {
  tab.point_at(board(), x, y)
  tab.double_click(board())
}

pub fn tab_to(tab: BrowserTab, piece: Str, key: Str = "tab") {
  for _ in 0..30 {
    tab.press(key)
    if tab.is_focused(piece) { return }
  }

  panic("Tab never reached the piece")
}

// Presses a key for each letter, wherever the focus is.
pub fn press_letters(tab: BrowserTab, text: Str) {
  for letter in text.chars {
    tab.press(if letter == ' ' { "space" } else { "{letter}" })
  }
}

// The forms.

pub fn add_factor(tab: BrowserTab, name: Str) {
  tab.type("New factor", name)
  tab.press("enter")
}

pub fn add_arrow(tab: BrowserTab, cause: Str, verb: Str, effect: Str) {
  tab.type("Cause", cause)
  tab.type("Direction", verb)
  tab.type("Effect", effect)
  tab.click("Add arrow")
}

pub fn ask_routes(tab: BrowserTab, from: Str, to: Str = "Every other factor") {
  tab.click("Routes")
  tab.type("From", from)
  tab.type("To", to)
}

// `direction` is "higher" or "lower".
pub fn want(tab: BrowserTab, name: Str, direction: Str) {
  tab.click("Plan")
  tab.type("Factor for the goal", name)
  tab.click("Want it {direction}")
}

// `setting` is "Raise", "Lower" or "Hold".
pub fn act(tab: BrowserTab, setting: Str, name: Str) {
  tab.click("Plan")
  tab.type("Factor to move", name)
  tab.click(setting)
}

// What the page shows.

// How many factors and arrows the board has.
pub fn counts(tab: BrowserTab) -> (Int, Int) {
  (tab.count(css(".factor")), tab.count(css(".arrow")))
}

// The factors that the board shows being pushed, such as "Backlog ↑ Focus ↓".
pub fn outcomes(tab: BrowserTab) -> Text {
  tab.texts(css(".factor:has(.outcome) .name, .factor .outcome")).join(" ")
}

pub fn loops_listed(tab: BrowserTab) -> List<Text> { tab.texts(css(".loop strong")) }

// Such as "B1 Catching up R1 Rework".
pub fn loops_tagged(tab: BrowserTab) -> Text {
  tab.texts(css(".loop .tag, .loop strong")).join(" ")
}

// The goal and then the moves, as the Plan tab lists them.
pub fn plan_shown(tab: BrowserTab) -> List<Text> { tab.texts(css(".choice strong")) }

// The verdict, what happens at first and later, and any name for that turn.
pub fn verdict_shown(tab: BrowserTab) -> Text {
  tab.texts(css(".verdict h3, .timing dd, .turn")).join(", ")
}

// The groups in a part of the Plan tab, each as its heading and then what's under it.
pub fn groups_shown(tab: BrowserTab, part: Str) -> Text {
  tab.texts(css("{part} .group > *")).join(", ")
}
