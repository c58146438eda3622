// Steps that several page tests share.
import json
import test_tabs { BrowserTab, css, open_tab }
import ../rules/diagram { Diagram }

pub fn open_with(diagram: Diagram) -> BrowserTab {
  tab = open_tab("/")
  tab.store(:unsent, "diagram", json.encode(diagram))
  tab
}

pub fn loop_row(name: Str) -> Text { css(".loop strong", text: name) }

// The factors that the board shows being pushed, such as "Backlog ↑ Focus ↓".
pub fn outcomes(tab: BrowserTab) -> Text {
  tab.texts(css(".factor:has(.outcome) .name, .factor .outcome")).join(" ")
}

pub fn add_factor(tab: BrowserTab, name: Str) {
  tab.type("New factor", name)
  tab.press("enter")
}

pub fn add_arrow(tab: BrowserTab, cause: Str, verb: Str, effect: Str) {
  tab.type("Cause", cause)
  tab.type("Direction", verb)
  tab.type("Effect", effect)
  tab.click("Add arrow")
}

pub fn card(name: Str) -> Text { css(".factor[aria-label=\"{name}\"] rect") }

// The sign on the arrow between two factors.
pub fn sign(cause: Str, effect: Str) -> Text {
  css(".arrow[aria-label^=\"A rise in {cause} \"][aria-label*=\"s {effect}\"] .sign")
}

pub fn factor_piece(name: Str) -> Text { css(".factor[aria-label=\"{name}\"]") }

pub fn arrow_piece(cause: Str, effect: Str) -> Text {
  css(".arrow[aria-label^=\"A rise in {cause} \"][aria-label*=\"s {effect}\"]")
}
