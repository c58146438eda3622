// Steps that several page tests share.
import json
import test_tabs { BrowserTab, open_tab }
import ../rules/diagram { Diagram }

pub fn open_with(diagram: Diagram) -> BrowserTab {
  tab = open_tab("/")
  tab.store(:unsent, "diagram", json.encode(diagram))
  tab
}
