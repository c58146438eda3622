// test/line_order.mjs measures many more lines, in Routes, Plan and the handout too.
import json
import test_tabs { css, open_tab }
import ../rules/diagram { Diagram }
import ./driver { card, download }

test "factors that are renamed in Arabic keep their places in a line, and are saved as typed"
    with test_tabs {
  tab = open_tab("/")
  for (before, after) in [("Fatigue", "إرهاق"), ("Mistakes", "أخطاء")] {
    tab.click(card(before))
    tab.type("Name", after)
    tab.press("enter")
  }

  names = css("#loop-R1 .itinerary bdi")
  expect tab.texts(names) == ["Overtime", "إرهاق", "أخطاء", "Backlog", "Overtime"]
  lefts = tab.bounding_boxes(names).map(box => box.x)
  for at in 1..lefts.size { expect lefts[at - 1] < lefts[at] }
  saved = json.decode<Diagram>(download(tab, :file))
  expect (saved.name_of(3), saved.name_of(4)) == ("إرهاق", "أخطاء")
}
