// Nothing on the board may hide what someone has to read. Chromium does the measuring.
import test_tabs { BoundingBox, BrowserTab, css, open_tab }
import ../examples
import ./driver { loop_row, open_with }

with test_tabs

fn boxes(tab: BrowserTab, selector: Str) -> List<BoundingBox> {
  if tab.count(css(selector)) == 0 { [] } else { tab.bounding_boxes(css(selector)) }
}

fn touches(a: BoundingBox, b: BoundingBox) -> Bool {
  a.x <= b.x + b.width and b.x <= a.x + a.width and a.y <= b.y + b.height and b.y <= a.y + a.height
}

fn is_inside(a: BoundingBox, b: BoundingBox) -> Bool {
  b.x <= a.x and a.x + a.width <= b.x + b.width and b.y <= a.y and a.y + a.height <= b.y + b.height
}

// The lines of loops' names that a card, a sign, a marker or the board's edge cuts.
fn cut_lines(tab: BrowserTab) -> List<Text> {
  board = tab.bounding_box(css("#board"))
  (lines, others) = (tab.texts(css(".nickname")), boxes(tab, ".factor rect, .sign, .marker path"))
  var cut = List<Text>()
  for at, line in boxes(tab, ".nickname") {
    if not is_inside(line, board) or others.any(other => touches(line, other)) {
      cut.push(lines[at])
    }
  }

  cut
}

fn caption(tab: BrowserTab, tag: Str) -> Text {
  tab.texts(css(".marker[aria-label=\"Loop {tag}\"] .nickname")).join(" ")
}

fn saved(tab: BrowserTab, choice: Str) -> Text {
  tab.click("Save")
  tab.click(choice)
  tab.downloads().last()?.text() else panic("nothing was downloaded")
}

test "a long loop name is cut by nothing on the board, and is whole in the list and the handout" {
  name = "Hiring our way out of the backlog, which takes half a year"
  (width, height) = each((1366, 768), (390, 800))
  tab = open_tab("/")
  tab.resize(width, height)
  expect ["B1", "R1", "B2", "R2", "R3"].map(tag => caption(tab, tag))
    == ["Catching up", "Rework", "More hands", "Burnout", "Exodus"]
  tab.click(loop_row("More hands"))
  tab.type("Loop name", name)
  tab.press("enter")
  expect cut_lines(tab) == [] and caption(tab, "B2").starts_with("Hiring our way")
  expect tab.is_visible(loop_row(name))
  expect saved(tab, "Handout with the loops in words").contains("<h3>B2 {name}</h3>")
}
