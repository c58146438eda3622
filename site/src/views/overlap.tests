// Nothing on the board may hide what someone has to read. Chromium does the measuring.
import json
import random
import test_tabs { BoundingBox, BrowserTab, css, open_blank_tab, open_tab }
import ../drawing/geometry { Point }
import ../rules/arrow { Arrow, Bend, tails }
import ../rules/diagram { Diagram }
import ../rules/helpers { crossing }
import ../rules/loops { find_loops }
import ../rules/plan { Goal }
import ./driver {
  board, download, factor_piece, loop_row, open_with, open_with_goal, sign, store_diagram,
}

with test_tabs

fn boxes(tab: BrowserTab, selector: Str) -> List<BoundingBox> {
  if tab.count(css(selector)) == 0 { [] } else { tab.bounding_boxes(css(selector)) }
}

fn touches(a: BoundingBox, b: BoundingBox) -> Bool {
  a.x <= b.x + b.width and b.x <= a.x + a.width and a.y <= b.y + b.height and b.y <= a.y + a.height
}

fn is_inside(a: BoundingBox, b: BoundingBox) -> Bool {
  b.x <= a.x and a.x + a.width <= b.x + b.width and b.y <= a.y and a.y + a.height <= b.y + b.height
}

// The lines of loops' names that a card, a sign, a marker or the board's edge cuts.
fn cut_lines(tab: BrowserTab) -> List<Text> {
  edges = tab.bounding_box(board())
  (lines, others) = (tab.texts(css(".nickname")), boxes(tab, ".factor rect, .sign, .marker path"))
  var cut = List<Text>()
  for at, line in boxes(tab, ".nickname") {
    if not is_inside(line, edges) or others.any(other => touches(line, other)) {
      cut.push(lines[at])
    }
  }

  cut
}

fn caption(tab: BrowserTab, tag: Str) -> Text {
  tab.texts(css(".marker[aria-label=\"Loop {tag}\"] .nickname")).join(" ")
}

test "a long loop name is cut by nothing on the board, and is whole in the list and the handout" {
  name = "Hiring our way out of the backlog, which takes half a year"
  (width, height) = each((1366, 768), (390, 800))
  tab = open_tab("/")
  tab.resize(width, height)
  expect ["B1", "R1", "B2", "R2", "R3"].map(tag => caption(tab, tag))
    == ["Catching up", "Rework", "More hands", "Burnout", "Exodus"]
  tab.click(loop_row("More hands"))
  tab.type("Loop name", name)
  tab.press("enter")
  expect cut_lines(tab) == [] and caption(tab, "B2").starts_with("Hiring our way")
  expect tab.is_visible(loop_row(name))
  expect download(tab, :handout).contains("<h3>B2 {name}</h3>")
}

// Wide and narrow letters, long words, and scripts that are drawn in other fonts.
const awkward_names: List<Text> = [
  "Rework",
  "We hire more support staff whenever the queue gets too long",
  "W".repeat(60),
  "mm @ WW %% ".repeat(5),
  "fit trifl ".repeat(6),
  "r".repeat(60),
  "abandoned hope 0123456789 +=+ OQDG ".repeat(2),
  "«Qualité» — coût → délai … ".repeat(2),
  "Жжёшь шины ЩЮЖ и мышцы ".repeat(2),
  "حلقة الإرهاق والعمل الإضافي ".repeat(2),
  "残業が増えると疲労がたまる".repeat(4),
  "🔥👩‍🔬⚡".repeat(10),
]

// Seven factors in random places, with random arrows, and a name for each loop.
fn scattered(seed: Int) -> Diagram {
  var rng = random.new(seed), diagram = Diagram()
  for id in 0..7 {
    _ = diagram.add_factor("Factor {id}", rng.below(1000), rng.below(800))
  }

  for at in 0..12 {
    (from, to) = if at < 7 { (at, (at + 1) % 7) } else { (rng.below(7), rng.below(7)) }
    diagram.add_arrow(Arrow { from, to, sign: :same }) catch _ { continue }
  }

  for path in find_loops(diagram).paths {
    diagram.name_loop(tails(path), awkward_names[rng.below(awkward_names.size)])
  }

  diagram
}

fn lines_in_picture(picture: Str) -> List<Text> {
  picture.split_text("font-style='italic'>").list()[1..].map(rest => Text(rest.cut('<').0))
}

test "wherever a loop is and whatever it's called, nothing cuts its name, here or in the picture" {
  set_time_limit(10m)
  (width, height) = each((1366, 768), (390, 800))
  tab = open_tab("/")
  tab.resize(width, height)

  // Chromium drops a tab's downloads after ten in quick succession.
  first = each(0, 10, 20)
  var shown = 0
  for seed in first..first + 10 {
    store_diagram(tab, scattered(seed))
    expect cut_lines(tab) == []
    expect lines_in_picture(download(tab, :picture)) == tab.texts(css(".nickname"))
    shown += tab.count(css(".marker:has(.nickname)"))
  }

  // A board that hid every name would pass the rest.
  expect shown >= 20
}

fn numbers_in(text: Str) -> List<F64> { text.words().list().filter_map(word => word.to_float()) }

test "where two arrows cross, each sign shows whole on its own arrow, here and in the picture" {
  tab = open_with(crossing(400, 400))
  expect not touches(tab.bounding_box(sign("A", "D")), tab.bounding_box(sign("B", "C")))
  [minus, plus] = [sign("A", "D"), sign("B", "C")].map(target => {
    numbers_in(
      (tab.attribute(target, "transform") else "").replace("translate(", "").replace(")", "")
    )
  }) else panic("there are two signs")

  // One arrow is the line x = y, and the other is x + y = 400.
  expect minus[0].is_near(minus[1], 0.2) and (minus[0] + minus[1] - 400.0).abs() > 30.0
  expect (plus[0] + plus[1]).is_near(400.0, 0.2) and (plus[0] - plus[1]).abs() > 30.0
  circles = download(tab, :picture).split_text("<circle ").list()[1..]
  for at, place in [minus, plus] {
    drawn = numbers_in(circles[at].replace("\"", " "))
    expect drawn[0].is_near(place[0], 0.1) and drawn[1].is_near(place[1], 0.1)
  }
}

// How many cards, signs and loops' names are under a zoom button.
fn count_covered(tab: BrowserTab) -> Int {
  buttons = ["Zoom in", "Zoom out", "Show all"].map(label => tab.bounding_box(label))
  boxes(tab, ".factor rect, .sign, .nickname").count(box => buttons.any(it => touches(it, box)))
}

test "on a phone, the zoom buttons cover none of the first example" {
  tab = open_tab("/")
  tab.resize(390, 800)
  expect count_covered(tab) == 0
}

// Whichever way a diagram fills the board, one of these cards is as near a corner as any can be.
fn cornered(width: Int, height: Int) -> Diagram {
  var diagram = Diagram()
  for x in [0, width] {
    for y in [0, height] { _ = diagram.add_factor("{x}, {y}", x, y) }
  }

  diagram
}

test "the zoom buttons are on the board and cover nothing, whatever its shape or the diagram's" {
  set_time_limit(10m)
  tab = open_blank_tab()
  if each(false, true) { tab.add_touch_screen() }
  tab.visit("/")
  for (width, height) in [(390, 800), (360, 640), (844, 390), (744, 1133), (1366, 768)] {
    tab.resize(width, height)
    edges = tab.bounding_box(css(".board"))
    expect boxes(tab, ".board button").all(button => is_inside(button, edges))
    for across in [600, 1000, 1400, 2000, 4000] {
      store_diagram(tab, cornered(across, 1000))
      expect count_covered(tab) == 0
    }
  }
}

// The tab is 62 wide in the board's units, whatever the zoom. A line's box has room for accents, so
// the gap above most letters is wider than this one.
fn expect_clear_goal_tab(tab: BrowserTab) {
  (goal, card) =
    (tab.bounding_box(css(".goal path")), tab.bounding_box(css(".factor:has(.goal) rect")))
  for line in boxes(tab, ".factor:has(.goal) .name") {
    expect line.y - (goal.y + goal.height) >= 3.0 * goal.width / 62.0 and is_inside(line, card)
  }

  expect boxes(tab, ".arrow .head").count(head => touches(head, goal)) == 0
}

test "the Goal tab leaves a gap above its factor's name, and hides no arrow's head" {
  tab = open_with_goal()
  tab.resize(1366, 768)
  expect_clear_goal_tab(tab)
  tab.press_in(factor_piece("Backlog"), "enter")
  tab.type("Name", "Backlog of urgent customer work")
  tab.press("enter")
  expect tab.count(css(".factor:has(.goal) .name")) > 1
  expect_clear_goal_tab(tab)
}

// The JSON of a goal with 24 arrows into it, from all the way round. Its name can be longer than
// one that's typed.
fn surrounded(name: Text, bend: Bend) -> Text {
  var diagram = Diagram()
  goal = diagram.add_factor("Middle", 0, 0)
  for at in 0..24 {
    angle = (15.0 * F64(at)).to_radians()
    (x, y) = Point(angle.cos(), angle.sin()).times(400.0).coordinates()
    diagram.add_arrow(Arrow { from: diagram.add_factor("{at}", x, y), to: goal, sign: :same, bend })
  }

  diagram.set_goal(Goal { factor: goal, direction: :up })
  json.encode(diagram).replace("\"Middle\"", json.encode(name))
}

test "whatever the goal is called, and wherever its arrows come from, its tab covers neither" {
  set_time_limit(10m)
  tab = open_tab("/")
  tab.resize(1366, 768)
  tab.click("Plan")
  bend = each(0, 13, -100)
  for name in ["I", "ÉÅ gjpqy"] + awkward_names {
    tab.store(:unsent, "diagram", surrounded(name, bend))
    expect_clear_goal_tab(tab)
  }
}
