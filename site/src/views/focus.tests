// Which piece of the board the keys act on.
import random
import test_tabs { BrowserTab, css, open_tab, wait }
import ../rules/arrow { Arrow }
import ../rules/diagram { Diagram }
import ../rules/helpers { sketch }
import ./driver {
  arrow_piece, board, card, counts, factor_piece, handle, loops_listed, open_with, saved_diagram,
  sign, tab_to,
}

with test_tabs

test "Delete takes the factor that was tabbed to, and not the one that's selected" {
  tab = open_tab("/")
  tab.click(card("Fatigue"))
  tab_to(tab, factor_piece("Hiring"))
  tab.press("delete")
  expect tab.count(card("Hiring")) == 0 and tab.count(card("Fatigue")) == 1
  expect counts(tab) == (8, 11)
  expect loops_listed(tab) == ["Catching up", "Rework", "Burnout", "Exodus"]

  // A key that's held a moment too long mustn't go on to the selected factor.
  tab.press("delete")
  expect counts(tab) == (8, 11)
  tab.click("Undo")
  expect tab.count(css(".loop")) == 5 and tab.is_disabled("Undo")
}

test "Delete takes just the arrow that was tabbed to" {
  tab = open_tab("/")
  tab.click(card("Fatigue"))
  tab_to(tab, arrow_piece("Work done", "Backlog"), "shift+tab")
  tab.press("delete")
  expect counts(tab) == (9, 12)
  expect loops_listed(tab) == ["Rework"]
}

test "a piece that's only focused has a frame, and isn't drawn as selected" {
  tab = open_tab("/")
  tab.click(card("Fatigue"))
  expect tab.count(css(".focus-frame")) == 0
  tab_to(tab, factor_piece("Hiring"))
  expect tab.texts(css(".selected")) == ["Fatigue"]
  expect tab.texts(css("[role=button]:has(.focus-frame)")) == ["Hiring"]
  tab_to(tab, arrow_piece("Work done", "Backlog"), "shift+tab")
  expect tab.texts(css(".selected")) == ["Fatigue"]
  expect tab.name_of(css("[role=button]:has(.focus-frame)"))
    == "A rise in Work done lowers Backlog."
}

test "tabbing changes neither the diagram nor the factors that are chosen in Routes" {
  tab = open_tab("/")
  for target in ["Routes", card("Overtime"), card("Fatigue")] { tab.click(target) }
  tab_to(tab, "Name")
  expect tab.is_visible("A rise in Overtime raises Fatigue, along the one route found.")
  expect tab.value("Name") == "Fatigue" and tab.is_disabled("Undo")
}

// No arrow touches D or E.
type Thing = a_to_b | b_to_c | d | e

fn Thing.piece(self) -> Text {
  match self {
    :a_to_b => arrow_piece("A", "B")
    :b_to_c => arrow_piece("B", "C")
    :d => factor_piece("D")
    :e => factor_piece("E")
  }
}

fn Thing.grip(self) -> Text {
  match self {
    :a_to_b => sign("A", "B")
    :b_to_c => sign("B", "C")
    :d => card("D")
    :e => card("E")
  }
}

// What a key should make of the diagram, if it acts on this.
fn Thing.after(self, key: Str, take diagram: Diagram) -> Diagram {
  if self is :d | :e {
    held = diagram.factors[if self == :d { 3 } else { 4 }]
    match key {
      "delete" | "backspace" => diagram.remove_factor(held.id)
      "up" => diagram.move_factor(held.id, held.x, held.y - 20)
      else => {}
    }
  } else {
    held = diagram.arrows[if self == :a_to_b { 0 } else { 1 }]
    match key {
      "delete" | "backspace" => diagram.remove_arrow(held.from, held.to)
      "up" => diagram.update_arrow(Arrow { ..held, bend: 16 })
      else => diagram.update_arrow(Arrow { ..held, bend: none })
    }
  }

  diagram
}

type Move = click | tab_to | enter | drag | right_click | pull_arrow | leave | escape | read_help

// What the person has done so far. `meant` is what they'd expect a key to act on.
data Person { selected: Thing? = none, meant: Thing? = none, is_on_it: Bool = false }

fn Person.make(edit self, tab: BrowserTab, move: Move, thing: Thing) {
  match move {
    :click => {
      tab.click(thing.grip())
      self = Person { selected: thing, meant: thing }
    }
    :tab_to | :enter => {
      tab.focus("Zoom in")
      tab_to(tab, thing.piece(), "shift+tab")
      if move == :enter { tab.press("enter") }
      self = Person {
        selected: if move == :enter { thing } else { @selected },
        meant: thing,
        is_on_it: true,
      }
    }
    :drag => {
      tab.drag(thing.grip(), card("C"))
      tab.press("ctrl+z")
      @look_away()
    }
    :right_click => {
      tab.focus("Zoom in")
      tab.right_click(thing.grip())
      @look_away()
    }
    :pull_arrow => {
      tab.hover(card("A"))
      tab.drag(handle("A"), card("B"))
      self = Person { selected: :a_to_b, meant: :a_to_b }
    }
    :leave => {
      tab.focus("Save")
      tab.focus(board())
      @look_away()
    }
    :escape => {
      tab.press("escape")
      @selected = none
      if not @is_on_it { @meant = none }
    }
    :read_help => for key in ["?", "escape"] { tab.press(key) }
  }
}

// With the focus elsewhere, only a selection still shows what a key would act on.
fn Person.look_away(edit self) {
  self = Person { selected: @selected, meant: if @meant == @selected { @meant } else { none } }
}

test "whatever came before, a key acts on just the piece that was last tabbed to or selected" {
  set_time_limit(10m)
  var rng = random.new(each(0..4)), person = Person {}, diagram = sketch("A+B B+C")
  for link in copy diagram.arrows { diagram.update_arrow(Arrow { ..link, bend: 10 }) }
  tab = open_with(diagram)
  tab.click(board())
  for _ in 0..40 {
    person.make(tab, Move.all[rng.below(Move.all.size)], Thing.all[rng.below(Thing.all.size)])
    wait(10s)  // This lets a toast go, and keeps two clicks from being a double one.
    key = ["delete", "backspace", "b", "b", "up", "up", "up", "up"][rng.below(8)]
    tab.press(key)
    expected = person.meant?.after(key, diagram) else diagram
    expect saved_diagram(tab) == expected
    if expected != diagram { tab.press("ctrl+z") }
    tab.press("0")
    if key is "delete" | "backspace" {
      person = Person {
        selected: if person.selected == person.meant { none } else { person.selected },
      }

      tab.focus(board())
    }
  }
}
