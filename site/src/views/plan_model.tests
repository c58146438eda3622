// The Plan tab, for generated diagrams and plans, against what's worked out here from the rules in
// README.md, without the search or the plan's rules.
import test_tabs { BrowserTab, css }
import ../rules/arrow { Arrow, Direction, FactorId }
import ../rules/diagram { Diagram }
import ../rules/helpers { Length, Link, SmallId, brute_force, letters, name_of, ringed }
import ../rules/plan { Goal, Move, Setting }
import ./board_model { expect_board }
import ./driver { groups_shown, open_with, verdict_shown }

with test_tabs

type Links = List<(Link, Bool)> where it.size <= 14
type Moves = List<(SmallId, Setting)> where it.size <= 3

// The goal is E, and the flag beside a link delays it.
fn generated(links: Links, moves: Moves, direction: Direction) -> Diagram {
  var diagram = ringed(links.map(it => it.0))
  for (link, is_delayed) in links {
    if diagram.arrow(link.from, link.to) is some(arrow) {
      diagram.update_arrow(Arrow { ..arrow, is_delayed })
    }
  }

  diagram.set_goal(Goal { factor: 4, direction })
  for (factor, setting) in moves { diagram.set_move(Move { factor: factor % 4, setting }) }
  diagram
}

// A route, and whether it raises the factor at its end.
data Push { route: List<Arrow>, is_rise: Bool }

fn push(route: List<Arrow>, starts_with_rise: Bool) -> Push {
  Push {
    route,
    is_rise: (route.count(arrow => arrow.sign == :opposite) % 2 == 0) == starts_with_rise,
  }
}

fn Push.end(self) -> FactorId { @route[@route.size - 1].to }
fn Push.is_late(self) -> Bool { @route.any(arrow => arrow.is_delayed) }

type Sum = rise | fall | both | neither

fn sum(pushes: [Push], longest: Int) -> Sum {
  counted = pushes.filter(it => it.route.size <= longest)
  first = counted.first() else return :neither
  if counted.any(it => it.is_rise != first.is_rise) {
    :both
  } else if first.is_rise {
    :rise
  } else {
    :fall
  }
}

fn is_doubtful(pushes: [Push], longest: Int) -> Bool {
  sum(pushes, longest) != :both and sum(pushes, 5) == :both
}

fn word(total: Sum, wanted: Direction, words: [Str]) -> Text {
  match total {
    :rise | :fall => if (total == :rise) == (wanted == :up) { words[0] } else { words[1] }
    :both => words[2]
    :neither => words[3]
  }
}

const verdicts: List<Str> = ["Helps", "Hurts", "Ambiguous", "No route"]
const headings: List<Str> = ["Raised", "Lowered", "Pulled both ways", "No route found"]
const advice: List<Str> = ["Raise", "Lower", "Both ways", "No route"]

fn grouped(order: [Str], items: [(Text, Text)]) -> Text {
  order
    .flat_map(heading => {
      names = items.filter(it => it.0 == heading).map(it => it.1)
      if names.is_empty() { names } else { [Text(heading)] + names }
    })
    .join(", ")
}

// What a part of the tab should say about the routes that are longer than the chosen length.
fn caveats(
  thing: Str,
  doubtful: [FactorId],
  pushes: [Push],
  longest: Int,
  which: Str,
) -> List<Text> {
  var texts = List<Text>()
  if not doubtful.is_empty() {
    texts.push(
      "With longer routes, the {thing} would be ambiguous for {doubtful.map(id => name_of(id)).join(", ")}."
    )
  }

  longer = pushes.count(it => it.route.size > longest)
  if longer > 0 {
    texts.push("This length leaves out {longer.with_noun("longer route")}{which}.")
  }

  texts
}

fn caveats_shown(tab: BrowserTab, part: Str) -> List<Text> {
  tab.texts(css("{part} > p")).filter(text => text.contains("longer"))
}

fn expect_verdict(tab: BrowserTab, pushes: [Push], wanted: Direction, longest: Int) {
  (early, late) = (pushes.filter(it => not it.is_late()), pushes.filter(it => it.is_late()))
  lines = [pushes.filter(_ => true), early, late]
    .map(part => word(sum(part, longest), wanted, verdicts))
    .join(", ")
  turn = if lines.ends_with("Hurts, Helps") {
    ", Worse before better"
  } else if lines.ends_with("Helps, Hurts") {
    ", Better before worse"
  } else {
    ""
  }

  expect verdict_shown(tab) == lines + turn

  (routes, labels) = (tab.texts(css(".route strong")), tab.texts(css(".route b")))
  expect routes.map(it => it.size) == routes.map(it => it.size).sorted()
  expect List.filled_by(routes.size, at => "{routes[at].replace(" → ", "")} {labels[at]}").sorted()
    == pushes
      .filter(it => it.route.size <= longest)
      .map(it => "{letters(it.route)} {word(sum([it], 5), wanted, verdicts)}")
      .sorted()

  var warnings = List<Text>()
  if is_doubtful(pushes, longest) {
    warnings.push("With longer routes, this verdict would be ambiguous.")
  }

  if is_doubtful(early, longest) {
    warnings.push("With longer routes, it would be ambiguous at first.")
  }

  if is_doubtful(late, longest) {
    warnings.push("With longer routes, it would be ambiguous later.")
  }

  expect caveats_shown(tab, ".panel") == warnings + caveats("", [], pushes, longest, "")
}

test "the Plan tab agrees with trying every order of the factors" (
  links: Links,
  moves: Moves,
  wanted: Direction,
  longest: Length,
) {
  set_time_limit(10m)
  diagram = generated(links, moves, wanted)
  settings = Map.of(diagram.plan.moves, move => (move.factor, move.setting))
  free = List.filled_by(4, id => id).filter(id => not settings.has(id))
  open = brute_force(diagram, is_closed: false)
    .filter(route => route.all(arrow => not settings.has(arrow.to)))
  pushes = open
    .filter(route => (settings.get(route[0].from) else :hold) != :hold)
    .map(route => push(route, settings.get(route[0].from) == :raise))

  tab = open_with(diagram)
  tab.click("Plan")
  tab.type("Longest route or loop", "{longest}")
  expect_verdict(tab, pushes.filter(it => it.end() == 4), wanted, longest)

  sides = if moves.is_empty() { [] } else { free }
  expect groups_shown(tab, ".side-effects") == grouped(
    ["Pulled both ways", "Raised", "Lowered", "No route found"],
    sides.map(
      id => (word(sum(pushes.filter(it => it.end() == id), longest), :up, headings), name_of(id))
    ),
  )
  expect caveats_shown(tab, ".side-effects") == caveats(
    "side effect",
    sides.filter(id => is_doubtful(pushes.filter(it => it.end() == id), longest)),
    pushes.filter(it => it.end() != 4),
    longest,
    " to these factors",
  )

  loops = brute_force(diagram, is_closed: true)
    .filter(path => path.size <= longest and path.all(arrow => arrow.from >= path[0].from))
  unbroken = loops.filter(path => path.all(arrow => not settings.has(arrow.from)))
  expect tab.count(css(".remaining .item")) == min(unbroken.size, 30)
  expect tab.count(css(".broken .item")) == min(loops.size - unbroken.size, 30)

  rises = open
    .filter(route => free.has(route[0].from))
    .map(route => push(route, true))
    .filter(it => it.end() == 4)
  ranked = free
    .map(id => (id, unbroken.count(path => path.any(arrow => arrow.from == id))))
    .sorted_by(((id, count)) => (-count, id))
  expect groups_shown(tab, ".suggestions") == grouped(advice, ranked.map(((id, count)) => {
    total = sum(rises.filter(it => it.route[0].from == id), longest)
    (word(total, wanted, advice), "{name_of(id)} ({count.with_noun("loop")})")
  }))

  expect caveats_shown(tab, ".suggestions") == caveats(
    "suggestion",
    ranked
      .map(it => it.0)
      .filter(id => is_doubtful(rises.filter(it => it.route[0].from == id), longest)),
    rises,
    longest,
    " from these factors",
  )

  routes = pushes.map(it => it.route).filter(route => route.size <= longest)
  lowered = settings.keys().filter(id => settings.get(id) == :lower)
  expect_board(tab, routes, 4, lowered)
  tab.click("Remove the goal")
  expect_board(tab, routes, none, lowered)
}
