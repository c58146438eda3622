// Puts arrows, loops and routes into words. A factor's name is never the subject of a verb, so the
// sentences read properly whether it's "Fatigue" or "Mistakes". The claims spell their words out
// and go by the arrows' signs, so that a slip in a table of words can't change both sides.
import ./arrow { Arrow, Direction, follow, is_even }
import ./diagram { Diagram }
import ./loops { kind_of }
import ./routes { effect_of }

// One arrow's part in a story, and which way it moves the factor at its head.
pub data Step { arrow: Arrow, outcome: Direction, sentence: Text }

spec fn wording(diagram: Diagram, arrow: Arrow, is_rise: Bool) -> [u8] {
  (cause, effect) = (diagram.name_of(arrow.from), diagram.name_of(arrow.to))
  end = if arrow.is_delayed { ", after a delay." } else { "." }
  match (is_rise, arrow.sign) {
    (true, :same) => "A rise in {cause} raises {effect}{end}"
    (true, :opposite) => "A rise in {cause} lowers {effect}{end}"
    (false, :same) => "A fall in {cause} lowers {effect}{end}"
    (false, :opposite) => "A fall in {cause} raises {effect}{end}"
  }
}

pub fn describe_arrow(diagram: Diagram, arrow: Arrow, change: Direction = :up) -> Text {
  claim result == wording(diagram, arrow, change == :up)

  (cause, effect) = (diagram.name_of(arrow.from), diagram.name_of(arrow.to))
  delay = if arrow.is_delayed { ", after a delay" } else { "" }
  "A {change.noun} in {cause} {arrow.pass_on(change).verb} {effect}{delay}."
}

// Follows a change along a path, so that each sentence starts where the one before ended.
pub fn story(diagram: Diagram, path: [Arrow], first_change: Direction) -> List<Step> {
  claim result.map(step => step.arrow) == path
  claim every at, step in result { (step.outcome == first_change) == is_even(path[..at + 1]) }
  claim every at, step in result {
    step.sentence == wording(diagram, path[at], (first_change == :up) == is_even(path[..at]))
  }

  var steps = List<Step>(), change = first_change
  for arrow in path {
    sentence = describe_arrow(diagram, arrow, change)
    change = arrow.pass_on(change)
    steps.push(Step { arrow, outcome: change, sentence })
  }

  steps
}

pub fn loop_conclusion(diagram: Diagram, path: [Arrow], change: Direction) -> Text {
  spec name = diagram.name_of(path[0].from)
  claim match (change, is_even(path)) {
    (:up, true) =>
      result == "So a rise in {name} comes back as a further rise. The loop feeds on itself."
    (:down, true) =>
      result == "So a fall in {name} comes back as a further fall. The loop feeds on itself."
    (:up, false) => result == "So a rise in {name} comes back as a fall. The loop pushes back."
    (:down, false) => result == "So a fall in {name} comes back as a rise. The loop pushes back."
  }

  start = "So a {change.noun} in {diagram.name_of(path[0].from)} comes back as"
  match kind_of(path) {
    :reinforcing => "{start} a further {change.noun}. The loop feeds on itself."
    :balancing => "{start} a {change.flipped().noun}. The loop pushes back."
  }
}

// Why a loop has its label.
pub fn loop_reason(path: [Arrow]) -> Text {
  spec opposites = decimal_with_commas(path.count(arrow => arrow.sign == :opposite))
  claim result.starts_with("It has " + opposites + " opposite arrow")
  claim result.ends_with(
    if is_even(path) { "even, so it's reinforcing." } else { "odd, so it's balancing." }
  )

  count = path.count(arrow => arrow.sign == :opposite)
  parity = if count % 2 == 0 { "even" } else { "odd" }
  "It has {count.with_noun("opposite arrow", "opposite arrows")}. That's {parity}, so it's {kind_of(path).name}."
}

// The names in a line such as "Backlog → Overtime → Backlog". They aren't joined, since in one text
// two right-to-left names would change places around their arrow.
pub fn itinerary(diagram: Diagram, path: [Arrow]) -> List<Text> {
  claim result.size == path.size + 1 and result[0] == diagram.name_of(path[0].from)
  claim every at, arrow in path { result[at + 1] == diagram.name_of(arrow.to) }

  ([path[0].from] + path.map(arrow => arrow.to)).map(id => diagram.name_of(id))
}

// Such as "4 arrows · 1 delay".
pub fn measure(path: [Arrow]) -> Text {
  arrows = path.size.with_noun("arrow", "arrows")
  delays = path.count(arrow => arrow.is_delayed)
  if delays == 0 { arrows } else { "{arrows} · {delays.with_noun("delay", "delays")}" }
}

// What these routes, from the factor called `cause` to the one called `target`, add up to.
pub fn verdict(cause: Str, target: Str, routes: [List<Arrow>]) -> Text {
  spec up = routes.count(route => is_even(route))
  spec down = routes.count(route => not is_even(route))
  claim match (up > 0, down > 0) {
    (false, false) => result == "No route was found from {cause} to {target}."
    (true, false) => result.starts_with("A rise in {cause} raises {target}, ")
    (false, true) => result.starts_with("A rise in {cause} lowers {target}, ")
    (true, true) => result.starts_with(
      "A rise in {cause} raises {target} along {up.with_noun("route")}, and lowers it along {down.with_noun("route")}."
    )
  }

  claim if routes.size > 2 and (up == 0 or down == 0) {
    result.ends_with("all {routes.size.with_commas()} routes found agree.")
  }

  // A team is never left thinking that it's settled while two routes disagree.
  claim every one in routes {
    every other in routes {
      if is_even(one) != is_even(other) { result.ends_with("The diagram can't say which wins.") }
    }
  }

  raising = routes.count(route => follow(route, :up) == :up)
  match effect_of(routes) {
    :no_route => "No route was found from {cause} to {target}."
    :raises => "A rise in {cause} raises {target}, {agreement(routes.size)}."
    :lowers => "A rise in {cause} lowers {target}, {agreement(routes.size)}."
    :ambiguous => "A rise in {cause} raises {target} along {count_routes(raising)}, and lowers it along {count_routes(routes.size - raising)}. The diagram can't say which wins."
  }
}

pub fn agreement(routes: Int) -> Text {
  match routes {
    1 => "along the one route found"
    2 => "and both routes found agree"
    else => "and all {routes.with_commas()} routes found agree"
  }
}

fn count_routes(count: Int) -> Text { count.with_noun("route", "routes") }
