import ./helpers { sketch }
import ./routes { Routes }

test "a story carries the change from one sentence to the next" {
  diagram = sketch("A-B B+C~ C-A")
  expect story(diagram, diagram.arrows, :up).map(step => step.sentence)
    == ["A rise in A lowers B.", "A fall in B lowers C, after a delay.", "A fall in C raises A."]
  expect story(diagram, diagram.arrows, :down).map(step => step.outcome) == [:up, :up, :down]
  expect loop_conclusion(diagram, diagram.arrows, :down)
    == "So a fall in A comes back as a further fall. The loop feeds on itself."
  expect loop_reason(diagram.arrows)
    == "It has 2 opposite arrows. That's even, so it's reinforcing."
  expect itinerary(diagram, diagram.arrows) == ["A", "B", "C", "A"]
  expect measure(diagram.arrows) == "3 arrows · 1 delay"
}

test "a balancing loop turns the change round" {
  diagram = sketch("A+B B-A")
  expect loop_conclusion(diagram, diagram.arrows, :up)
    == "So a rise in A comes back as a fall. The loop pushes back."
  expect loop_reason(diagram.arrows) == "It has 1 opposite arrow. That's odd, so it's balancing."
}

fn verdict_on(arrows: Str) -> Text { verdict("A", "D", Routes(sketch(arrows), from: 0).to(3, 9)) }

test "a verdict counts the routes on each side" {
  expect verdict_on("D+A") == "No route was found from A to D."
  expect verdict_on("A-D") == "A rise in A lowers D, along the one route found."
  expect verdict_on("A+D A-B B-D") == "A rise in A raises D, and both routes found agree."
  expect verdict_on("A+D A-B B-D A+C C+D") == "A rise in A raises D, and all 3 routes found agree."
  expect verdict_on("A+D A-B B+D A+C C-D")
    == "A rise in A raises D along 1 route, and lowers it along 2 routes. The diagram can't say which wins."
}
