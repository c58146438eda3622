import ./helpers { letters, planned, sketch }
import ./loops { find_loops }

fn advised(arrows: Str, plan: Str, longest: Int = 9) -> Text {
  diagram = planned(sketch(arrows), plan)
  listed = catalog.entries(diagram, find_loops(diagram).up_to(longest))
  suggest(diagram, approaches(diagram), listed, longest)
    .map(
      it => "{it.factor.name} {it.advice.name}{if it.is_doubtful { "?" } else { "" }} {it.loops}"
    )
    .join(", ")
}

test "the routes to the goal read forward, and touch no factor with a move" {
  diagram = planned(sketch("A+B B-E C+D D+E E+A"), "E> D=")
  expect approaches(diagram).paths.map(path => letters(path)) == ["BE", "ABE"]
}

test "each free factor is advised by all of its routes, and by the goal's direction" {
  arrows = "A+E B-E C+A C+B"
  expect advised(arrows, "E>") == "A raise 0, B lower 0, C both_ways 0, D no_route 0"
  expect advised(arrows, "E<") == "A lower 0, B raise 0, C both_ways 0, D no_route 0"
  expect advised(arrows, "E> A=") == "B lower 0, C lower 0, D no_route 0"
  expect advised(arrows, "A+") == ""
}

test "the most unbroken loops come first, and ties keep the diagram's order" {
  arrows = "B+D D+B C+D D+C D+E"
  expect advised(arrows, "E>") == "D raise 2, B raise 1, C raise 1, A no_route 0"
  expect advised(arrows, "E> B=") == "C raise 1, D raise 1, A no_route 0"
}

test "advice that longer routes would make ambiguous is doubtful" {
  expect advised("A+E A+B B-E C+A", "E>", longest: 1)
    == "A raise? 0, B lower 0, C no_route? 0, D no_route 0"
}
