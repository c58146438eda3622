import ./helpers { letters, planned, sketch, tangle }
import ./loops { find_loops }

fn judged(arrows: Str, plan: Str, longest: Int = 9) -> Judgement {
  diagram = planned(sketch(arrows), plan)
  judge(diagram.plan, plan_routes(diagram), longest) else panic("the plan has no goal")
}

test "a route starts at a raised or lowered factor, and enters no factor with a move" {
  arrows = "A+B B+C C+E B+E D+E E+A"
  expect judged(arrows, "E> A+").found.paths.map(path => letters(path)) == ["ABE", "ABCE"]
  expect judged(arrows, "E> A+ C= D=").found.paths.map(path => letters(path)) == ["ABE"]
  expect judged(arrows, "E> A+ C-").found.paths.map(path => letters(path)) == ["CE", "ABE"]
}

test "the verdict takes in each move's direction, and the goal's" {
  plans = ["E> A+", "E< A+", "E> A-", "E> A+ B-", "E> A+ B+", "E> A=", "E>"]
  expect plans.map(plan => judged("A+E B-E", plan).verdict().label).join(", ")
    == "Helps, Hurts, Hurts, Helps, Ambiguous, No route, No route"
}

test "only a clear turn has a name, and it leaves the verdict ambiguous" {
  arrows = "A+E B+E~ C-E~"
  expect judged(arrows, "E> A+ B-").turn() == "Better before worse"
  expect judged(arrows, "E< A+ B-").turn() == "Worse before better"
  expect judged(arrows, "E< A+ B-").verdict() == :ambiguous
  expect judged(arrows, each("E> A+ B+", "E> A+", "E> B-", "E> A+ B+ C+")).turn() is none
}

test "side effects go on through the goal, and need none" {
  for (plan, expected) in [
    ("B> A-", "C raises, D no_route, E no_route"),
    ("A- D=", "B lowers, C raises, E no_route"),
  ] {
    diagram = planned(sketch("A+B B-C D+E"), plan)
    sides = side_effects(diagram, plan_routes(diagram), 9)
    expect sides.map(it => "{it.factor.name} {it.finding.effect.name}").join(", ") == expected
  }
}

test "any move breaks the loops through its factor, and a goal breaks none" {
  diagram = planned(sketch("A+B B+A B+C C+B D+E E+D"), each("D> A+", "D> A-", "D> A="))
  listed = catalog.entries(diagram, find_loops(diagram).paths)
  expect listed.map(entry => is_broken(entry, diagram.plan)) == [true, false, false]
}

test "the moves share one search, which says where it stopped" {
  // Each move has 3 routes of one arrow, 6 of two and 6 of three.
  diagram = planned(tangle(5), "A+ B-")
  expect [17, 18, 30].map(limit => plan_routes(diagram, u32(limit)).stopped_after)
    == [some(1), some(2), none]
}
