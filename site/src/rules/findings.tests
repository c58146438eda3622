import ./helpers { sketch }

fn timing(arrows: Str, longest: Int = 9, lowered: [FactorId] = []) -> Timing {
  Timing(Routes(sketch(arrows), from: 0).found_to(3).paths, longest, lowered)
}

fn Timing.effects(self) -> (Effect, Effect) { (@at_first.effect, @later.effect) }

test "a route is felt later if any of its arrows is delayed, and otherwise at first" {
  expect timing("A+D A+B B-D~").effects() == (:raises, :lowers)
  expect timing("A+D A+B~ B-D", lowered: [0]).effects() == (:lowers, :raises)
  expect timing("A+D A+B B-D").effects() == (:ambiguous, :no_route)
  expect timing("A+D~ A+B~ B-D~").effects() == (:no_route, :ambiguous)
}

test "a line is doubtful just if longer routes of its own kind would make it ambiguous" {
  expect timing("A+D A+B B-D~", longest: 1).warnings() == []
  expect timing("A+D A+B B-D", longest: 2).warnings() == []
  expect timing("A+D A+B B-D", longest: 1).warnings()
    == ["With longer routes, it would be ambiguous at first."]
  expect timing("A+C C+D~ A+B B-D~", longest: 1).warnings()
    == ["With longer routes, it would be ambiguous later."]
}

test "a disagreement is hidden until the length takes in both sides" {
  routes = Routes(sketch("A+E E-D A+B B+C C+D"), from: 0)
  expect [1, 2, 3].map(longest => finding_for(routes, 3, longest).is_doubtful)
    == [true, true, false]
  expect not finding_for(routes, 2, 1).is_doubtful
}
