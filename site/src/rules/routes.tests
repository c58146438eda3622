import ./helpers { letters, sketch }

fn effect(arrows: Str, longest: Int = 9) -> Effect {
  effect_of(Routes(sketch(arrows), from: 0).to(3, longest))
}

test "routes that agree raise or lower, and those that don't are ambiguous" {
  expect effect("A+B B+D A-C C-D") == :raises
  expect effect("A+B B-D A-C C+D") == :lowers
  expect effect("A+B B+D A+C C-D") == :ambiguous
  expect effect("D+A") == :no_route
}

test "a route that's too long has no say" {
  expect effect("A-D A+B B+C C+D", longest: 2) == :lowers
  expect effect("A-D A+B B+C C+D", longest: 3) == :ambiguous
}

test "a route doesn't go round a loop on its way, or at either end" {
  routes = Routes(sketch("A+B B-A B+C C-B B+D D+E E-D"), from: 0)
  expect routes.to(3, 9).map(route => letters(route)) == ["ABD"]
  expect routes.to(0, 9).is_empty()
}
