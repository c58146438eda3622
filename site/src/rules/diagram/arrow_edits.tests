test "an arrow needs two different factors that it doesn't already join" {
  var diagram = sample()
  expect diagram.add_arrow(Arrow { from: 0, to: 0, sign: :same }) fails Refusal.same_factor
  expect diagram.add_arrow(Arrow { from: 0, to: 9, sign: :same }) fails Refusal.no_such_factor
  expect diagram.add_arrow(Arrow { from: 0, to: 1, sign: :opposite }) fails Refusal.arrow_exists
  diagram.add_arrow(Arrow { from: 1, to: 0, sign: :opposite })
  expect diagram.reverse_arrow(0, 1) fails Refusal.arrow_exists
}

test "a reversed arrow keeps its sign, its delay and its curve" {
  var diagram = sample()
  diagram.reverse_arrow(1, 2)
  expect diagram.arrow(1, 2) is none
  expect diagram.arrow(2, 1) == Arrow { from: 2, to: 1, sign: :same, is_delayed: true, bend: -20 }
}
