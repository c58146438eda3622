// The tests of the parts use this too. Backlog (0) raises Overtime (1), which raises Fatigue (2).
fn sample() -> Diagram {
  var diagram = Diagram()
  for name in ["Backlog", "Overtime", "Fatigue"] { _ = diagram.add_factor(name, 0, 0) }
  diagram.add_arrow(Arrow { from: 0, to: 1, sign: :same })
  diagram.add_arrow(Arrow { from: 1, to: 2, sign: :same, is_delayed: true, bend: 20 })
  diagram
}

test "an edit to something that has gone changes nothing" {
  var diagram = sample()
  expect diagram.rename_factor(9, "Errors") fails Refusal.no_such_factor
  expect diagram.reverse_arrow(1, 0) fails Refusal.no_such_arrow
  diagram.move_factor(9, 5, 5)
  diagram.name_loop([0, 9], "Ghost")
  diagram.update_arrow(Arrow { from: 1, to: 0, sign: :opposite })
  expect diagram == sample()
}
