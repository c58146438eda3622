fn scene_of(places: [(Int, Int)], arrows: [(Int, Int)]) -> Scene {
  var diagram = Diagram()
  for at, (x, y) in places { _ = diagram.add_factor("Factor {at}", x, y) }
  for (from, to) in arrows { diagram.add_arrow(Arrow { from, to, sign: :same }) }
  Scene(diagram)
}

test "an arrow runs from the edge of its cause to the edge of its effect" (degrees: u16) {
  angle = F64(degrees).to_radians()
  place = ((300.0 * angle.cos()).to_int_clamped(), (300.0 * angle.sin()).to_int_clamped())
  scene = scene_of([(0, 0), place], [(0, 1)])
  expect scene.area_of(0).distance_to(scene.curves[0].start).is_near(5.0, 0.5)
  expect scene.area_of(1).distance_to(scene.curves[0].end).is_near(5.0, 0.5)
  expect scene.curves[0].head().starts_with("M {scene.curves[0].end.svg()}")
}

test "arrows that go both ways keep apart" {
  scene = scene_of([(0, 0), (300, 0), (150, 400)], [(0, 1), (1, 0)])
  expect scene.curves[0].at(0.5).y < -50.0 and scene.curves[1].at(0.5).y > 50.0
}

test "an arrow goes round a card that's in its way" {
  scene = scene_of([(0, 0), (400, 0), (200, -50), (200, 900)], [(0, 1)])
  expect scene.curves[0].at(0.5).y > 0.0
}

test "cards that are on top of each other can still be drawn" {
  curve = scene_of([(0, 0), (0, 0)], [(0, 1)]).curves[0]
  expect not "{curve.line()}{curve.head()}{curve.delay_mark()}".lower_ascii().contains("nan")
}

test "a long name is wrapped" {
  var diagram = Diagram()
  _ = diagram.add_factor("Pressure to hit the quarterly target", 0, 0)
  expect Scene(diagram).cards[0].lines == ["Pressure to hit", "the quarterly", "target"]
}

test "new cards don't land on each other" {
  var diagram = Diagram()
  for number in 0..40 {
    (x, y) = Scene(diagram).free_spot().coordinates()
    expect diagram.factors.all(other => (other.x - x).abs() > 130 or (other.y - y).abs() > 50)
    _ = diagram.add_factor("Factor {number}", x, y)
  }
}
