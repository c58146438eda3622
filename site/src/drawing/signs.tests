import random
import ../rules/arrow { Arrow }
import ../rules/diagram { Diagram }
import ../rules/helpers { crossing, with_factors }
import ./scene { Scene }

// How near an arrow comes to a point, by small steps along the curve itself.
fn nearest(curve: Curve, point: Point) -> F64 {
  List.filled_by(501, step => curve.at(F64(step) / 500.0).distance_to(point)).min() else 0.0
}

// The four ends of a delay mark's strokes.
fn delay_points(curve: Curve) -> List<Point> {
  numbers = curve.delay_mark().words().list().filter_map(word => word.to_float())
  List.filled_by(4, at => Point(numbers[2 * at], numbers[2 * at + 1]))
}

test "signs at a crossing of any shape end up clear of each other's arrows and delay marks" {
  curves = Scene(
    crossing(each(200, 400, 1500), each(150, 400, 1500), is_delayed: each(false, true))
  ).curves
  for (own, other) in [(curves[0], curves[1]), (curves[1], curves[0])] {
    expect own.sign().distance_to(other.sign()) >= 24.0 and nearest(other, own.sign()) >= 21.0
    expect own.sign().distance_to(own.end) >= 24.9
    expect delay_points(own).all(point => 20.0 < point.distance_to(own.sign()) < 35.0)
  }
}

test "straight arrows that go both ways share one line, and their signs still part" {
  var diagram = with_factors(2)
  diagram.move_factor(1, each(150, 200, 600), 0)
  for from in 0..2 {
    diagram.add_arrow(Arrow { from, to: 1 - from, sign: :same, bend: 0 })
  }

  curves = Scene(diagram).curves
  expect curves[0].sign().distance_to(curves[1].sign()) >= 24.0
}

test "with no room, signs stay where they are" {
  expect Scene(crossing(each(0, 80), 0)).curves.all(curve => curve.sign_share == 0.5)
}

test "in a crowd, a sign that showed whole stays put and whole, and the others come clear" {
  var hidden_before = 0
  for seed in 0..40 {
    var rng = random.new(seed), diagram = Diagram()
    for id in 0..10 {
      _ = diagram.add_factor("{id}", rng.below(1000), rng.below(800))
    }

    for _ in 0..25 {
      diagram.add_arrow(Arrow { from: rng.below(10), to: rng.below(10), sign: :same }) catch _ {
        continue
      }
    }

    curves = Scene(diagram).curves
    for curve in curves {
      was_hidden = curves.count(other => other.at(0.5).distance_to(curve.at(0.5)) < 24.0) > 1
      is_hidden = curves.count(other => other.sign().distance_to(curve.sign()) < 24.0) > 1
      expect was_hidden or (curve.sign_share == 0.5 and not is_hidden)
      if was_hidden { hidden_before += 1 }

      // Cards that touch leave an arrow no length to slide along.
      expect not is_hidden or curve.start.distance_to(curve.end) < 24.0
    }
  }

  expect hidden_before > 50
}
