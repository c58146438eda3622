import ./diagram { Diagram }
import ./helpers { planned, sketch }

// Merges E into B. Its id is the highest, and B's is neither the highest nor the lowest.
fn merged(take diagram: Diagram) -> Diagram {
  diagram.merge_factors(Merge { gone: 4, kept: 1 })
  diagram
}

test "arrows move to the factor that stays, with their signs, delays and places in the list" {
  before = sketch("A-E~ C+D E+C B-D")
  expect merged(before).arrows == sketch("A-B~ C+D B+C B-D").arrows
  expect merged(before).factors == before.factors[..4]
}

test "arrows that go opposite ways between the same factors both stay" {
  expect merged(sketch("A+B E-A~")).arrows == sketch("A+B B-A~").arrows
}

test "of two like arrows, the staying factor's own is kept, and a moved one keeps its bend" {
  var before = sketch("E-A~ B-A~ E+C")
  for at, arrow in copy before.arrows { before.update_arrow(Arrow { ..arrow, bend: at }) }
  expect merged(before).arrows.map(arrow => (arrow.to, arrow.bend)) == [(0, some(1)), (2, some(2))]
}

test "arrows between the two factors go" {
  expect merged(sketch("B+E E-B~ E+A")).arrows == sketch("B+A").arrows
}

test "arrows that differ in sign or delay stop the merge" {
  before = sketch(each("E+A B-A", "E+A~ B+A", "C-E C+B", "C-E C-B~"))
  var after = copy before
  expect after.merge_factors(Merge { gone: 4, kept: 1 }) fails Obstacle.arrows_differ(_, _)
  expect after == before
}

test "a merge needs two different factors of the diagram" {
  var diagram = sketch("A+B")
  (gone, kept) = each((1, 1), (1, 9), (9, 1))
  expect diagram.merge_factors(Merge { gone, kept }) fails Obstacle.not_two_factors
}

test "the factor that stays takes over the goal or the move, and two like moves become the earlier" {
  (before, after) = each(
    ("E< A+", "B< A+"),
    ("B> A+", "B> A+"),
    ("D> A+ E- C=", "D> A+ B- C="),
    ("E+ A= B+", "B+ A="),
    ("B+ A= E+", "B+ A="),
  )

  expect merged(planned(sketch(""), before)).plan == planned(sketch(""), after).plan
}

test "a plan that the merged factor couldn't keep stops the merge" {
  expect merged(planned(sketch("E+A"), each("E< B+", "B< E="))) fails Obstacle.goal_and_move
  expect merged(planned(sketch("E+A"), each("E+ B-", "B+ E="))) fails Obstacle.moves_differ
}
