import ../catalog
import ../helpers { letters, named, planned, sketch }
import ../loops { find_loops }

// Merges E into B. Its id is the highest, and B's is neither the highest nor the lowest.
fn merged(take diagram: Diagram) -> Diagram {
  diagram.merge_factors(Merge { gone: 4, kept: 1 })
  diagram
}

test "arrows move to the factor that stays, with their signs, delays and places in the list" {
  before = sketch("A-E~ C+D E+C B-D")
  expect merged(before).arrows == sketch("A-B~ C+D B+C B-D").arrows
  expect merged(before).factors == before.factors[..4]
}

test "arrows that go opposite ways between the same factors both stay" {
  expect merged(sketch("A+B E-A~")).arrows == sketch("A+B B-A~").arrows
}

test "of two like arrows, the staying factor's own is kept, and a moved one keeps its bend" {
  var before = sketch("E-A~ B-A~ E+C")
  for at, arrow in copy before.arrows { before.update_arrow(Arrow { ..arrow, bend: at }) }
  expect merged(before).arrows.map(arrow => (arrow.to, arrow.bend)) == [(0, some(1)), (2, some(2))]
}

test "arrows between the two factors that go the same way are removed" {
  expect merged(sketch("B+E E+B~ E+A")).arrows == sketch("B+A").arrows
}

test "an opposite arrow between the two factors stops the merge" {
  before = sketch(each("B-E", "E-B", "B-E~", "E-B~ B+E E+A", "B-E E-B"))
  expect merged(before) fails Obstacle.opposite_arrow(_)
}

test "arrows that differ in sign or delay stop the merge" {
  before = sketch(each("E+A B-A", "E+A~ B+A", "C-E C+B", "C-E C-B~"))
  var after = copy before
  expect after.merge_factors(Merge { gone: 4, kept: 1 }) fails Obstacle.arrows_differ(_, _)
  expect after == before
}

test "a merge needs two different factors of the diagram" {
  var diagram = sketch("A+B")
  (gone, kept) = each((1, 1), (1, 9), (9, 1))
  expect diagram.merge_factors(Merge { gone, kept }) fails Obstacle.not_two_factors
}

test "the factor that stays takes over the goal or the move, and two like moves become the earlier" {
  (before, after) = each(
    ("E< A+", "B< A+"),
    ("B> A+", "B> A+"),
    ("D> A+ E- C=", "D> A+ B- C="),
    ("E+ A= B+", "B+ A="),
    ("B+ A= E+", "B+ A="),
  )

  expect merged(planned(sketch(""), before)).plan == planned(sketch(""), after).plan
}

test "a plan that the merged factor couldn't keep stops the merge" {
  expect merged(planned(sketch("E+A"), each("E< B+", "B< E="))) fails Obstacle.goal_and_move
  expect merged(planned(sketch("E+A"), each("E+ B-", "B+ E="))) fails Obstacle.moves_differ
}

// The loops as they're listed, such as "ABA Seesaw", with "?" for no name.
fn listed(diagram: Diagram) -> Text {
  entries = catalog.entries(diagram, find_loops(diagram).paths)
  entries.map(entry => "{letters(entry.path)} {entry.name else "?"}").join(", ")
}

test "a loop keeps its name, even if it now starts from another factor" {
  var diagram = named(sketch("C+D D+E E+C A+C C+A"), "CDE:Moved AC:Apart")
  expect listed(merged(diagram)) == "ACA Apart, BCDB Moved"
  diagram = named(sketch("A+B B+C C+A"), "ABC:Turned")
  diagram.merge_factors(Merge { gone: 0, kept: 4 })
  expect listed(diagram) == "BCEB Turned"
}

test "a loop that took an arrow between the two is one shorter, and keeps its name" {
  (arrows, name) = each(("A+B B+E E+A", "ABE:Short"), ("A+E E+B B+A", "AEB:Short"))
  expect listed(merged(named(sketch(arrows), name))) == "ABA Short"
  expect listed(merged(named(sketch("B+C C+E E+B"), "BCE:Short"))) == "BCB Short"
}

test "a loop that ends or splits in two loses its name" {
  expect merged(named(sketch("B+E E+B"), "BE:Ended")) == merged(sketch(""))
  expect listed(merged(named(sketch("A+B B+C C+E E+A"), "ABCE:Split"))) == "ABA ?, BCB ?"
}

test "two loops that become one keep the name that either had, unless their names differ" {
  twins = sketch("A+B B+A A+E E+A")
  expect listed(merged(named(twins, each("AB:One", "AE:One", "AB:One AE:One")))) == "ABA One"
  expect merged(named(twins, "AB:One AE:Other")) fails Obstacle.names_differ("One", "Other")
}

test "a name that's waiting for an arrow follows the merge, and gives way to any other" {
  var waiting =
    merged(named(sketch("A+E"), each("AE:Back", "AB:Back AE:Moved", "AE:Moved AB:Back")))
  waiting.add_arrow(Arrow { from: 1, to: 0, sign: :same })
  expect listed(waiting) == "ABA Back"
  expect listed(merged(named(sketch("A+E E+A"), "AE:Seen AB:Waiting"))) == "ABA Seen"
  expect listed(merged(named(sketch("A+B B+A"), "AB:Seen AE:Waiting"))) == "ABA Seen"
}

test "of two waiting names that both move, the later stays, in the earlier's place in a file" {
  before = named(sketch("B+E"), "AE:Earlier CD:Apart ABE:Later")
  expect json.encode(merged(before)) == json.encode(merged(named(sketch(""), "AB:Later CD:Apart")))
}

test "a name that's waiting for an arrow between the two is dropped, but not one that has it" {
  expect listed(merged(named(sketch(each("A+B E+A", "A+B E+A E+B")), "ABE:Gap"))) == "ABA ?"
  expect listed(merged(named(sketch("A+E B+A"), "AEB:Gap"))) == "ABA ?"
  var waiting = merged(named(sketch("A+B B+E"), "ABE:Back"))
  waiting.add_arrow(Arrow { from: 1, to: 0, sign: :same })
  expect listed(waiting) == "ABA Back"
}

test "a name that a file has under no listed loop doesn't stop a merge" {
  twins = sketch("A+B B+A A+E E+A")
  expect listed(merged(named(twins, "AB:Seen EA:Backward AEAE:Twice E:Alone :Empty"))) == "ABA Seen"
}
