import ./helpers { named, planned, sketch }

const e_into_b = Merge { gone: 4, kept: 1 }

fn losses(arrows: Str, names: Str = "") -> Text? {
  describe_losses(named(sketch(arrows), names), e_into_b)
}

test "a merge tells of the arrows between the two factors" {
  expect describe_merge(sketch(""), e_into_b) == "Merged E into B."
  expect losses("A+B A+E E+A", "AE:Kept") is none
  expect losses("A+B B+E E+A", "ABE:Kept")
    == "The arrow between them was removed, since a factor can't point at itself."
  expect losses("B+E E+B", "BE:Seesaw")
    == "Both arrows between them were removed, since a factor can't point at itself. “Seesaw” went through both, and is no longer a loop."
}

test "a merge tells of each name that it takes from a loop, but not of one that was waiting" {
  expect losses("A+B B+C C+E E+A B+D D+E", "ABCE:One ABDE:Two")
    == "These went through both, and are no longer loops: “One”, “Two”."
  expect losses("A+B B+C C+E", "ABCE:Waiting") is none
}

fn refusal(diagram: Diagram) -> Text {
  var merged = copy diagram
  merged.merge_factors(e_into_b) catch obstacle { return explain_obstacle(diagram, obstacle) }
  "It wasn't refused."
}

test "a refusal says what disagrees, and what to do about it" {
  expect refusal(sketch("E+C B+A E+A~"))
    == "Can't merge: two arrows disagree. A rise in E raises A, after a delay. A rise in B raises A. Change or delete one first."
  expect refusal(sketch("B+E E-B~"))
    == "Can't merge: they move opposite ways. A rise in E lowers B, after a delay. Change or delete that arrow first."
  expect refusal(planned(sketch(""), "B< E+"))
    == "Can't merge: one is the goal, and the other has a move. Remove the goal or the move first."
  expect refusal(planned(sketch(""), "B= E+"))
    == "Can't merge: they have different moves in the plan. Change or remove one first."
  expect refusal(named(sketch("A+B B+A A+E E+A"), "AB:Rework AE:Slips"))
    == "Can't merge: the loops “Rework” and “Slips” would become one. Clear one of those names first."
}
