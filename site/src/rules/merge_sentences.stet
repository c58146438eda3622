// Puts a merge into words. Each of these takes the diagram as it was before.
import ./diagram { Diagram, Merge, Obstacle }
import ./sentences { describe_arrow }

pub fn describe_merge(diagram: Diagram, merge: Merge) -> Text {
  "Merged {diagram.name_of(merge.gone)} into {diagram.name_of(merge.kept)}."
}

// What the merged diagram has no place for, if there's anything.
pub fn describe_losses(diagram: Diagram, merge: Merge) -> Text? {
  swallowed = diagram.arrows.count(arrow => merge.swallows(arrow))
  var losses = List<Text>()
  if swallowed > 0 {
    arrows = if swallowed == 1 {
      "The arrow between them was"
    } else {
      "Both arrows between them were"
    }

    losses.push("{arrows} removed, since a factor can't point at itself.")
  }

  names = diagram.names_lost_by(merge).map(name => "“{name}”")
  if names.size == 1 {
    losses.push("{names[0]} went through both, and is no longer a loop.")
  } else if names.size > 1 {
    losses.push("These went through both, and are no longer loops: {names.join(", ")}.")
  }

  if losses.is_empty() { none } else { losses.join(" ") }
}

pub fn explain_obstacle(diagram: Diagram, obstacle: Obstacle) -> Text {
  reason = match obstacle {
    :not_two_factors => "it takes two factors that are in the diagram."
    :opposite_arrow(arrow) =>
      "they move opposite ways. {describe_arrow(diagram, arrow)} Change or delete that arrow first."
    :arrows_differ(one, other) => "two arrows disagree. {describe_arrow(diagram, one)} {describe_arrow(diagram, other)} Change or delete one first."
    :goal_and_move =>
      "one is the goal, and the other has a move. Remove the goal or the move first."
    :moves_differ => "they have different moves in the plan. Change or remove one first."
    :names_differ(one, other) =>
      "the loops “{one}” and “{other}” would become one. Clear one of those names first."
  }

  "Can't merge: {reason}"
}
