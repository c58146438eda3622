import ../rules/plan { Goal, Move }

type Change = retitle | add_factor | rename | move | remove | name_loop | remove_arrow | aim | act

fn apply(edit diagram: Diagram, change: Change) {
  match change {
    :retitle => diagram.title = "Ours"
    :add_factor => _ = diagram.add_factor("Ours", 0, 0)
    :rename => diagram.rename_factor(0, "Ours")
    :move => diagram.move_factor(0, 1, 1)
    :remove => diagram.remove_factor(0)
    :name_loop => diagram.name_loop([0, 1, 2], "Ours")
    :remove_arrow => diagram.remove_arrow(1, 2)
    :aim => diagram.set_goal(Goal { factor: 0, direction: :up })
    :act => diagram.set_move(Move { factor: 0, setting: :hold })
  }
}

test "any change to what the New menu gave is a team's own work" {
  given = each([Diagram()] + examples.all())
  var diagram = copy given
  apply(edit diagram, each(Change.all)) catch _ {}
  expect is_own_work(diagram) == (diagram != given)
}
