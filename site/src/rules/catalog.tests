import ./helpers { sketch }
import ./loops { find_loops }

fn titles(diagram: Diagram) -> List<Text> {
  entries(diagram, find_loops(diagram).paths).map(entry => "{entry.tag} {entry.name else "?"}")
}

test "each kind is numbered by itself, and a name stays with its loop" {
  var diagram = sketch("A+B B+A B+C C-B C+A")
  diagram.name_loop([0, 1], " Spiral ")
  expect titles(diagram) == ["R1 Spiral", "B1 ?", "R2 ?"]
  diagram.update_arrow(Arrow { from: 1, to: 0, sign: :opposite })
  expect titles(diagram) == ["B1 Spiral", "B2 ?", "R1 ?"]
  diagram.name_loop([0, 1], " ")
  expect titles(diagram)[0] == "B1 ?"
}

test "a new factor that gets a removed one's id doesn't get its loops' names" {
  var diagram = sketch("A+E E+A")
  diagram.name_loop([0, 4], "Spiral")
  diagram.remove_factor(4)
  expect diagram.add_factor("F", 0, 0) == 4
  expect diagram.loop_name([0, 4]) is none
}
