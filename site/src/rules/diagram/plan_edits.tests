import ../helpers { planned, sketch }

fn with_plan(plan: Str) -> Diagram { planned(sketch("A+B B-C~"), plan) }

test "a new goal replaces the old one, and a factor's new move takes its old one's place" {
  expect with_plan("E< A+ B= D> A-") == with_plan("D> A- B=")
}

test "the goal can't have a move, whichever comes second" {
  var diagram = with_plan("E< A=")
  expect diagram.set_move(Move { factor: 4, setting: :hold }) fails Refusal.move_on_goal
  expect diagram.set_goal(Goal { factor: 0, direction: :up }) fails Refusal.goal_has_move
  expect diagram.set_move(Move { factor: 9, setting: :hold }) fails Refusal.no_such_factor
  expect diagram.set_goal(Goal { factor: 9, direction: :up }) fails Refusal.no_such_factor
  expect diagram == with_plan("E< A=")
}

test "the goal and each move can be removed, and go with their factor" {
  var diagram = with_plan("E< A+ B= C-")
  diagram.remove_move(0)
  diagram.remove_factor(1)
  expect diagram.plan == with_plan("E< C-").plan
  var aimless = copy diagram
  aimless.remove_goal()
  diagram.remove_factor(4)
  expect diagram.plan == with_plan("C-").plan and aimless.plan == diagram.plan
}

// A file of the same diagram, with this written for its plan.
fn file_with(plan: Str) -> Text {
  json.encode(with_plan("")).replace(`"loop_names"`, "\"plan\":{plan},\"loop_names\"")
}

test "a plan is written with its diagram, and reads back" {
  diagram = with_plan(each("E> A+ B- C=", "E<", "A=", ""))
  expect json.decode<Diagram>(json.encode(diagram)) == diagram
  expect json.encode(diagram).contains(`"plan"`) == not diagram.plan.is_empty()
}

test "reading drops what's on a missing factor, a move on the goal, and a factor's second move" {
  moves = `"moves":[{"factor":9,"setting":"raise"},{"factor":1,"setting":"hold"},`
    + `{"factor":4,"setting":"raise"},{"factor":1,"setting":"raise"},{"factor":0,"setting":"lower"}]`
  file = file_with(`{"goal":{"factor":4,"direction":"down"},` + moves + "}")
  expect json.decode<Diagram>(file) == with_plan("E< B= A-")
  expect json.decode<Diagram>(file.replace(`4,"direction"`, `9,"direction"`))
    == with_plan("B= E+ A-")
  expect json.decode<Diagram>(file_with(each("\{}", "null"))) == with_plan("")
}
