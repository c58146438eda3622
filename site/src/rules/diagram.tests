import ./helpers { file_with_names }

// Backlog (0) raises Overtime (1), which raises Fatigue (2).
fn sample() -> Diagram {
  var diagram = Diagram()
  for name in ["Backlog", "Overtime", "Fatigue"] { _ = diagram.add_factor(name, 0, 0) }
  diagram.add_arrow(Arrow { from: 0, to: 1, sign: :same })
  diagram.add_arrow(Arrow { from: 1, to: 2, sign: :same, is_delayed: true, bend: 20 })
  diagram
}

test "a name is tidied, and has to be new, short and not blank" {
  var diagram = sample()
  id = diagram.add_factor("  Error   rate ", 0, 0)
  expect diagram.factor(id)?.name == "Error rate"
  expect diagram.add_factor(" ", 0, 0) fails Refusal.blank_name
  expect diagram.add_factor("FATIGUE", 0, 0) fails Refusal.name_taken
  expect diagram.add_factor("é".repeat(61), 0, 0) fails Refusal.long_name
  _ = diagram.add_factor("é".repeat(60), 0, 0)
  expect diagram.rename_factor(0, "overtime") fails Refusal.name_taken
  diagram.rename_factor(0, "BACKLOG")
  expect diagram.factor(0)?.name == "BACKLOG"
}

// Every character that Unicode says isn't drawn.
fn unseen_characters() -> List<Char> {
  List
    .filled_by(0xe1000, code => code)
    .filter_map(code => Char.of(code))
    .filter(
      letter => unicode.is_default_ignorable(letter) or unicode.category(letter).label == "Cc"
    )
    .filter(letter => not letter.is_space())
}

test "no unseen character makes a name new, or keeps it from being blank" {
  var diagram = sample()
  for unseen in unseen_characters() {
    expect diagram.add_factor("{unseen} {unseen}", 0, 0) fails Refusal.blank_name
    expect diagram.add_factor("{unseen} Fatigue{unseen}", 0, 0) fails Refusal.name_taken
    expect diagram.rename_factor(0, "{unseen}fatigue") fails Refusal.name_taken
  }
}

test "an arrow needs two different factors that it doesn't already join" {
  var diagram = sample()
  expect diagram.add_arrow(Arrow { from: 0, to: 0, sign: :same }) fails Refusal.same_factor
  expect diagram.add_arrow(Arrow { from: 0, to: 9, sign: :same }) fails Refusal.no_such_factor
  expect diagram.add_arrow(Arrow { from: 0, to: 1, sign: :opposite }) fails Refusal.arrow_exists
  diagram.add_arrow(Arrow { from: 1, to: 0, sign: :opposite })
  expect diagram.reverse_arrow(0, 1) fails Refusal.arrow_exists
}

test "a reversed arrow keeps its sign, its delay and its curve" {
  var diagram = sample()
  diagram.reverse_arrow(1, 2)
  expect diagram.arrow(1, 2) is none
  expect diagram.arrow(2, 1) == Arrow { from: 2, to: 1, sign: :same, is_delayed: true, bend: -20 }
}

test "a factor takes its arrows with it" {
  var diagram = sample()
  diagram.remove_factor(0)
  expect diagram.arrows.map(arrow => (arrow.from, arrow.to)) == [(1, 2)]
  expect diagram.add_factor("Errors", 0, 0) == 3
}

test "an edit to something that has gone changes nothing" {
  var diagram = sample()
  expect diagram.rename_factor(9, "Errors") fails Refusal.no_such_factor
  expect diagram.reverse_arrow(1, 0) fails Refusal.no_such_arrow
  diagram.move_factor(9, 5, 5)
  diagram.name_loop([0, 9], "Ghost")
  diagram.update_arrow(Arrow { from: 1, to: 0, sign: :opposite })
  expect diagram == sample()
}

test "saved text reads back, unless it breaks a rule" {
  text = json.encode(sample())
  expect json.try_decode<Diagram>(text) == sample()
  expect json.try_decode<Diagram>(text.replace(`"to":2`, `"to":7`)) is none
  expect json.try_decode<Diagram>(text.replace(`"to":2`, `"to":1`)) is none
  expect json.try_decode<Diagram>(text.replace(`"from":1,"to":2`, `"from":0,"to":1`)) is none
  expect json.try_decode<Diagram>("\{}") is none
}

fn is_sound(text: Str) -> Bool { json.decode<Unchecked>(text).checked() is not none }

test "a file has to give each factor a name and an id of its own" {
  sound = file_with_names(["Café", "B", "Cafe"])
  expect is_sound(sound) and not is_sound(sound.replace(`"id":2`, `"id":1`))
  third = each("B", "b", " B", "CAFE\u{301}", "", " ")
  expect not is_sound(file_with_names(["Café", "B", third]))
}

const first_release_file: Str = embed "first_release.json"

test "a file from the first release is read, and is written the same way" {
  diagram = json.decode<Diagram>(first_release_file)
  expect diagram.arrows[..2] == sample().arrows and diagram.loop_name([0, 1]) == "Seesaw"
  expect json.encode(diagram) == first_release_file.replace("\n", "")
}
