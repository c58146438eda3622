test "a name is tidied, and has to be new, short and not blank" {
  var diagram = sample()
  id = diagram.add_factor("  Error   rate ", 0, 0)
  expect diagram.factor(id)?.name == "Error rate"
  expect diagram.add_factor(" ", 0, 0) fails Refusal.blank_name
  expect diagram.add_factor("FATIGUE", 0, 0) fails Refusal.name_taken
  expect diagram.add_factor("é".repeat(61), 0, 0) fails Refusal.long_name
  _ = diagram.add_factor("é".repeat(60), 0, 0)
  expect diagram.rename_factor(0, "overtime") fails Refusal.name_taken
  diagram.rename_factor(0, "BACKLOG")
  expect diagram.factor(0)?.name == "BACKLOG"
}

// Every character that Unicode says isn't drawn.
fn unseen_characters() -> List<Char> {
  List
    .filled_by(0xe1000, code => code)
    .filter_map(code => Char.of(code))
    .filter(
      letter => unicode.is_default_ignorable(letter) or unicode.category(letter).label == "Cc"
    )
    .filter(letter => not letter.is_space())
}

test "no unseen character makes a name new, or keeps it from being blank" {
  var diagram = sample()
  for unseen in unseen_characters() {
    expect diagram.add_factor("{unseen} {unseen}", 0, 0) fails Refusal.blank_name
    expect diagram.add_factor("{unseen} Fatigue{unseen}", 0, 0) fails Refusal.name_taken
    expect diagram.rename_factor(0, "{unseen}fatigue") fails Refusal.name_taken
  }
}

test "a factor takes its arrows with it" {
  var diagram = sample()
  diagram.remove_factor(0)
  expect diagram.arrows.map(arrow => (arrow.from, arrow.to)) == [(1, 2)]
  expect diagram.add_factor("Errors", 0, 0) == 3
}
