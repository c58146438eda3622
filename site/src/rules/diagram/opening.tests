import ../helpers { file_with_names }

test "saved text reads back, unless it breaks a rule" {
  text = json.encode(sample())
  expect json.try_decode<Diagram>(text) == sample()
  expect json.try_decode<Diagram>(text.replace(`"to":2`, `"to":7`)) is none
  expect json.try_decode<Diagram>(text.replace(`"to":2`, `"to":1`)) is none
  expect json.try_decode<Diagram>(text.replace(`"from":1,"to":2`, `"from":0,"to":1`)) is none
  expect json.try_decode<Diagram>("\{}") is none
}

fn is_sound(text: Str) -> Bool { json.decode<Unchecked>(text).checked() is not none }

test "a file has to give each factor a name and an id of its own" {
  sound = file_with_names(["Café", "B", "Cafe"])
  expect is_sound(sound) and not is_sound(sound.replace(`"id":2`, `"id":1`))
  third = each("B", "b", " B", "CAFE\u{301}", "", " ")
  expect not is_sound(file_with_names(["Café", "B", third]))
}

const first_release_file: Str = embed "first_release.json"

test "a file from the first release is read, and is written the same way" {
  diagram = json.decode<Diagram>(first_release_file)
  expect diagram.arrows[..2] == sample().arrows and diagram.loop_name([0, 1]) == "Seesaw"
  expect json.encode(diagram) == first_release_file.replace("\n", "")
}

fn mended(names: List<Text>) -> List<Text>? {
  (try json.try_decode<Diagram>(file_with_names(names))).factors.map(factor => factor.name)
}

test "only the names that break the rule are changed" {
  expect mended(["A", "A", ""])?.join("|") == "A|A 2|Factor 3"
  expect mended(["A", " a", "A 2"])?.join("|") == "A|a 3|A 2"
  expect mended(["A b\u{ad}", "A\tb \u{200b}", "\u{1}"])?.join("|") == "A b\u{ad}|A b 2|Factor 3"
  expect mended(["x".repeat(70), "B"])?.join("|") == "{"x".repeat(70)}|B"
}

test "the rest of a mended diagram is kept" {
  var diagram = helpers.sketch("A+B B-A~")
  diagram.title = "Ours"
  diagram.name_loop([0, 1], "Seesaw")
  text = json.encode(diagram).replace(`"name":"B"`, `"name":"A"`)
  diagram.rename_factor(1, "A 2")
  expect json.try_decode<Diagram>(text) == diagram
  expect json.try_decode<Diagram>(text.replace(`"to":1`, `"to":7`)) is none
}

test "only the loops through a missing factor lose their names" {
  var diagram = helpers.sketch("A+B B-A")
  diagram.name_loop([0, 1], "Seesaw")
  diagram.name_loop([2, 3], "No arrows yet")
  text = json.encode(diagram).replace(`"loop_names":[`, `"loop_names":[[[0,5],"Ghost"],`)
  expect text.contains("Ghost") and json.try_decode<Diagram>(text) == diagram
}

const awkward: List<Text> = [
  "", " ", "A", "a ", "A 2", "A  3", "Factor 1", "factor 2", "\u{200b}", "A\u{ad}", "A \u{200d}2",
  "Caf\u{e9}", "Cafe\u{301}", "Caf\u{e9}\u{200d}", "x".repeat(60), "x".repeat(70), "X".repeat(70),
]

test "any names can be mended" (picks: List<u8>) {
  names = ([0, 2] + picks).map(pick => awkward[pick % awkward.size])
  expect mended(names)?.size == names.size
}

// Typing each name in turn takes the square of their number.
type FewPicks = List<u8> where it.size <= 40

test "a name is changed just if it looks blank or like an earlier one, and ends up fit to type" (
  picks: FewPicks,
) {
  names = ([0, 2] + picks).map(pick => awkward[pick % awkward.size])
  var diagram = json.decode<Diagram>(file_with_names(names)), typed = Diagram()
  for at, factor in copy diagram.factors {
    // Typing refuses a long name before it asks whether that's taken.
    if factor.name.char_count() <= 60 { diagram.rename_factor(factor.id, factor.name) }
    if names[at].char_count() > 60 { continue }
    was_typed = {
      _ = typed.add_factor(names[at], 0, 0)
      true
    } catch _ {
      false
    }

    expect was_typed == (factor.name == names[at])
  }
}
