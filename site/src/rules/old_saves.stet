// The page used to open files whose factors had blank or repeated names, and then kept them in the
// browser. A team can't get at that copy to correct it, so it's mended as it's read.
import ./diagram { Unchecked }
import ./names { name_key, tidy }

// Numbers each factor whose name is blank, or repeats an earlier one.
pub fn with_names_mended(take saved: Unchecked) -> Unchecked {
  var taken = Set.of(saved.factors.map(factor => name_key(factor.name))), seen = Set<Text>()
  for at in 0..saved.factors.size {
    key = name_key(saved.factors[at].name)
    if key != "" and seen.add(key) { continue }
    stem = if key == "" { "Factor" } else { tidy(saved.factors[at].name) }
    var number = at + 1
    while not taken.add(name_key("{stem} {number}")) { number += 1 }
    saved.factors[at].name = "{stem} {number}"
  }

  saved
}
