// When two factors' names count as the same.
import unicode

// A name as it's kept, with one space between its words and none around them.
pub fn tidy(typed: Str) -> Text { unicode.words(typed).join(" ") }

// Two names have the same key if they differ only in case, in spacing, or in whether an accented
// letter is one character or two. A blank name's key is empty. This isn't `unicode.name_key`, which
// would take "Maße" for "Masse".
pub fn name_key(name: Str) -> Text { unicode.nfc(unicode.lower(tidy(name))) }

test name_key {
  " Error \t RATE\n" => "error rate"
  "Error\u{a0}rate"  => "error rate"
  "CAFE\u{301}"      => "caf\u{e9}"
  "Maße"             => "maße"
  " \u{3000}"        => ""
}
