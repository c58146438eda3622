// When two factors' names count as the same.
import unicode

// A name as it's kept, with one space between its words and none around them.
pub fn tidy(typed: Str) -> Text { unicode.words(typed).join(" ") }

// Two names have the same key if they differ only in case, in spacing, or in whether an accented
// letter is one character or two. A blank name's key is empty. This isn't `unicode.name_key`, which
// would take "Maße" for "Masse".
fn name_key(name: Str) -> Text { unicode.nfc(unicode.lower(tidy(name))) }

test name_key {
  " Error \t RATE\n" => "error rate"
  "Error\u{a0}rate"  => "error rate"
  "CAFE\u{301}"      => "caf\u{e9}"
  "Maße"             => "maße"
  " \u{3000}"        => ""
}

// What can be seen of a name's key. Each factor's has to be its own, and can't be empty.
pub fn visible_key(name: Str) -> Text { name_key(without_unseen(name_key(name))) }

pub fn without_unseen(name: Str) -> Text {
  var kept = "", may_join = false
  for letter in name.chars {
    // Joiners and tags change how Persian, Indic scripts and emoji look, but not ASCII.
    is_joining = may_join and letter is '\u{200c}' | '\u{200d}' | '\u{e0020}'..='\u{e007f}'
    if is_unseen(letter) and not is_joining { continue }
    kept.push_char(letter)
    may_join = letter > '~'
  }

  kept
}

fn is_unseen(letter: Char) -> Bool {
  letter < ' ' or letter is '\u{7f}'..='\u{9f}' or unicode.is_default_ignorable(letter)
}

test visible_key {
  "fa\u{ad}tigue"              => "fatigue"
  "a \u{200b} b\u{200d}"       => "a b"
  "cafe\u{34f}\u{301}"         => "caf\u{e9}"
  "\u{647}\u{200c}\u{627}"     => "\u{647}\u{200c}\u{627}"
  "\u{1f469}\u{200d}\u{1f52c}" => "\u{1f469}\u{200d}\u{1f52c}"
}
