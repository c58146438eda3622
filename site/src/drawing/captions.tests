// An "a" is 9.5 wide, a space 5 and "…" 16.
test "a name is wrapped, then shortened, then left out, as its room shrinks" {
  expect fit("aa aa aa", [80.0, 80.0]) == ["aa aa aa"]
  expect fit("aa aa aa", [50.0, 25.0]) == ["aa aa", "aa"]
  expect fit("aa aa aa", [40.0, 40.0]) == ["aa", "aa…"]
  expect fit("aa aa aa", [65.0, -5.0, 65.0]) == ["aa aa…"]
  expect fit("aaaaaaaa", [50.0, 200.0]) == ["aaa…"]
  expect fit("aa aa aa", [10.0, 200.0]) == []
  expect fit(" ", [80.0]) == []
}

const pieces: List<Text> = [
  "a",
  "I",
  "WWW",
  " ",
  " ",
  "e\u{301}",
  "残",
  "\u{1f469}\u{200d}\u{1f52c}",
]

test "each line fits, and a name that isn't whole says so" (picks: List<u8>, sizes: List<u8>) {
  name = picks.map(pick => pieces[pick % pieces.size]).join("")
  widths = sizes.map(size => F64(size))
  lines = fit(name, widths)
  for at, line in lines { expect line_width(line) <= widths[at] + 0.001 }
  (shown, whole) = (lines.join(" "), unicode.words(name).join(" "))
  match shown.strip_suffix("…") {
    some(start) => expect start != "" and start != whole and whole.starts_with(start)
    none => expect shown == whole or shown == ""
  }
}
