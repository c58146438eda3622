// A caption is as much of a loop's name as fits under its marker.
import unicode
import ./geometry { Area, Point, bounds }
import ./scene { Scene }

const max_lines = 4
const line_height = 18.0

// What's kept clear at each end of a line, which is enough for the marks on a card's edge.
const gap = 8.0

// How far one of a caption's baselines is below its marker's center.
pub fn baseline(line: Int) -> F64 { 41.0 + F64(line) * line_height }

// What a line covers, from just above its accents to just below its descenders.
pub fn line_area(marker: Point, line: Int, width: F64) -> Area {
  Area { center: marker.plus(Point(0.0, baseline(line) - 5.0)), width, height: 24.0 }
}

// The lines of this name that keep clear of the arrows, the board's edge and all that's `taken`.
pub fn caption(name: Str, marker: Point, scene: Scene, taken: [Area]) -> List<Text> {
  edge = scene.overview()
  widths = List.filled_by(max_lines, line => {
    row = line_area(marker, line, 0.0)
    if row.bottom() > edge.bottom() { return 0.0 }
    var reach = min(marker.x - edge.left(), edge.right() - marker.x)
    for other in taken + scene.curves.flat_map(curve => parts_level_with(row, curve.samples())) {
      if other.bottom() >= row.top() and other.top() <= row.bottom() {
        reach = min(reach, (other.center.x - marker.x).abs() - other.width / 2.0)
      }
    }

    2.0 * (reach - gap)
  })

  fit(name, widths)
}

// A box round each stretch of this path that's at the height of the row.
fn parts_level_with(row: Area, path: [Point]) -> List<Area> {
  var parts = List<Area>()
  for at in 1..path.size {
    (start, end) = (path[at - 1], path[at])
    if max(start.y, end.y) < row.top() or min(start.y, end.y) > row.bottom() { continue }
    parts.push(bounds([start, end].map(point => {
      y = point.y.clamp(row.top(), row.bottom())
      if y == point.y { point } else { start.toward(end, (y - start.y) / (end.y - start.y)) }
    })))
  }

  parts
}

// Wraps a name into lines of these widths. It ends in "…" at the first word that has no place.
fn fit(name: Str, widths: [F64]) -> List<Text> {
  words = unicode.words(name)
  var lines = List<Text>(), start = 0
  for at, width in widths {
    end = start + count_fitting(words[start..], width)
    if end > start and end == words.size { return lines + [words[start..].join(" ")] }
    if end == start or at + 1 == widths.size or not can_start(words[end..], widths[at + 1]) {
      if shortened(words[start..].join(" "), width) is some(line) { lines.push(line) }
      break
    }

    lines.push(words[start..end].join(" "))
    start = end
  }

  lines
}

fn count_fitting(words: [Str], width: F64) -> Int {
  var room = width + line_width(" ")
  for at, word in words {
    room -= line_width(" {word}")
    if room < 0.0 { return at }
  }

  words.size
}

// Whether a line has room for the first of these words, and for the "…" that may have to follow.
fn can_start(words: [Str], width: F64) -> Bool {
  count_fitting(words, if words.size == 1 { width } else { width - line_width("…") }) > 0
}

// This is none if there's no room for even one letter.
fn shortened(text: Str, width: F64) -> Text? {
  var kept = "", room = width - line_width("…")
  for letter in unicode.graphemes(text) {
    room -= line_width(letter)
    if room < 0.0 { break }
    kept.add(letter)
  }

  if kept.is_empty() { none } else { "{kept.trim()}…" }
}

// An estimate for 16px italics. It errs on the wide side, since the font depends on the device, and
// a caption has no card round it to take up the difference.
pub fn line_width(text: Str) -> F64 {
  var width = 0.0
  for letter in unicode.nfd(text).chars {
    width += match letter {
      'i' | 'j' | 'l' | ' ' | '.' | ',' | '\'' | '’' => 5.0
      'f' | 'r' | 't' | 'I' | '-' => 6.5
      _ if "mwMW@%&…æœωжмтфшщыюљњ".chars.has(letter) => 16.0
      'a'..='z' => 9.5
      '!'..='~' => 12.5
      _ if unicode.char_width(letter) == 0 => 0.0
      _ if unicode.is_punctuation_or_symbol(letter) => 21.0
      // The alphabets that come before India's in Unicode are about as wide as ours.
      _ if letter < '\u{900}' and not unicode.is_upper(letter) => 11.0
      else => 18.0
    }
  }

  width
}
