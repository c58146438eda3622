// A factor is drawn as a card that's sized to its name.
import ../rules/arrow { FactorId }
import ../rules/diagram { Factor }
import ./geometry { Area, Point }

const line_height = 20.0
const max_line_width = 140.0

pub data Card { key id: FactorId, name: Text, lines: List<Text>, area: Area }

pub fn Card.new(factor: Factor) -> Card {
  lines = wrap(factor.name)
  area = Area {
    center: Point(F64(factor.x), F64(factor.y)),
    width: max(lines.map(line => text_width(line)).max() else 0.0, 30.0) + 44.0,
    height: F64(lines.size) * line_height + 22.0,
  }

  Card { id: factor.id, name: factor.name, lines, area }
}

// The y of the baseline of one of the name's lines.
pub fn Card.baseline(self, line: Int) -> F64 { @area.top() + 27.0 + F64(line) * line_height }

fn wrap(name: Str) -> List<Text> {
  var lines = List<Text>(), line = ""
  for word in name.words() {
    if line.is_empty() {
      line = word
    } else if text_width("{line} {word}") <= max_line_width {
      line.add(" {word}")
    } else {
      lines.push(replace(edit line, word))
    }
  }

  lines + [line]
}

// An estimate for 17px type. Measuring would be exact, but then the layout would need a browser.
pub fn text_width(text: Str) -> F64 {
  var width = 0.0
  for letter in text.chars { width += letter_width(letter) }
  width
}

fn letter_width(letter: Char) -> F64 {
  match letter {
    'i' | 'j' | 'l' | 'I' | 'f' | 't' | 'r' | ' ' | '.' | ',' | '-' => 6.0
    'm' | 'w' | 'M' | 'W' => 15.5
    'A'..='Z' => 12.5
    // From here on, Unicode has mostly square characters: East Asian scripts and emoji.
    else => if letter >= '⺀' { 18.0 } else { 10.2 }
  }
}
