// Gives loops the tags and names that a team knows them by, such as "R1 Burnout".
import ./arrow { Arrow, FactorId, tails }
import ./diagram { Diagram }
import ./loops { Kind, kind_of }

pub data Entry {
  key factors: List<FactorId>,
  path: List<Arrow>,
  kind: Kind,
  tag: Text,
  name: Text?,
}

pub fn Entry.title(self) -> Text { @name else "{@kind.label} loop" }

// Numbers the loops of each kind in the order given.
pub fn entries(diagram: Diagram, found: [List<Arrow>]) -> List<Entry> {
  claim result.map(entry => entry.path) == found
  claim every entry in result { entry.kind == kind_of(entry.path) }

  var listed = List<Entry>(), counts = Map<Kind, Int>()
  for path in found {
    (factors, kind) = (tails(path), kind_of(path))
    number = (counts.get(kind) else 0) + 1
    counts[kind] = number
    name = diagram.loop_name(factors)
    listed.push(Entry { factors, path, kind, tag: "{kind.letter}{number}", name })
  }

  listed
}
