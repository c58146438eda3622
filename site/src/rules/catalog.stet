// Gives loops the tags and names that a team knows them by, such as "R1 Burnout".
import ./arrow { Arrow, FactorId, is_even, tails }
import ./diagram { Diagram }
import ./loops { Kind, kind_of }

pub data Entry {
  key factors: List<FactorId>,
  path: List<Arrow>,
  kind: Kind,
  tag: Text,
  name: Text?,
}

pub fn Entry.title(self) -> Text { @name else "{@kind.label} loop" }

spec fn tag_at(found: [List<Arrow>], at: Int) -> [u8] {
  require 0 <= at < found.size

  earlier = found[..at].count(path => is_even(path))
  if is_even(found[at]) { "R{earlier + 1}" } else { "B{at - earlier + 1}" }
}

// Numbers the loops of each kind in the order given.
pub fn entries(diagram: Diagram, found: [List<Arrow>]) -> List<Entry> {
  claim result.map(entry => entry.path) == found
  claim every entry in result { entry.kind == kind_of(entry.path) }
  claim every entry in result {
    entry.factors == entry.path.map(arrow => arrow.from)
      and entry.name == diagram.loop_name(entry.factors)
  }

  claim every at, entry in result { entry.tag == tag_at(found, at) }

  // When someone says "R2", everyone is looking at the same loop.
  claim every j in 0..result.size {
    every i in 0..j { result[i].tag != result[j].tag }
  }

  var listed = List<Entry>(), counts = Map<Kind, Int>()
  for at, path in found {
    invariant (counts.get(:reinforcing) else 0) == found[..at].count(earlier => is_even(earlier))
    invariant (counts.get(:reinforcing) else 0) + (counts.get(:balancing) else 0) == at
    invariant listed.size == at and every i in 0..at { listed[i].tag == tag_at(found, i) }

    (factors, kind) = (tails(path), kind_of(path))
    number = (counts.get(kind) else 0) + 1
    counts[kind] = number
    name = diagram.loop_name(factors)
    listed.push(Entry { factors, path, kind, tag: "{kind.letter}{number}", name })
  }

  listed
}
