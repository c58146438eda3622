import ../rules/arrow { Arrow }
import ../rules/sentences { itinerary }
import ../state/document

// A loop's or a route's factors from left to right, whichever way each name is written.
pub view PathLine(path: [Arrow]) {
  for at, name in itinerary(document.current, path) key at {
    if at > 0 { " → " }
    <bdi>{name}</bdi>
  }
}
