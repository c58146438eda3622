import markup
import ../rules/arrow { Arrow }
import ../rules/diagram { Diagram }
import ../rules/sentences { itinerary }

// A loop's or a route's factors from left to right, whichever way each name is written.
pub fn write_line(diagram: Diagram, path: [Arrow]) -> Html {
  var stops = List<Html>()
  for at, name in itinerary(diagram, path) {
    stops.push("{if at > 0 { " → " } else { "" }}<bdi>{name}</bdi>")
  }

  "{stops}"
}
