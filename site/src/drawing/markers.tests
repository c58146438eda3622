import ../examples
import ../rules/catalog
import ../rules/helpers { tangle }
import ../rules/loops { find_loops }

test "each of the overtime example's markers is in its own loop, and turns the same way" {
  diagram = examples.all()[0]
  markers = place_markers(Scene(diagram), catalog.entries(diagram, find_loops(diagram).paths))
  expect markers.map(marker => marker.is_clockwise) == [true, false, false, true, true]

  // These are the middles of the five gaps between the example's arrows, judged by eye.
  gaps = [(230.0, 250.0), (370.0, 90.0), (200.0, 470.0), (450.0, 270.0), (530.0, 470.0)]
  for at, (x, y) in gaps { expect markers[at].center.distance_to(Point(x, y)) < 90.0 }
}

test "every example shows each of its loops' names whole" {
  diagram = each(examples.all())
  listed = catalog.entries(diagram, find_loops(diagram).paths)
  expect place_markers(Scene(diagram), listed).map(marker => marker.caption.join(" "))
    == listed.map(entry => entry.title())
}

test "only the eight shortest loops are marked" {
  diagram = tangle(12)
  markers = place_markers(Scene(diagram), catalog.entries(diagram, find_loops(diagram, 1000).paths))
  expect markers.map(marker => marker.entry.tag).join(" ") == "R1 R2 R3 R4 R5 R6 R7 R8"
}
