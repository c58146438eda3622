import ../drawing/cards { text_width }
import ../examples
import ../rules/catalog
import ../rules/helpers { Link, linked, sketch }
import ../rules/loops { find_loops }

test "the picture has each sign and delay, and a name can't become markup" {
  var diagram = sketch("A+B B-C~ C-A")
  diagram.rename_factor(0, "<b>R&D")
  text = draw(diagram, []).text()
  expect text.contains(">&lt;b&gt;R&amp;D</text>")
  expect text.split_text(">−<").list().size == 3 and text.split_text(">+<").list().size == 2
  expect Scene(diagram).curves.map(curve => text.contains(curve.delay_mark()))
    == [false, true, false]
}

// The tags of the loops whose names run past either side of the picture.
fn cut_off(diagram: Diagram) -> List<Text> {
  listed = catalog.entries(diagram, find_loops(diagram).paths)
  text = draw(diagram, listed).text()
  view_box = text.split_text(`viewBox="`).list()[1].cut('"').0
  numbers = view_box.words().list().filter_map(word => word.to_float())
  (left, right) = (numbers[0], numbers[0] + numbers[2])
  place_markers(Scene(diagram), listed).filter_map(marker => {
    // A name is in 15px type, and the estimate is for 17px.
    reach = (try marker.caption.map(line => text_width(line)).max()) * 15.0 / 17.0 / 2.0
    if left <= marker.center.x - reach and marker.center.x + reach <= right { return none }
    some(marker.entry.tag)
  })
}

test "a long name of a loop at the edge doesn't run off the picture" {
  var diagram = copy examples.all()[2]
  diagram.name_loop([3, 5], "We hire more support staff whenever the queue gets too long")
  expect cut_off(diagram) == []
}

type NameLength = Int where 1 <= it <= 60

test "no loop's name runs off the picture, wherever it is" (links: List<Link>, size: NameLength) {
  var diagram = linked(links)
  for entry in catalog.entries(diagram, find_loops(diagram).paths) {
    diagram.name_loop(entry.factors, "W".repeat(size))
  }

  expect cut_off(diagram) == []
}
