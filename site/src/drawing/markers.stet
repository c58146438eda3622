// A marker is the small circling arrow that names a loop, inside that loop on the board.
import ../rules/arrow { Arrow }
import ../rules/catalog { Entry }
import ./captions { caption, line_area, line_width }
import ./geometry { Area, Point, average, bounds, encloses }
import ./scene { Scene }

// Any more would bury the diagram. The list has the rest.
const max_markers = 8
const grid_size = 14

pub data Marker { entry: Entry, center: Point, is_clockwise: Bool, caption: List<Text> = [] }

// The SVG path of a ring with an arrowhead, which turns the way that the loop does.
pub fn Marker.ring(self) -> Str {
  if @is_clockwise {
    return "M 16 -13 A 21 21 0 1 1 0 -21 M -6 -26 L 1 -21 L -5 -15"
  }

  "M -16 -13 A 21 21 0 1 0 0 -21 M 6 -26 L -1 -21 L 5 -15"
}

// The ring's arrowhead sticks out at the top.
fn Marker.ring_area(self) -> Area {
  bounds([@center.plus(Point(-23.0, -28.0)), @center.plus(Point(23.0, 23.0))])
}

// Places a marker for each of the first loops, if there's room inside it.
pub fn place_markers(scene: Scene, entries: [Entry]) -> List<Marker> {
  var markers = List<Marker>(), earlier = List<List<Point>>()
  for entry in entries[..min(entries.size, max_markers)] {
    outline = outline_of(scene, entry.path)
    if best_spot(scene, outline, earlier, markers) is some(center) {
      markers.push(Marker { entry, center, is_clockwise: is_clockwise(outline) })
    }

    earlier.push(outline)
  }

  add_captions(scene, edit markers)
  markers
}

// Where two names would meet, the shorter loop's has the room.
fn add_captions(scene: Scene, edit markers: List<Marker>) {
  var taken = scene.cards.map(card => card.area) + scene.curves.map(curve => curve.sign_area())
  taken.append(markers.map(marker => marker.ring_area()))
  for edit marker in markers {
    name = marker.entry.name else continue
    marker.caption = caption(name, marker.center, scene, taken)
    for at, line in marker.caption { taken.push(line_area(marker.center, at, line_width(line))) }
  }
}

// The best spot is roomy, near the middle, and outside the shorter loops that this one overlaps.
fn best_spot(scene: Scene, outline: [Point], earlier: [List<Point>], markers: [Marker]) -> Point? {
  middle = average(outline)
  scored = spots_inside(outline).filter_map(spot => {
    room = scene.clearance(spot)
    if room < 30.0 or markers.any(other => other.center.distance_to(spot) < 80.0) { return none }
    overlaps = earlier.count(other => encloses(other, spot))
    some((spot, min(room, 70.0) - 0.1 * spot.distance_to(middle) - 60.0 * F64(overlaps)))
  })

  scored.max_by(((_, score)) => score)?.0
}

fn spots_inside(outline: [Point]) -> List<Point> {
  area = bounds(outline)
  var spots = List<Point>()
  for row in 1..grid_size {
    for column in 1..grid_size {
      offset = Point(area.width * F64(column), area.height * F64(row)).times(1.0 / F64(grid_size))
      spots.push(Point(area.left(), area.top()).plus(offset))
    }
  }

  spots.filter(spot => encloses(outline, spot))
}

fn outline_of(scene: Scene, path: [Arrow]) -> List<Point> {
  curves =
    path.filter_map(arrow => scene.curves.first_where(it => it.arrow.joins(arrow.from, arrow.to)))
  curves.flat_map(curve => curve.samples())
}

// This is the sign of the outline's area, by the shoelace formula.
fn is_clockwise(outline: [Point]) -> Bool {
  var area = 0.0
  for at, point in outline {
    next = outline[(at + 1) % outline.size]
    area += point.x * next.y - next.x * point.y
  }

  area > 0.0
}
