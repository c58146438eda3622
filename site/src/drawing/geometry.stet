// Points and boxes on the board, where y grows downward.
import ../rules/diagram { Coordinate, board_radius }

pub data Point { x: F64, y: F64 }

pub fn Point.new(x: F64, y: F64) -> Point { Point { x, y } }
pub fn Point.plus(self, other: Point) -> Point { Point(@x + other.x, @y + other.y) }
pub fn Point.minus(self, other: Point) -> Point { Point(@x - other.x, @y - other.y) }
pub fn Point.times(self, factor: F64) -> Point { Point(@x * factor, @y * factor) }
pub fn Point.dot(self, other: Point) -> F64 { @x * other.x + @y * other.y }
pub fn Point.length(self) -> F64 { @dot(self).sqrt() }
pub fn Point.distance_to(self, other: Point) -> F64 { @minus(other).length() }
pub fn Point.turned_left(self) -> Point { Point(@y, -@x) }

// The point that's this share of the way to the other.
pub fn Point.toward(self, other: Point, share: F64) -> Point {
  @plus(other.minus(self).times(share))
}

// A step of length 1 toward the other point, or to the right if they're in the same place.
pub fn Point.direction_to(self, other: Point) -> Point {
  distance = @distance_to(other)
  if distance < 0.001 { Point(1.0, 0.0) } else { other.minus(self).times(1.0 / distance) }
}

// How far it is to the nearest point on the straight line between these two.
pub fn Point.distance_to_line(self, start: Point, end: Point) -> F64 {
  (across, down) = (end.x - start.x, end.y - start.y)
  along = (@x - start.x) * across + (@y - start.y) * down
  share = (along / max(across * across + down * down, 0.001)).clamp(0.0, 1.0)
  @distance_to(Point(start.x + share * across, start.y + share * down))
}

// The nearest place where a factor can be.
pub fn Point.coordinates(self) -> (Coordinate, Coordinate) { (coordinate(@x), coordinate(@y)) }

fn coordinate(value: F64) -> Coordinate {
  value.round().to_int_clamped(-board_radius, board_radius)
}

// The point as an SVG path writes it.
pub fn Point.svg(self) -> Text { "{@x.to_fixed(1)} {@y.to_fixed(1)}" }

pub fn average(points: [Point]) -> Point {
  var total = Point(0.0, 0.0)
  for point in points { total = total.plus(point) }
  total.times(1.0 / F64(max(points.size, 1)))
}

// Whether the point is inside the outline. A ray from an inside point crosses it an odd number of
// times.
pub fn encloses(outline: [Point], point: Point) -> Bool {
  var is_inside = false
  for at, start in outline {
    end = outline[(at + 1) % outline.size]
    if (start.y > point.y) == (end.y > point.y) { continue }
    crossing = start.toward(end, (point.y - start.y) / (end.y - start.y))
    if crossing.x > point.x { is_inside = not is_inside }
  }

  is_inside
}

pub data Area { center: Point, width: F64, height: F64 }

pub fn Area.left(self) -> F64 { @center.x - @width / 2.0 }
pub fn Area.top(self) -> F64 { @center.y - @height / 2.0 }
pub fn Area.right(self) -> F64 { @center.x + @width / 2.0 }
pub fn Area.bottom(self) -> F64 { @center.y + @height / 2.0 }

pub fn Area.corners(self) -> List<Point> { [Point(@left(), @top()), Point(@right(), @bottom())] }

pub fn Area.scaled(self, factor: F64) -> Area {
  Area { center: @center, width: @width * factor, height: @height * factor }
}

pub fn Area.has(self, point: Point) -> Bool {
  (point.x - @center.x).abs() <= @width / 2.0 and (point.y - @center.y).abs() <= @height / 2.0
}

// It's 0 for a point that's inside.
pub fn Area.distance_to(self, point: Point) -> F64 {
  across = (point.x - @center.x).abs() - @width / 2.0
  down = (point.y - @center.y).abs() - @height / 2.0
  Point(max(across, 0.0), max(down, 0.0)).length()
}

pub fn Area.view_box(self) -> Text {
  "{Point(@left(), @top()).svg()} {Point(@width, @height).svg()}"
}

// The smallest area that has all the points, with a margin on each side.
pub fn bounds(points: [Point], margin: F64 = 0.0) -> Area {
  (xs, ys) = (points.map(point => point.x), points.map(point => point.y))
  low = Point(xs.min() else 0.0, ys.min() else 0.0)
  high = Point(xs.max() else 0.0, ys.max() else 0.0)
  Area {
    center: low.toward(high, 0.5),
    width: high.x - low.x + 2.0 * margin,
    height: high.y - low.y + 2.0 * margin,
  }
}
