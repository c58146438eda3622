// An arrow is drawn as a quadratic curve from the edge of one card to the edge of another.
import ../rules/arrow { Arrow, Bend }
import ./geometry { Area, Point }

const head_length = 13.0
const card_gap = 5.0

pub data Curve {
  arrow: Arrow,
  bend: Int,
  start: Point,
  control: Point,
  end: Point,
  sign_share: F64 = 0.5,  // How far along it the sign is.
}

// The bend that brings the middle of an arrow closest to this point.
pub fn bend_through(from: Point, to: Point, point: Point) -> Bend {
  offset = point.minus(from).dot(from.direction_to(to).turned_left())
  (100.0 * offset / max(from.distance_to(to), 1.0)).round().to_int_clamped(-100, 100)
}

pub fn Curve.new(arrow: Arrow, from: Area, to: Area, bend: Int) -> Curve {
  (start, end) = (from.center, to.center)

  // A quadratic curve gets half of the way to its control point.
  control = start.toward(end, 0.5).plus(end.minus(start).turned_left().times(F64(bend) / 50.0))
  whole = Curve { arrow, bend, start, control, end }
  whole.between(whole.edge_of(from, inside: 0.0), whole.edge_of(to, inside: 1.0))
}

// Finds where the curve leaves the area by bisection, between one of its ends and its middle.
fn Curve.edge_of(self, area: Area, inside: F64) -> F64 {
  var near = inside, far = 0.5
  for _ in 0..10 {
    halfway = (near + far) / 2.0
    if area.distance_to(@at(halfway)) < card_gap { near = halfway } else { far = halfway }
  }

  far
}

fn Curve.between(self, first: F64, last: F64) -> Curve {
  control = @start.toward(@control, first).toward(@control.toward(@end, first), last)
  Curve { ..self, start: @at(first), control, end: @at(last) }
}

// The point that's this share of the way along.
pub fn Curve.at(self, share: F64) -> Point {
  @start.toward(@control, share).toward(@control.toward(@end, share), share)
}

// The arrow, bowed a little more toward this direction. A push along its length leaves it alone.
pub fn Curve.pushed(self, direction: Point) -> Arrow {
  leftward = @start.direction_to(@end).turned_left().dot(direction)
  if leftward.abs() < 0.25 { return @arrow }
  Arrow { ..@arrow, bend: (@bend + if leftward > 0.0 { 6 } else { -6 }).clamp(-100, 100) }
}

pub fn Curve.sign(self) -> Point { @at(@sign_share) }

// Where the sign could be, from the middle outward, leaving room for the head and any delay mark.
pub fn Curve.sign_shares(self) -> List<F64> {
  length = @start.distance_to(@end)
  (before, after) = (if @arrow.is_delayed { 32.0 } else { 12.0 }, head_length + 12.0)
  var shares: List<F64> = [0.5]
  for step in 1..16 {
    offset = F64(step) / 32.0
    if (0.5 - offset) * length >= before { shares.push(0.5 - offset) }
    if (0.5 - offset) * length >= after { shares.push(0.5 + offset) }
  }

  shares
}

// The square that the arrow's sign fills.
pub fn Curve.sign_area(self) -> Area { Area { center: @sign(), width: 24.0, height: 24.0 } }

pub fn Curve.samples(self) -> List<Point> { List.filled_by(13, step => @at(F64(step) / 12.0)) }

fn Curve.direction_at(self, share: F64) -> Point {
  @start.toward(@control, share).direction_to(@control.toward(@end, share))
}

// The SVG path of the line, which stops inside the head so that the tip stays sharp.
pub fn Curve.line(self) -> Text {
  end = @end.minus(@direction_at(1.0).times(head_length / 2.0))
  "M {@start.svg()} Q {@control.svg()} {end.svg()}"
}

pub fn Curve.head(self) -> Text {
  direction = @direction_at(1.0)
  base = @end.minus(direction.times(head_length))
  wing = direction.turned_left().times(6.0)
  "M {@end.svg()} L {base.plus(wing).svg()} L {base.minus(wing).svg()} Z"
}

// The SVG path of a cross, which takes the head's place on an arrow that has stopped counting. It
// doesn't turn with the arrow, since it could then pass for a plus.
pub fn Curve.cross(self) -> Text {
  "M {@end.minus(@direction_at(1.0).times(10.0)).svg()} m -6 -6 l 12 12 m 0 -12 l -12 12"
}

// The SVG path of the two strokes across the line that mark a delay, just before its sign.
pub fn Curve.delay_mark(self) -> Text {
  length = max(@start.distance_to(@end), 70.0)
  [22.0, 29.0]
    .map(distance => {
      share = @sign_share - distance / length
      reach = @direction_at(share).turned_left().times(9.0)
      "M {@at(share).plus(reach).svg()} L {@at(share).minus(reach).svg()}"
    })
    .join(" ")
}
