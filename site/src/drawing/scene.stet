// Lays a diagram out as cards and curves.
import ../rules/arrow { Arrow, FactorId }
import ../rules/diagram { Diagram }
import ./cards { Card }
import ./curves { Curve, bend_through }
import ./geometry { Area, Point, average, bounds }
import ./signs { slide_signs_apart }

pub data Scene { cards: List<Card>, curves: List<Curve> = [], arrow_points: List<Point> = [] }

pub fn Scene.new(diagram: Diagram) -> Scene {
  scene = Scene { cards: diagram.factors.map(factor => Card(factor)) }
  middle = average(scene.cards.map(card => card.area.center))
  var curves = diagram.arrows.map(arrow => {
    scene.route(arrow, middle, is_two_way: diagram.arrow(arrow.to, arrow.from) is not none)
  })

  slide_signs_apart(edit curves, scene.cards)

  // One of a curve's samples is its middle, so only a sign that has slid needs a point of its own.
  slid = curves.filter(curve => curve.sign_share != 0.5).map(curve => curve.sign())
  Scene { ..scene, curves, arrow_points: curves.flat_map(curve => curve.samples()) + slid }
}

// An arrow bows away from the middle of the diagram, which makes loops look round, unless another
// bend is needed to miss a card. Arrows that go both ways each keep to their left.
fn Scene.route(self, arrow: Arrow, middle: Point, is_two_way: Bool) -> Curve {
  (from, to) = (@area_of(arrow.from), @area_of(arrow.to))
  if arrow.bend is some(bend) { return Curve(arrow, from, to, bend) }
  side = if is_two_way or bend_through(from.center, to.center, middle) <= 0 { 1 } else { -1 }
  bends: List<Int> = if is_two_way { [24, 36, 48] } else { [13, -13, 26, -26, 40, -40] }
  for bend in bends {
    curve = Curve(arrow, from, to, bend * side)
    if @is_clear(curve) { return curve }
  }

  Curve(arrow, from, to, bends[0] * side)
}

fn Scene.is_clear(self, curve: Curve) -> Bool {
  points = curve.samples()
  @cards.all(card => {
    card.id == curve.arrow.from
      or card.id == curve.arrow.to
      or points.all(point => card.area.distance_to(point) > 14.0)
  })
}

pub fn Scene.area_of(self, id: FactorId) -> Area {
  @cards.first_where(card => card.id == id)?.area else panic("the factor isn't in the scene")
}

// An area that shows everything. It's never so small that a few cards would look huge.
pub fn Scene.overview(self) -> Area {
  points = @cards.flat_map(card => card.area.corners()) + @arrow_points
  area = bounds(points, margin: 36.0)
  Area { ..area, width: max(area.width, 840.0), height: max(area.height, 680.0) }
}

// A place for a new card. Cards go clockwise round a ring that has the first one at its top, and
// then round wider rings.
pub fn Scene.free_spot(self) -> Point {
  first = @cards.first() else return Point(0.0, 0.0)
  middle = first.area.center.plus(Point(0.0, 230.0))
  var ring = 1
  loop {
    places = 4 + 4 * ring
    for place in 0..places {
      angle = (360.0 * F64(place) / F64(places)).to_radians()
      spot = middle.plus(Point(330.0 * angle.sin(), -230.0 * angle.cos()).times(F64(places) / 8.0))
      if @clearance(spot) > 100.0 { return spot }
    }

    ring += 1
  }
}

// How far it is from this point to the nearest card or arrow.
pub fn Scene.clearance(self, point: Point) -> F64 {
  var least = F64.infinity()
  for card in @cards { least = min(least, card.area.distance_to(point)) }
  for sample in @arrow_points { least = min(least, sample.distance_to(point)) }
  least
}
