// Lays a diagram out as cards and curves.
import ../rules/arrow { Arrow, FactorId }
import ../rules/diagram { Diagram }
import ./cards { Card }
import ./curves { Curve, bend_through }
import ./geometry { Area, Point, average, bounds }

pub data Scene { cards: List<Card>, curves: List<Curve> = [] }

pub fn Scene.new(diagram: Diagram) -> Scene {
  scene = Scene { cards: diagram.factors.map(factor => Card(factor)) }
  middle = average(scene.cards.map(card => card.area.center))
  curves = diagram.arrows.map(arrow => {
    scene.route(arrow, middle, is_two_way: diagram.arrow(arrow.to, arrow.from) is not none)
  })

  Scene { ..scene, curves }
}

// An arrow bows away from the middle of the diagram, which makes loops look round, unless another
// bend is needed to miss a card. Arrows that go both ways each keep to their left.
fn Scene.route(self, arrow: Arrow, middle: Point, is_two_way: Bool) -> Curve {
  (from, to) = (@area_of(arrow.from), @area_of(arrow.to))
  if arrow.bend is some(bend) { return Curve(arrow, from, to, bend) }
  side = if is_two_way or bend_through(from.center, to.center, middle) <= 0 { 1 } else { -1 }
  bends: List<Int> = if is_two_way { [24, 36, 48] } else { [13, -13, 26, -26, 40, -40] }
  for bend in bends {
    curve = Curve(arrow, from, to, bend * side)
    if @is_clear(curve) { return curve }
  }

  Curve(arrow, from, to, bends[0] * side)
}

fn Scene.is_clear(self, curve: Curve) -> Bool {
  points = curve.samples()
  @cards.all(card => {
    card.id == curve.arrow.from
      or card.id == curve.arrow.to
      or points.all(point => card.area.distance_to(point) > 14.0)
  })
}

pub fn Scene.area_of(self, id: FactorId) -> Area {
  @cards.first_where(card => card.id == id)?.area else panic("the factor isn't in the scene")
}

// An area that shows everything. It's never so small that a few cards would look huge.
pub fn Scene.overview(self) -> Area {
  points = @cards.flat_map(card => card.area.corners()) + @curves.flat_map(curve => curve.samples())
  area = bounds(points, margin: 50.0)
  Area { ..area, width: max(area.width, 760.0), height: max(area.height, 560.0) }
}
