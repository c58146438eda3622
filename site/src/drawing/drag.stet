// What dragging a piece of the board does to the diagram.
import ../rules/arrow { Arrow, FactorId }
import ../rules/diagram { Diagram }
import ./cards { Card }
import ./curves { Curve, bend_through }
import ./geometry { Area, Point }
import ./grip { Grip }

pub data Drag { grip: Grip, start: Point, now: Point }

// Another tab can remove a piece while it's held, so any of these lookups may find nothing.
fn area_of(diagram: Diagram, id: FactorId) -> Area? { Card(try diagram.factor(id)).area }

// Moves the factor or bends the arrow that's held.
pub fn Drag.apply(self, edit diagram: Diagram) {
  match @grip {
    :on(:factor(id)) => {
      area = area_of(diagram, id) else return
      (x, y) = area.center.plus(@now.minus(@start)).coordinates()
      diagram.move_factor(id, x, y)
    }
    :on(:arrow(from, to)) => {
      held = diagram.arrow(from, to) else return
      (some(tail), some(head)) = (area_of(diagram, from), area_of(diagram, to)) else return
      diagram.update_arrow(Arrow { ..held, bend: bend_through(tail.center, head.center, @now) })
    }
    else => {}
  }
}

// The factor that the pointer is on, or very near.
pub fn Drag.factor_under(self, diagram: Diagram) -> FactorId? {
  diagram.factors.last_where(factor => Card(factor).area.distance_to(@now) < 16.0)?.id
}

// The arrow that's being pulled from a handle. It snaps to the factor that it would join.
pub fn Drag.sketch(self, diagram: Diagram) -> Curve? {
  :handle(from) = @grip else return none
  head = match @factor_under(diagram) {
    some(id) if id == from => return none
    some(id) => try area_of(diagram, id)
    none => Area { center: @now, width: 0.0, height: 0.0 }
  }

  sketch_to(diagram, from, head)
}

// An arrow that isn't in the diagram yet.
pub fn sketch_to(diagram: Diagram, from: FactorId, head: Area) -> Curve? {
  Curve(Arrow { from, to: from, sign: :same }, try area_of(diagram, from), head, bend: 8)
}
