// What on the board can be selected, and what a pointer can take hold of.
import ../rules/arrow { Arrow, FactorId }
import ../rules/diagram { Diagram, Factor }

// A piece is what can be selected, and what the keys can act on.
pub type Piece = factor(FactorId) | arrow(FactorId, FactorId)

pub fn Piece.factor_in(self, diagram: Diagram) -> Factor? {
  if self is :factor(id) { diagram.factor(id) } else { none }
}

pub fn Piece.arrow_in(self, diagram: Diagram) -> Arrow? {
  if self is :arrow(from, to) { diagram.arrow(from, to) } else { none }
}

pub fn Piece.is_in(self, diagram: Diagram) -> Bool {
  @factor_in(diagram) is not none or @arrow_in(diagram) is not none
}

// What a press landed on. A factor's handle is where a new arrow is pulled from, and a marker
// stands for the loop through its factors.
pub type Grip = background | on(Piece) | handle(FactorId) | marker(List<FactorId>)

pub fn Grip.piece(self) -> Piece? {
  match self {
    :on(piece) => piece
    :handle(id) => :factor(id)
    :background | :marker(_) => none
  }
}
