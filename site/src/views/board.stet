// The board on which the diagram is drawn.
import ../drawing/scene { Scene }
import ../state/document
import ./pieces { ArrowPiece, FactorPiece }

pub view Board() {
  live drawn = Scene(document.diagram)

  <div class="board">
    <svg id="board" viewBox={@drawn.overview().view_box()} role="group" aria-label="Diagram">
      for curve in @drawn.curves key (curve.arrow.from, curve.arrow.to) {
        <ArrowPiece curve={curve}/>
      }
      for card in @drawn.cards { <FactorPiece card={card}/> }
    </svg>
  </div>
}
