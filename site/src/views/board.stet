// The board on which the diagram is drawn.
import ../drawing/scene { Scene }
import ../state/document
import ../state/reading
import ../state/study
import ../state/tracing
import ./pieces { ArrowPiece, FactorPiece }

pub view Board() {
  live drawn = Scene(document.current)
  live lit = match study.topic {
    :build => none
    :loops => reading.lit
    :routes => tracing.lit
  }

  <div class="board">
    <svg id="board" viewBox={@drawn.overview().view_box()} role="group" aria-label="Diagram">
      for curve in @drawn.curves key (curve.arrow.from, curve.arrow.to) {
        <ArrowPiece curve={curve} lit={@lit}/>
      }
      for card in @drawn.cards { <FactorPiece card={card} lit={@lit}/> }
    </svg>
  </div>
}
