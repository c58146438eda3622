// The things that are drawn on the board.
import ../drawing/cards { Card }
import ../drawing/curves { Curve }
import ../rules/sentences { describe_arrow }
import ../state/document

pub view FactorPiece(card: Card) {
  area = card.area

  <g class="factor" role="img" aria-label={card.name}>
    <rect x={area.left()} y={area.top()} width={area.width} height={area.height} rx="12"/>
    for at, line in card.lines key at {
      <text class="name" x={area.center.x} y={card.baseline(at)}>{line}</text>
    }
  </g>
}

pub view ArrowPiece(curve: Curve) {
  arrow = curve.arrow

  <g
    class="arrow {arrow.sign.name}"
    role="img"
    aria-label={describe_arrow(document.diagram, arrow)}
  >
    <path class="line" d={curve.line()}/>
    <path class="head" d={curve.head()}/>
    if arrow.is_delayed { <path class="delay" d={curve.delay_mark()}/> }
    <g class="sign" transform="translate({curve.at(0.5).svg()})">
      <circle r="11"/>
      <text y="6">
        if arrow.sign == :same { "+" } else { "−" }
      </text>
    </g>
  </g>
}
