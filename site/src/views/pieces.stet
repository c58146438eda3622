// The things that are drawn on the board.
import ../drawing/cards { Card }
import ../drawing/curves { Curve }
import ../drawing/spotlight { Spotlight, tone_of }
import ../rules/sentences { describe_arrow }
import ../state/document
import ../state/reading
import ../state/selection

// SVG has no buttons, so the pieces listen for the keys that would press one.
fn is_press(event: KeyEvent) -> Bool { event.key == "Enter" or event.key == " " }

pub view FactorPiece(card: Card, lit: Spotlight?) {
  area = card.area

  <g
    class="factor"
    class.dim={lit?.reaches(card.id) == false}
    class.selected={selection.factor?.id == card.id}
    role="button"
    tabindex="0"
    on.click={selection.select_factor(card.id)}
    on.keydown={if is_press(event) { selection.select_factor(card.id) }}
    aria-label={card.name}
  >
    <rect x={area.left()} y={area.top()} width={area.width} height={area.height} rx="12"/>
    for at, line in card.lines key at {
      <text class="name" x={area.center.x} y={card.baseline(at)}>{line}</text>
    }
    if lit is some(light) {
      if light.origin == card.id {
        <g class="mark origin">
          <Mark x={area.left()} y={area.top()} symbol={tone_of(light.change).symbol}/>
        </g>
      }
      if light.outcomes.get(card.id) is some(tone) {
        <g class="mark outcome tone-{tone.name}">
          <Mark x={area.left() + area.width} y={area.top()} symbol={tone.symbol}/>
        </g>
      }
    }
  </g>
}

view Mark(x: F64, y: F64, symbol: Str) {
  <circle cx={x} cy={y} r="13"/>
  <text x={x} y={y + 6.0}>{symbol}</text>
}

pub view ArrowPiece(curve: Curve, lit: Spotlight?) {
  arrow = curve.arrow
  band = lit?.tone_on(arrow)

  <g
    class="arrow {arrow.sign.name}"
    class.dim={lit is not none and band is none}
    class.selected={selection.link == arrow}
    role="button"
    tabindex="0"
    on.click={selection.select_arrow(arrow.from, arrow.to)}
    on.keydown={if is_press(event) { selection.select_arrow(arrow.from, arrow.to) }}
    aria-label={describe_arrow(document.current, arrow)}
  >
    if band is some(tone) {
      <path
        class="band tone-{tone.name}"
        class.tracing={reading.current_arrow == arrow}
        class.slow={arrow.is_delayed}
        pathLength="1"
        d={curve.line()}
      />
    }
    <path class="grip" d={curve.line()}/>
    <path class="line" d={curve.line()}/>
    <path class="head" d={curve.head()}/>
    if arrow.is_delayed { <path class="delay" d={curve.delay_mark()}/> }
    <g class="sign" transform="translate({curve.at(0.5).svg()})">
      <circle r="11"/>
      <text y="6">
        if arrow.sign == :same { "+" } else { "−" }
      </text>
    </g>
  </g>
}
