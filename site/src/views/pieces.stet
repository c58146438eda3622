// The things that are drawn on the board.
import ../drawing/captions { baseline }
import ../drawing/cards { Card }
import ../drawing/curves { Curve }
import ../drawing/geometry { Area, bounds }
import ../drawing/grip { Grip }
import ../drawing/markers { Marker }
import ../drawing/spotlight { Spotlight, tone_of }
import ../rules/sentences { describe_arrow }
import ../state/document
import ../state/pointer
import ../state/reading
import ../state/selection
import ../state/study

// SVG has no buttons, so this stands in for one. The board finds a pointer's taps itself, which
// leaves the keys, and the clicks that a screen reader makes.
view SvgButton(grip: Grip, label: Str, children: view(), ...g) {
  <g
    id={pointer.element_of(grip)}
    role="button"
    tabindex="0"
    aria-label={label}
    on.pointerdown={pointer.land_on(grip)}
    on.focus={if grip.piece() is some(piece) { selection.note(:focus(piece)) }}
    on.blur={selection.note(:blur)}
    on.click={if event.click_count == 0 { pointer.tap(grip) }}
    on.keydown.enter={pointer.tap(grip)}
    on.keydown.space={pointer.tap(grip)}
    ...
  >
    children()
  </g>
}

view FocusFrame(around: Area) {
  frame = bounds(around.corners(), margin: 6.0)

  <path
    class="focus-frame"
    d="M {frame.left()} {frame.top()} H {frame.right()} V {frame.bottom()} H {frame.left()} Z"
  />
}

pub view FactorPiece(card: Card, lit: Spotlight?) {
  area = card.area

  // The Goal tab can't go higher without covering an arrow's head, so the name makes room for it.
  drop = if lit?.plan.aims_at(card.id) == true { 6.0 } else { 0.0 }

  <SvgButton
    grip={:on(:factor(card.id))}
    label={card.name}
    class="factor"
    class.dim={lit?.dims_factor(card.id) == true}
    class.selected={selection.factor?.id == card.id}
  >
    <rect x={area.left()} y={area.top()} width={area.width} height={area.height} rx="12"/>
    for at, line in card.lines key at {
      <text class="name" x={area.center.x} y={card.baseline(at) + drop}>{line}</text>
    }
    if selection.framed == :factor(card.id) { <FocusFrame around={area}/> }
    if lit is some(light) { <Marks card={card} light={light}/> }
    <g
      class="handle"
      transform="translate({area.right()} {area.bottom()})"
      on.pointerdown={pointer.land_on(:handle(card.id))}
    >
      <circle r="12"/>
      <path d="M -6 0 H 6 M 1 -5 L 6 0 L 1 5"/>
    </g>
  </SvgButton>
}

// The change that starts at a factor is on its left, and one that arrives there is on its right. A
// goal has a tab on top, which is low enough to cover no arrow's head.
view Marks(card: Card, light: Spotlight) {
  if light.origins.get(card.id) is some(tone) {
    <Mark class="origin" x={card.area.left() + 6.0} y={card.area.center.y} symbol={tone.symbol}/>
  }
  if light.outcomes.get(card.id) is some(tone) {
    <Mark
      class="outcome tone-{tone.name}"
      x={card.area.right() - 6.0}
      y={card.area.center.y}
      symbol={tone.symbol}
    />
  }
  if light.plan.goal is some(goal) and goal.factor == card.id {
    <g class="goal" transform="translate({card.area.center.x} {card.area.top()})">
      <path d="M -23 -4 H 23 A 8 8 0 0 1 23 12 H -23 A 8 8 0 0 1 -23 -4"/>
      <text y="8.5">"Goal {tone_of(goal.direction).symbol}"</text>
    </g>
  }
}

view Mark(x: F64, y: F64, symbol: Str, ...g) {
  <g class="mark" ...>
    <circle cx={x} cy={y} r="13"/>
    <text x={x} y={y + 6.0}>{symbol}</text>
  </g>
}

pub view ArrowPiece(curve: Curve, lit: Spotlight?) {
  arrow = curve.arrow
  band = lit?.tone_on(arrow)
  is_cut = lit?.cuts(arrow) == true

  <SvgButton
    grip={:on(:arrow(arrow.from, arrow.to))}
    label={describe_arrow(document.current, arrow)}
    class="arrow {arrow.sign.name}"
    class.dim={lit?.dims_arrow(arrow) == true}
    class.cut={is_cut}
    aria-description={if is_cut { "The plan stops this arrow from counting." } else { none }}
    class.selected={selection.link == arrow}
  >
    if band is some(tone) {
      <path
        class="band tone-{tone.name}"
        class.tracing={reading.current_arrow == arrow}
        class.slow={arrow.is_delayed}
        pathLength="1"
        d={curve.line()}
      />
    }
    <path class="grip" d={curve.line()}/>
    <path class="line" d={curve.line()}/>
    if is_cut {
      <path class="cross" d={curve.cross()}/>
    } else {
      <path class="head" d={curve.head()}/>
    }
    if arrow.is_delayed { <path class="delay" d={curve.delay_mark()}/> }
    <g class="sign" transform="translate({curve.sign().svg()})">
      <circle r="11"/>
      <text y="6">
        {if arrow.sign == :same { "+" } else { "−" }}
      </text>
    </g>
    if selection.framed == :arrow(arrow.from, arrow.to) {
      <FocusFrame around={curve.sign_area()}/>
    }
  </SvgButton>
}

pub view Sketch(curve: Curve) {
  <g class="sketch same">
    <path class="line" d={curve.line()}/>
    <path class="head" d={curve.head()}/>
  </g>
}

pub view LoopMarker(marker: Marker) {
  entry = marker.entry
  is_dim = study.topic == :loops and reading.entry is some(open) and open.factors != entry.factors

  <SvgButton
    grip={:marker(entry.factors)}
    label="Loop {entry.tag}"
    class="marker tone-{entry.kind.name}"
    class.dim={is_dim}
    transform="translate({marker.center.svg()})"
  >
    <circle r="26"/>
    <path d={marker.ring()}/>
    <text y="5">{entry.tag}</text>
    for at, line in marker.caption key at { <text class="nickname" y={baseline(at)}>{line}</text> }
  </SvgButton>
}
