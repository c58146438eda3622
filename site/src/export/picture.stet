// The diagram as an SVG file. Its colors are attributes, since programs for slides often ignore
// styles.
import markup
import ../drawing/captions { baseline }
import ../drawing/cards { Card }
import ../drawing/curves { Curve }
import ../drawing/markers { Marker, place_markers }
import ../drawing/scene { Scene }
import ../rules/catalog { Entry }
import ../rules/diagram { Diagram }

pub fn draw(diagram: Diagram, loops: [Entry]) -> Html {
  drawn = Scene(diagram)
  markers = place_markers(drawn, loops)
  frame = drawn.overview()
  pieces = markers.map(draw_marker) + drawn.curves.map(draw_arrow) + drawn.cards.map(draw_card)
  """
    <svg xmlns="http://www.w3.org/2000/svg" viewBox="{frame.view_box()}"
      font-family="Helvetica, Arial, sans-serif" font-size="17" font-weight="bold" text-anchor="middle">
    {pieces}
    </svg>
    """
}

fn draw_card(card: Card) -> Html {
  area = card.area
  var lines = List<Html>()
  for at, line in card.lines {
    lines.push("<text x='{area.center.x}' y='{card.baseline(at)}' fill='#29251f'>{line}</text>")
  }

  """
    <rect x="{area.left()}" y="{area.top()}" width="{area.width}" height="{area.height}" rx="12"
      fill="white" stroke="#a8a399"/>{lines}
    """
}

fn draw_arrow(curve: Curve) -> Html {
  (color, sign) = if curve.arrow.sign == :same { ("#3d679e", "+") } else { ("#c0344d", "−") }
  delay = if curve.arrow.is_delayed { curve.delay_mark() } else { "" }
  place = curve.sign()
  """
    <path d="{curve.line()} {delay}" fill="none" stroke="{color}" stroke-width="2.25"/>
    <path d="{curve.head()}" fill="{color}"/>
    <circle cx="{place.x}" cy="{place.y}" r="11" fill="white" stroke="{color}" stroke-width="1.75"/>
    <text x="{place.x}" y="{place.y + 6.0}" fill="{color}">{sign}</text>
    """
}

fn draw_marker(marker: Marker) -> Html {
  color = if marker.entry.kind == :reinforcing { "#b84e08" } else { "#0b7a75" }
  var lines = List<Html>()
  for at, line in marker.caption {
    lines.push("<text y='{baseline(at)}' font-weight='normal' font-style='italic'>{line}</text>")
  }

  """
    <g transform="translate({marker.center.svg()})" fill="{color}" font-size="15">
      <path d="{marker.ring()}" fill="none" stroke="{color}" stroke-width="2.25"/>
      <text y="5">{marker.entry.tag}</text>
      {lines}
    </g>
    """
}
