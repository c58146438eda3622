import ../drawing/geometry { Area }
import ../state/draft

// The field on the board in which a new factor is named.
pub view DraftCard(area: Area) {
  var name = ""

  <foreignObject x={area.left()} y={area.top()} width={area.width} height={area.height}>
    <input
      aria-label="Name the new factor"
      placeholder="Name the factor"
      autocomplete="off"
      autofocus
      value={edit @name}
      on.pointerdown={event.stop_propagation()}
      on.touchstart={event.stop_propagation()}
      on.touchend={event.stop_propagation()}
      on.keydown.enter={draft.finish(@name)}
      on.keydown.escape={draft.abandon()}
      on.blur={draft.finish(@name)}
    />
  </foreignObject>
}
