// The board on which the diagram is drawn.
import extra/gestures
import extra/zoomable/buttons
import ../drawing/framing { button_strip }
import ../drawing/markers { place_markers }
import ../drawing/scene { Scene }
import ../state/camera
import ../state/commands
import ../state/document
import ../state/draft
import ../state/planning
import ../state/pointer
import ../state/reading
import ../state/study
import ../state/tracing
import ./draft_card { DraftCard }
import ./pieces { ArrowPiece, FactorPiece, LoopMarker, Sketch }

pub view Board() {
  <div class="board" on.keydown={commands.press_on_board(event)}>
    <svg
      id="board"
      viewBox={camera.frame.view_box()}
      style.padding-right="{button_strip}px"
      role="group"
      aria-label="Diagram"
      tabindex="-1"
      on.pointerdown={pointer.press(event)}
      on.pointermove={pointer.move(event)}
      on.pointerup={pointer.lift(event)}
      on.pointercancel={pointer.cancel(event)}
      // Otherwise the browser follows a tap with a mouse's press and click. The tap may have moved
      // the board by then, so those would land on another piece, or on the bar under it. It takes
      // both: a touch's end doesn't get here if the tap removes what it landed on, and canceling
      // its start isn't enough for a finger that's just outside the board.
      on.touchstart={event.prevent_default()}
      on.touchend={event.prevent_default()}
      on.wheel.prevent={camera.follow(gestures.wheel(event), event)}
    >
      <Picture/>
      if draft.area is some(area) { <DraftCard key={draft.number} area={area}/> }
    </svg>
    if document.current.factors.is_empty() and draft.area is none {
      <div class="invitation">
        <strong>"Start with the thing that worries you"</strong>
        <p>
          "Double-click anywhere to add it as a factor. Then ask what raises it, and what it leads to."
        </p>
      </div>
    }
    <buttons.Buttons
      can_zoom_in={camera.can_zoom_in}
      can_zoom_out={camera.has_moved}
      on.zoom={camera.zoom(value)}
    />
  </div>
}

view Picture() {
  live drawn = Scene(pointer.preview)
  live lit = match study.topic {
    :build => none
    :loops => reading.lit
    :routes => tracing.lit
    :plan => planning.lit
  }

  if study.topic is :build | :loops {
    for marker in place_markers(@drawn, study.listed) key marker.entry.factors {
      <LoopMarker marker={marker}/>
    }
  }
  for curve in @drawn.curves key (curve.arrow.from, curve.arrow.to) {
    <ArrowPiece curve={curve} lit={@lit}/>
  }
  for card in @drawn.cards { <FactorPiece card={card} lit={@lit}/> }
  if pointer.sketch is some(curve) { <Sketch curve={curve}/> }
}
