// Which piece of the board is selected, and which one the keys act on.
//
// A click, a tap or Enter selects a piece, and the bar under the board edits it. Tab reaches a
// piece without selecting it, and the board draws a frame round it. The keys act on whichever of
// those came last, but only while the board still shows it. They never go back to an earlier
// selection, or a Delete that's held too long would take a second piece.
//
// The browser doesn't say why a piece got the focus, so `note` works out whether that was Tab. It
// relies on two things elsewhere. pointer.stet reports each press before the focus moves, and moves
// the focus itself for a finger. views/board.stet cancels the mouse press that a browser makes up
// after a tap, which could focus some other piece.
import ../drawing/grip { Piece }
import ../rules/arrow { Arrow }
import ../rules/diagram { Factor }
import ./choice { choice }
import ./document

live selected = choice<Piece>(piece => piece.is_in(document.current))
live tabbed_to = choice<Piece>(piece => piece.is_in(document.current))

// Whether some other piece has been tabbed to since the selection was made.
var has_tabbed_away = false

// The piece that a pointer last went down on. It gets the focus from that, and again on the way
// back from a dialog or another window, and neither counts as tabbing to it.
var pointed_at: Piece? = none

pub live factor: Factor? = @selected.value?.factor_in(document.current)
pub live link: Arrow? = @selected.value?.arrow_in(document.current)
pub live framed: Piece? = @tabbed_to.value
pub live for_keys: Piece? = if @has_tabbed_away { @framed } else { @framed else @selected.value }

pub type Cue = pointer_down(Piece?) | tab_key | focus(Piece) | blur

pub fn note(cue: Cue) {
  match cue {
    :pointer_down(piece) => @pointed_at = piece
    :tab_key => @pointed_at = none
    :focus(piece) => if @pointed_at != piece {
      @tabbed_to.set(piece)
      (@has_tabbed_away, @pointed_at) = (@selected.value != piece, none)
    }
    :blur => @tabbed_to.set(none)
  }
}

// A piece that's selected with Enter keeps its frame.
pub fn select(piece: Piece) {
  if @framed != piece { @tabbed_to.set(none) }
  @selected.set(piece)
  @has_tabbed_away = false
}

pub fn clear() { @selected.set(none) }
