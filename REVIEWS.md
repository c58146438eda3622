# Reviews

## 2027-01-08, at df271b6

Two bugs, both on touch screens. No wrong loop, label, route, verdict or merge was found.

**Tried,** on the built page in Chromium, with touch by emulation:

- 4,250 random steps, with 496 merges and 197 refusals. After each, the diagram, the loops and their
  names, the verdicts, Undo and Redo were compared with a separate model that tries every path.
- Merging by mouse, touch, typed name, held Enter and double click, and with a name half typed or refused.
- Two tabs, a reload, replacing a diagram and undoing that, and opening the same file twice. A file and a
  browser's copy that were cut short, huge ids, and markup in a name, through to the picture and handout.
- Screens from 320 to 1,400 pixels wide, and diagrams of up to 1,000 factors or 2,000 arrows.

### Bugs

1. **After a tap on a factor, Delete can remove an arrow instead.**
   - Input: open the first example on a touch screen of 768 × 1024 that has a keyboard. Tap the middle of
     Fatigue, and press Delete or Backspace. In Chromium, turn on touch emulation and send real touch
     events. It doesn't happen with a mouse.
   - Right: Fatigue goes. README.md says that those keys act on what you last tabbed to or selected, and
     nothing was tabbed to.
   - Seen: the tap selects Fatigue, the board jumps, and "A rise in Fatigue lowers Focus" gets the dashed
     frame. The key deletes that arrow, and the Burnout loop with it, with no message. Fatigue stays, still
     selected. Undo is the only way back.
   - Of 81 taps spread over the example's cards, the frame went to another piece in 10 at 768 × 1024, 8 at
     820 × 1180, 4 at 360 × 740, and none at 1180 × 820. Before merging was added, at 3841e9b, it was 5, 3,
     0 and 0.
2. **On a narrow touch screen, the bar under the board doesn't fit.** This one is minor.
   - Input: open the first example on a touch screen of 320 × 640, and tap Fatigue.
   - Right: the name, "Trace its effects", "Merge into" and Delete are all in reach. The ticket says that it
     fits on a phone.
   - Seen: Delete runs from 317 to 361 pixels, so the board's pane has to be scrolled sideways to find it.
     At case 7's 360 pixels it can be tapped, but is 1 pixel over the edge, and the pane has a sideways
     scroll bar. So does the tablet in bug 1. With a mouse, it fits at 360.

### For the owner to decide

- **A merge can turn named loops from balancing to reinforcing, and back, without saying so.** In the first
  example, merge Work done into Backlog. Catching up and More hands become reinforcing, and Burnout and
  Exodus balancing. A goal of "Work done higher" becomes "Backlog higher". The message says only that the
  arrow between them was removed. README.md allows this, but an opposite arrow between the two suggests
  that they don't mean the same. Should that be refused, or the changed loops be named?
- **A merge that splits a loop drops its name.** Merge Mistakes into Overtime, and Rework becomes two loops
  with no name. The page says so, and README.md allows it, but the ticket says that a loop through the
  factor that goes keeps its name. Should one of the two keep it?
- **The board can follow a loop that isn't being read out.** With five factors and all 20 arrows, press
  "Show more", open R40, and go to Build and back. The row and its sentences are gone, but the board is
  still dimmed and marked for it. A route closes in that case. Should a loop?
- **A name can still look blank, or like another.** "Fаtigue" with a Cyrillic а is accepted beside Fatigue,
  and so is a name that's just a blank Braille cell (U+2800). Should they be refused?

## 2027-01-08, at 8a30603

Two more bugs. This review looked where the one above didn't. No code has changed since that one, so its
bugs and questions are still open.

**Tried,** on the built page in Chromium:

- Names in Hebrew, Arabic and Chinese, long names laid out by Build, an input method's Enter and Escape,
  and pasted control characters, through to the picture.
- Naming a new factor on the board: refused, interrupted, and left by a reload. Keys in menus, dialogs and
  selects. Editing and merging a loop while it plays, and leaving a loop's name half typed.
- Storage that's full or blocked, and going Back to the page after another tab's edit. A file with a byte
  order mark, and a handout opened as a diagram.
- Double taps, drawing by touch, a pinch or Escape during a drag, a phone on its side, and dark mode.
- 4,200 random clicks, drags and keys, in six runs. None caused an error, and each run's factors and arrows
  survived a reload. Their answers weren't compared with a model.

### Bugs

1. **After a new factor's name is refused, the next one's typing runs shortcuts, and can delete a factor.**
   - Input: in the first example, double-click the empty board, type "Fatigue" and press Enter. It's refused
     as taken. Leave it, and drag the blue handle of Focus to an empty place. Type "Team mp", and press
     Backspace to correct the slip.
   - Right: the field at the new arrow's head takes the typing and reads "Team m", as it would with no
     refusal before it. Nothing is deleted.
   - Seen: the field moves there, still says "Fatigue", and gets none of the keys. The space selects Focus,
     and Backspace deletes it, with its two arrows and the Burnout loop. No message says so.
   - A second double-click in place of the drag goes wrong too. Typing "Training" and Enter then opens
     Build, and adds a factor called "ing" somewhere else.
2. **With Arabic or Hebrew names, a loop's or a route's line shows its arrows backward.**
   - Input: in the first example, rename Fatigue to إرهاق and Mistakes to أخطاء. Read R1 in Loops, following
     the arrows as they're drawn.
   - Right: Overtime leads to the renamed Fatigue, then to the renamed Mistakes, then to Backlog, as on the
     board. These names are accepted, and README.md limits no script.
   - Seen: the two change places, and the arrow between them still points right. So the line shows
     Overtime → (Mistakes) → (Fatigue) → Backlog, and the diagram has none of those three arrows.
   - With three Hebrew names in a ring, the route 1 → 2 → 3 shows as 3 → 2 → 1 in Routes, Plan and the
     handout, and the loop as 1 → 3 → 2 → 1. The verdict is right. So is the order of the characters, so
     this shows only in a screenshot, or by measuring where the names are.

### For the owner to decide

- **Backspace in the Save or New menu deletes the selected factor.** Select Fatigue, open Save, type "pi" to
  reach Picture, and press Backspace. Fatigue goes, with three of the five loops and no message, and the
  menu stays open. README.md allows it, but "Merge into" ignores that key. Should these menus too?
- **Undoing a replacement passes the selection and Routes to unrelated factors.** From the first example,
  open the one on roads. In Routes, click Congestion and then Cars on the road, and Undo. Mistakes is
  selected, and Routes goes from Overtime to Mistakes. Should they be cleared, as when a diagram is opened?
- **A held arrow key uses one Undo for each repeat.** Thirty repeats took thirty Undos. At that rate, about
  half a minute of holding would use all 1,000, though "Replace this diagram?" says that Undo brings the old
  one back until you leave the page. Should a held key be one step, as a drag is?
- **Nudging a factor is slow in a tangle.** With 30 factors, 100 arrows and Plan showing, each press of an
  arrow key took 0.3 seconds, against 0.04 with 20 factors and 40 arrows. Is that size worth speeding up?
