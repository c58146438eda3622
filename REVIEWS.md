# Reviews

## 2027-01-08, at df271b6

Two bugs, both on touch screens. No wrong loop, label, route, verdict or merge was found.

**Tried,** on the built page in Chromium, with touch by emulation:

- 4,250 random steps, with 496 merges and 197 refusals. After each, the diagram, the loops and their
  names, the verdicts, Undo and Redo were compared with a separate model that tries every path.
- Merging by mouse, touch, typed name, held Enter and double click, and with a name half typed or refused.
- Two tabs, a reload, replacing a diagram and undoing that, and opening the same file twice. A file and a
  browser's copy that were cut short, huge ids, and markup in a name, through to the picture and handout.
- Screens from 320 to 1,400 pixels wide, and diagrams of up to 1,000 factors or 2,000 arrows.

### Bugs

1. **After a tap on a factor, Delete can remove an arrow instead.**
   - Input: open the first example on a touch screen of 768 × 1024 that has a keyboard. Tap the middle of
     Fatigue, and press Delete or Backspace. In Chromium, turn on touch emulation and send real touch
     events. It doesn't happen with a mouse.
   - Right: Fatigue goes. README.md says that those keys act on what you last tabbed to or selected, and
     nothing was tabbed to.
   - Seen: the tap selects Fatigue, the board jumps, and "A rise in Fatigue lowers Focus" gets the dashed
     frame. The key deletes that arrow, and the Burnout loop with it, with no message. Fatigue stays, still
     selected. Undo is the only way back.
   - Of 81 taps spread over the example's cards, the frame went to another piece in 10 at 768 × 1024, 8 at
     820 × 1180, 4 at 360 × 740, and none at 1180 × 820. Before merging was added, at 3841e9b, it was 5, 3,
     0 and 0.
2. **On a narrow touch screen, the bar under the board doesn't fit.** This one is minor.
   - Input: open the first example on a touch screen of 320 × 640, and tap Fatigue.
   - Right: the name, "Trace its effects", "Merge into" and Delete are all in reach. The ticket says that it
     fits on a phone.
   - Seen: Delete runs from 317 to 361 pixels, so the board's pane has to be scrolled sideways to find it.
     At case 7's 360 pixels it can be tapped, but is 1 pixel over the edge, and the pane has a sideways
     scroll bar. So does the tablet in bug 1. With a mouse, it fits at 360.

### For the owner to decide

- **A merge can turn named loops from balancing to reinforcing, and back, without saying so.** In the first
  example, merge Work done into Backlog. Catching up and More hands become reinforcing, and Burnout and
  Exodus balancing. A goal of "Work done higher" becomes "Backlog higher". The message says only that the
  arrow between them was removed. README.md allows this, but an opposite arrow between the two suggests
  that they don't mean the same. Should that be refused, or the changed loops be named?
- **A merge that splits a loop drops its name.** Merge Mistakes into Overtime, and Rework becomes two loops
  with no name. The page says so, and README.md allows it, but the ticket says that a loop through the
  factor that goes keeps its name. Should one of the two keep it?
- **The board can follow a loop that isn't being read out.** With five factors and all 20 arrows, press
  "Show more", open R40, and go to Build and back. The row and its sentences are gone, but the board is
  still dimmed and marked for it. A route closes in that case. Should a loop?
- **A name can still look blank, or like another.** "Fаtigue" with a Cyrillic а is accepted beside Fatigue,
  and so is a name that's just a blank Braille cell (U+2800). Should they be refused?
