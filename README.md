# Causal Loop Workshop

A page for drawing what raises or lowers what. It finds the feedback loops, classes them, reads them
out as sentences, and shows where one change pulls both ways. It opens on an example: why does
overtime keep rising?

It's written in Stet and has no server. Stet's pages are experimental, and this one has only been
tried in Chromium.

    stet run --watch    # serves the page, and needs Node 22.15 or later
    stet prove          # proves the claims
    stet test           # runs the tests, some of them in Chromium, and with --scripts those in test/
    stet release        # writes the site to site/dist

## Using it

- **Draw.** Double-click the board to add a factor, and drag its blue handle to draw an arrow. Select
  an arrow to make it opposite or delayed, or drag it to bend it. The **Build** tab adds factors and
  arrows from the keyboard, and `?` lists the shortcuts. On the board, the arrow keys move or bend what
  you last tabbed to or selected. With Shift, or if there's nothing to move, they move the view.
- **Merge** two factors that mean the same. Select the spare one, and choose the other under "Merge into".
- **Loops** lists the loops up to the length that you choose. Open one to read it from any of its
  factors, play it an arrow at a time, or give it the team's name for it.
- **Routes** takes one factor, and shows what a rise in it raises, lowers and pulls both ways. Choose
  a second to see each route between them, and whether those agree, at first and later.
- **Plan** takes a goal, which is a factor that you want higher or lower, and moves that raise, lower or
  hold other factors. It says whether they help, at first and later, what else they push, which loops
  they break, and where else you could act.
- **Save** gives a file to open later, an SVG picture, or a handout with the loops and any plan in words.
  The browser also keeps the one diagram that's open. If it can't, the page says so, and asks before you
  leave. Undo goes back 1,000 steps, until you leave the page or change the diagram in another tab.

## The rules of a merge

- The selected factor goes. The chosen one stays, with its own name and place, and becomes selected. It
  takes over the other's arrows, its loops' names, its goal or its move, and its place in Routes.
- Whatever an arrow said of either factor and a third, an arrow says of the merged factor and that third,
  with the same sign and delay.
- Two factors that move opposite ways don't mean the same. So a merge is refused if an opposite arrow joins
  them, in either direction, delayed or not, and whether or not a loop takes it. The refusal reads that arrow
  out, and says to change or delete it first.
- A loop that keeps its name stays reinforcing, or stays balancing. A loop that the merge splits loses its name.
- One Undo brings back the whole diagram, with its loops' names and its plan. Routes and the selection
  aren't part of the diagram, so they stay on the factor that was kept.

The tickets left these open, and their owner may want them otherwise.

- **What both factors say alike is kept once.** Of two like arrows, that's the staying factor's own, with
  its bend. Of two like moves, it's the earlier. Two loops that become one keep the name that either had.
- **Where they disagree, the merge is refused,** says why, and changes nothing, so that the team chooses:
  - Their arrows to a third factor, or from one, differ in sign or delay.
  - One is the goal and the other has a move, or they have different moves.
  - Two loops with different names would become one.
- **A same-way arrow between the two goes,** delayed or not, since a factor can't point at itself. A
  loop that took that arrow is one shorter, and keeps its name. A loop of just those two ends, and any other
  loop through both splits in two, so those lose their names. The message tells of each such arrow and name.
- A name that's waiting for a deleted arrow follows the merge too. It can't be seen, so it never stops a
  merge and isn't in the message. It gives way to the name of a loop that's drawn, and then to one that was
  already waiting on the factor that stays. If the merge puts another arrow in the deleted one's place, the
  name comes back whatever that arrow's sign, as it would if the arrow were drawn again.
- A name that's waiting for an arrow between the two is dropped, since that arrow may have been opposite. So to
  keep those loops' names through the merge, change the arrow instead of deleting it.
- While Routes shows, selecting its first or second factor lets go of that choice. A merge of that factor
  takes the choice back, unless something else has been chosen there, or a factor has come or gone.
- A moved arrow keeps its bend. An open loop or route through the factor that goes closes. If Routes went
  from one of the two to the other, it now has the same factor twice, and asks for another.

## The rules of a plan

- A factor has at most one move, and the goal has none. A new move replaces the factor's old one, in its
  place. A move on the goal is refused, and so is a goal that has a move. Moves need no goal.
- A move sets its factor, so arrows into that factor stop counting. A plan's route starts at a raised or
  lowered factor, and enters no factor that has a move. A loop through such a factor is broken.
- The verdict is Helps or Hurts if all the routes found to the goal do, Ambiguous if any two disagree,
  and No route if there are none. "At first" judges those with no delay, and "Later" the rest. Timing
  never changes the verdict.
- Where to act judges each other factor by its routes to the goal that enter no factor with a move. In
  each group, the factor in the most unbroken listed loops comes first, and ties keep the diagram's order.
- No route is left out without a notice. There's a warning wherever longer routes would make a verdict, a
  timing line, a side effect or a suggestion ambiguous.
- A plan changes no factor, arrow, loop, tag or answer in Routes.
- The plan is part of the diagram, in the browser and in files, and each change is one Undo. A deleted
  factor takes its move or the goal with it. Reading drops a goal or a move on a missing factor, a move
  on the goal, and a factor's second move. An older diagram has no plan.

## What a mark goes by

In Routes and Plan, the board lights the routes to the second factor or the goal, or to every factor if
there's none. A factor that they enter is marked ↑ for raised, ↓ for lowered or ⇅ for pulled both ways.

- A mark says what all the routes found to its factor, within the chosen length, add up to, whether or not
  they're lit. In Plan that's its group under Side effects, or for the goal, the way that the verdict says
  it's pushed. In Routes it's the factor's group when no second factor is chosen.
- An arrow's color goes by the lit routes alone, so a factor can be ⇅ while its lit arrows all agree.
- While one route or loop is being read out, the marks follow it alone. An open route closes if its row
  goes back under "Show more", as it can after an edit or a visit to another tab.

## The rules that it keeps

The proofs cover the answers that are worked out, for every diagram. That the page shows those answers is
only tested. So is the word or symbol that stands for an answer, such as Raises, Helps, Lower or ↑, except
for a loop's label and the sentences that are named below.

These are **proved** of loops, routes and edits, in site/src/rules.

- A loop is reinforcing exactly when it has an even number of opposite arrows. A change that's followed
  round it, from any factor and in either direction, comes back the way that its label says.
- Each loop is found once, wherever it starts. Everything that's found is a loop, and none of the chosen
  length or less is missed, as far as the search got.
- The same goes for the routes between two factors. Both come shortest first.
- An effect is ambiguous exactly when two of the routes found disagree. It's never a rise while one of
  them lowers, or a fall while one of them raises. If it would be ambiguous with the longer routes that
  the search found, it's flagged for a warning.
- A search gets all the way, unless one more length would take it past its limit of paths. Then it
  reports the length that it finished, and has missed nothing up to there.
- A list goes without a notice only if it has every loop in the diagram, or every route between the two
  factors. A count of those left out is only called exact if the search finished.
- Each sentence of a story, a loop's conclusion and the reason for its label say the rise or fall that
  the arrows' signs give. So does the verdict's sentence in Routes, which counts each side when routes
  disagree, and the routes when three or more agree.
- A loop's or a route's line names the factor that it starts from, and then each arrow's effect in turn.
- A loop's tag is R or B as its signs say, with its number among that kind. No two in a list share one.
- No factor's name counts as blank, or as the same as another's. Every arrow joins two different factors
  of the diagram, and at most one leads from one factor to another. That holds after each edit, and of any
  diagram that's read.
- No name or plan keeps a diagram from opening. Once its JSON has been read, it's refused just if two factors
  share an id, or an arrow breaks the rule above. Otherwise it keeps its title, factors and arrows, and a
  factor is renamed just if its name counts as blank or taken. A loop's name is dropped just if the loop
  goes through a factor that the diagram doesn't have.
- No loop through a new factor has a name until it's given one.
- Each edit to a factor, an arrow or a loop's name does what was asked, and changes nothing else. A removed
  factor takes its arrows, its loops' names and its move or the goal with it. Merges have their own list.
- Such an edit is refused only if it would break one of those rules, if a factor's name is too long, blank
  or taken, or if what it edits has gone. Then it picks a true reason, and changes nothing.

These are **proved** of a merge.

- The rules above on factors' names and arrows still hold. No factor has two moves, and the goal has none.
- Whatever an arrow said of either factor and a third, an arrow says of the merged factor and that third.
  No arrow is made up, and those that didn't touch the factor that goes are still there, unchanged.
- It's always refused if an opposite arrow joins the two. So taking the arrows between them out of a loop
  never changes its kind. That each name is then on a loop of its old kind is only tested.
- Just that factor goes. The others keep their names, places and order, and the diagram keeps its title.
- The goal and each move pass to the factor that stands for theirs, and none is added. Unless both factors
  had a move, the moves keep their order.
- A loop that has all its arrows keeps its name, unless the merge ends it or splits it.
- A merge is refused only if it isn't given two factors of the diagram, if an opposite arrow joins them, or
  if their arrows, their parts in the plan or their loops' names disagree. Then it picks a true reason, and
  changes nothing.

The last two rely on a step that's only tested: telling which named loops have all their arrows, and which
of those through both factors end or split.

These are **proved** of a plan.

- Its goal and moves are on factors of the diagram, no factor has two moves, and the goal has none.
  Setting or removing one does just that, and changes no factor, arrow or name. Setting one is refused
  just if it would break that rule. Opening a diagram drops just what "The rules of a plan" says.
- Its routes start at a raised or lowered factor, and enter no factor with a move. Each is found once,
  shortest first, and none is missed, as far as the search got. Those to the goal go without a notice
  only if all of them are listed.
- The verdict goes by the routes found to the goal, within the length. The plan helps exactly when one of
  those helps and none hurts. It hurts in the reverse case, and is ambiguous exactly when two disagree,
  whichever moves they start from.
- "At first" and "Later" each go by their own routes. It's proved which way those push the goal, and only
  tested that this is then called Helps or Hurts, on the right line.
- A side effect and a suggestion each say what their own routes add up to. That pressing a suggestion adds
  the move that it advises is only tested.
- Each of those answers is flagged for a warning exactly when it isn't ambiguous, but would be with the
  longer routes that the search found.
- The suggestions' routes are those to the goal that enter no factor with a move, and none is missed, as
  far as that search got. Each factor that isn't the goal and has no move gets one suggestion.
- Suggestions in the most unbroken loops come first, counting only the loops that are listed. A loop is
  broken exactly when one of its factors has a move.

These are **proved** of the board's marks in Routes and Plan, with no route open. Which factors get one is
only tested.

- A mark is ↑ just if one of the routes found to its factor, within the length, raises it and none lowers
  it. It's ↓ in the reverse case, and ⇅ just if two disagree, whichever goal or second factor is chosen.
- A mark matches the effect that Routes works out for its factor. In Plan it matches the side effect, or
  for the goal, the effect that the verdict goes by.

The proofs don't rule out a panic, where the code stops with an error and gives no answer. It would if it
were asked for a sentence about a factor that isn't in the diagram.

These are **only tested**:

- That the page passes the right diagram, factors and length to those functions, and shows their answers,
  notices and warnings. For generated diagrams of five factors, its lists, labels, verdicts, warnings
  and counts, and the handout's count, are compared with those from trying every order of the factors.
- The same for the Plan tab: its verdict, timing, routes, side effects, suggestions, warnings and counts.
- The same for the board in Routes and Plan: which factors are marked and how, with a route open and with
  none, and how many arrows have each color.
- A plan's sentences, "Worse before better" and its reverse, the order of suggestions that tie, and that
  Loops and Routes show the same with a plan as without one.
- That a merge's loops are listed under the right names. Every merge of 300 generated diagrams is compared
  with redrawing the arrows by hand. Also the names that are waiting, which of two like arrows or moves
  stays, the messages, the menu, the selection and Routes afterward, and that one Undo takes a merge back.
- That the limit is 30,000 paths. For loops, those are the paths that start at their lowest id, whether
  or not they close.
- Which names count as blank or as the same, and how a name is tidied.
- Where a line's names come on the screen, which Chromium measures on the page and in the handout, for names
  in both directions. Also the line's count of arrows and delays.
- The words of a notice or a refusal, and the limit on a loop's name, which only its field keeps.
- A loop's marks on the board, the legend, the drawing, the signs that slide, and the bend of a reversed arrow.
- That nothing cuts a loop's name, and that the zoom buttons cover nothing. Chromium measures that on the
  board, for generated diagrams, and the picture is checked to have the same lines.
- That the Goal tab leaves a gap above its factor's name, and hides the head of no arrow into it. Chromium
  measures that too.
- Which piece the keys act on, after random mixes of clicks, drags and tabbing, and after a tap on each piece
  of the first example on four touch screens. Those are emulated.
- That no shortcut works in a menu, and that a name's field gets the keys however the last one was left.
- The forms, keys, dragging, undo, saving, the JSON itself, the picture and the handout.
- Which number a mended name gets, and the page's count of the names that were changed.

## Where the brief was silent

- A length counts arrows. Loops, routes and the plan share one chosen length, which starts at 8. The page and the
  handout say how many longer ones that leaves out. If the search stopped, they say "at least" that
  many, or that there may be longer ones. The page warns of each effect that those would make ambiguous.
- The search stops at 30,000 paths, and says so. With 30 factors and 100 arrows, that can be before the
  usual length of 8.
- A plan's moves share one search, and the suggestions share another, which goes back from the goal. Each
  has the whole limit and its own notice, so in a tangle they can stop at different lengths.
- A side effect's route can pass through the goal. A goal with no moves has the verdict No route, and no
  side effects are listed. Where to act then comes first, and taking a suggestion goes to the verdict.
- In Plan, as in Routes, a color says which way a factor is pushed, and not whether that helps. An arrow
  that has stopped counting is dotted, and ends in a cross. The picture has none of a plan's marks.
- There's no limit on factors or arrows. A diagram of 200 factors opens in half a second, but one of
  4,000 stalls the page for about 20 seconds.
- A loop or a route visits no factor twice. So a route doesn't go round a loop on its way, and a verdict
  leaves feedback out.
- A factor can't point at itself, and two arrows can't go the same way between the same two factors. If
  something helps now and hurts later, name the factor through which it hurts.
- A delay changes the words, and never a label or a verdict.
- Loops are numbered shortest first, so an edit can change a loop's number. Its name stays with it.
  A name also outlasts the deletion of one of the loop's arrows. It stays in saved files, and comes back
  if the arrow is drawn again.
- A loop's or a route's line gives its factors from left to right, in the order that the arrows take them,
  in Loops, Routes, Plan and the handout. Each name reads in its own direction, and is saved as it was typed.
- A loop's card gives its kind in words once: as its title, or under its name if it has one.
- A name that's typed has at most 60 characters. Two factors' names have to differ in more than case,
  spacing, or how an accent is encoded. Unseen characters don't count either, except joiners after a
  character that isn't ASCII, which can change how it looks.
- A rename that's refused stays in its field, with the reason, and is never saved. Selecting something
  else drops it, and Escape drops whatever has been typed there.
- A new factor's name that's refused stays in its field on the board. Starting another factor drops it, and
  gives an empty field that takes the typing.
- A title or a name that's being typed is saved as the page is left, unless it would be refused. The
  Build tab's forms add nothing until they're submitted.
- A file and the browser's copy are read by one rule. A name that typing would refuse as blank or taken
  is numbered by its place, as in "A", "A 2" and "Factor 3", and the first of two like names stays. For a
  file, the page says how many were changed. A long name opens as it is.
- A file can be up to 500 KB. A larger one can be saved, with a warning that it won't open.
- Delete, Backspace, B and the arrow keys act on the factor or arrow that you last tabbed to or selected.
  One that's tabbed to has a dashed frame, and isn't selected until you press Enter. If it's deleted, or the
  focus leaves it unselected, the keys act on no piece, and don't go back to an earlier selection. The bar
  under the board, with its Delete button, always edits what's selected.
- No shortcut works while a menu is open, or while you're typing in a field.
- A tap selects as a click does, on any screen. A double tap or click acts on what the first of the two
  landed on, even if the board has moved since.
- Opening another diagram asks first, unless this one is blank or an untouched example.
- A sign is in the middle of its arrow, unless it would overlap another sign there. Then both slide along
  their arrows, where there's room, on the board and in the picture. A delay mark goes with its sign.
- The whole diagram is fitted beside the zoom buttons, so they cover none of it.
- The board marks at most the eight shortest loops, and only those with room inside them. Under its tag,
  a loop's name is wrapped to at most four lines, or shortened with "…", to keep clear of cards, arrows,
  signs, other markers and the edge. With no room, there's only the tag. The picture does the same, and
  the list and the handout have the whole name. Widths are estimated, so a rare, very wide character can
  still overrun.

## Limits

- Names that only look alike, such as with a Latin and a Cyrillic a, can be typed. So can one that only looks
  blank, such as an empty Braille cell.
- An open loop stays marked on the board when its row goes back under "Show more".
- Undoing the replacement of a diagram can leave the selection and Routes on other factors.
- Each repeat of a held arrow key is one Undo. Nudging is slow in a tangle: about 0.3 seconds a press, with
  30 factors, 100 arrows and Plan showing.
- On a narrow touch screen, the bar under the board can need scrolling sideways.

## The code

| In site/src | |
|-|-|
| rules/ | The diagram, the search, loops, routes, plans, merges and sentences, with the claims |
| drawing/ | Where cards, arrows and markers go, as plain functions |
| export/ | The picture and the handout |
| state/ | The page's vars, and what changes them |
| views/ | The markup, with its styles and page tests beside it |

It uses Stet's look, panes, gestures, zoom buttons, undo, tabs, menus, dialogs, toasts, tooltips,
shortcuts, icons and file button. It leaves three parts that might have fitted:

- **extra/zoomable's frame** is for a picture with edges, and the board has none.
- **extra/data_table** is for columns, and a loop or a route is a card that opens into sentences.
- **widgets/combobox** is for more options than a workshop has factors, so the page has plain selects, and a
  menu for merging.
