# Causal Loop Workshop

This page helps a team work out why something keeps happening, such as why overtime keeps rising.
You add **factors**, which are things that can rise or fall, and join them with **arrows**. An arrow
pushes the factor at its head the **same** way as the one at its tail, or the **opposite** way, and
it may do so after a delay.

A **loop** is a chain of arrows that comes back to where it started, and a **route** is a chain from
one factor to another. The page finds both, and reads them out as sentences.

- A loop is **reinforcing** if it has an even number of opposite arrows, counting none as even. A
  change comes back round it to add to itself.
- A loop is **balancing** if it has an odd number. A change comes back round it to undo itself.
- One factor's effect on another is **ambiguous** if one route raises it and another lowers it.
  Arrows have no strengths, so only the team can judge which wins.

## Getting started

The page is written in Stet, and has no server. You need `stet`, and Node 22.15 or later. Run this
in the project's folder, and open the address that it prints.

    stet run --watch

To publish the page, run `stet release`, which writes it to site/dist. Stet's pages are
experimental, and this one has only been tried in Chromium.

### An example

The page opens on a finished diagram. These steps build a smaller one.

1. Choose **New**, and then **Blank diagram**. The **Build** tab opens.
2. Under "Add a factor", type Backlog and press Enter. Do the same for Overtime, and then Fatigue.
3. Under "Add an arrow", make the form say each of these in turn, and press **Add arrow**.
   - A rise in Backlog raises Overtime.
   - A rise in Overtime lowers Backlog.
   - A rise in Overtime raises Fatigue, after a delay.
   - A rise in Fatigue raises Backlog.
4. Go to **Loops**. It lists a balancing loop, B1, and a reinforcing one, R1. Open R1 to read it
   out.

   > A rise in Backlog raises Overtime.\
   > A rise in Overtime raises Fatigue, after a delay.\
   > A rise in Fatigue raises Backlog.\
   > So a rise in Backlog comes back as a further rise. The loop feeds on itself.

5. Go to **Routes**, and ask about a rise in Overtime, to Backlog. The answer is **Ambiguous**,
   because "Overtime → Backlog" lowers it and "Overtime → Fatigue → Backlog" raises it. "At first"
   says Lowers, and "Later" says Raises, so overtime helps now and hurts later.

### What else you can do

- **Draw on the board.** Double-click it to add a factor, and drag a factor's blue handle to draw an
  arrow. Select an arrow to make it opposite or delayed, or drag it to bend it. Press `?` to see the
  shortcuts.
- **Study a loop.** You can read it from any of its factors, play it an arrow at a time, or give it
  the team's name for it.
- **Trace one factor.** With no second factor, Routes shows all that a rise raises, lowers and pulls
  both ways.
- **Try a plan.** In **Plan**, choose a *goal*, which is a factor that you want higher or lower, and
  *moves*, which raise, lower or hold other factors. The page says whether they help, what else they
  push, which loops they break, and where else you could act.
- **Merge two factors** that mean the same. Select the spare one, and choose the other under "Merge
  into".
- **Save** a file to open later, an SVG picture, or a handout with the loops and any plan in words.

## What's proved, and what's only tested

    stet prove             # proves the claims
    stet test --scripts    # runs the tests, and the script in test/

The tests take about ten minutes, and need Node and Chromium. Chromium is found on the PATH, or by
`CHROME` or `CHROME_PATH`. **When it's run as root, the script in test/ turns off Chromium's
sandbox,** since Chromium won't start otherwise. It loads only this page and its handout. As root,
`stet test` needs `--no-browser-sandbox` for the same reason.

### Proved

The proofs cover the answers that are worked out, for every diagram. They don't rule out a panic,
where the code stops with an error and gives no answer. It would if it were asked for a sentence
about a factor that isn't in the diagram.

**Loops and routes**

- A loop is reinforcing exactly when it has an even number of opposite arrows. A rise or a fall
  that's followed round it, from any of its factors, comes back the way that its label says.
- Each loop is found once, wherever it starts, and so is each route. Everything that's found is a
  real loop or route, and they're listed shortest first.
- An effect is ambiguous exactly when two of the routes found, within the chosen length, disagree.
  It's never a rise while one of them lowers, or a fall while one of them raises.
- A search misses nothing, unless one more length would take it past its limit of paths. Then it
  reports the length that it finished, and has missed nothing up to there.
- A list of loops, of routes between two factors or of routes to the goal goes without a notice only
  if it's complete. A count of those left out is only called exact if the search finished.
- An effect, a verdict, a timing line, a side effect or a suggestion is flagged for a warning
  exactly when it isn't ambiguous, but would be with the longer routes that the search found.
- A loop's tag is R or B as its signs say, with its number among that kind. No two in a list share
  one.
- A line, such as "Overtime → Backlog", names its first factor and then each arrow's head in turn.
- A story's sentences, a loop's conclusion and the reason for its label say the rise or fall that
  the signs give. So does the verdict's sentence in Routes, which counts each side when routes
  disagree, and the routes when three or more agree.

**The diagram**

- No factor's name counts as blank, or as the same as another's. Every arrow joins two different
  factors of the diagram, and at most one leads from one factor to another. The goal and the moves
  are on factors of the diagram, no factor has two moves, and the goal has none. All of that holds
  after each edit or merge, and of any diagram that's opened.
- Each edit to a factor, an arrow, a loop's name or the plan does what was asked, and changes
  nothing else. A removed factor takes its arrows, its loops' names and its move or the goal with
  it, and no loop through a new factor has a name until it's given one. A factor's new move takes
  its old one's place.
- Such an edit is refused only if it would break a rule above, if a factor's name has more than 60
  characters, or if what it edits has gone. Then it picks a true reason, and changes nothing.
- Once its JSON has been read, a diagram is refused just if two factors share an id, or an arrow
  breaks the rule above. Otherwise it keeps its title, factors and arrows, and a factor is renamed
  just if its name counts as blank or as an earlier one's. All that's dropped is a loop's name, a
  goal or a move that needs a missing factor, a move on the goal, and a factor's later moves.

**Plans**

- A move sets its factor, so arrows into that factor stop counting. A plan's routes are those that
  start at a raised or lowered factor, and enter no factor with a move. A loop is broken exactly
  when one of its factors has a move.
- The verdict goes by the routes found to the goal, within the length, whichever moves they start
  from. The plan helps exactly when one of them helps and none hurts. It hurts in the reverse case,
  is ambiguous when two disagree, and has no route when there are none.
- "At first" goes by the routes with no delay, and "Later" by the rest, as they do in Routes. A side
  effect says what the plan's routes to its factor add up to.
- Each factor that isn't the goal and has no move gets one suggestion under "Where to act". That
  says what its own routes to the goal add up to, counting those that enter no factor with a move.
  Suggestions in the most unbroken listed loops come first.

**Marks on the board**

- With no route open, a factor's mark is ↑ just if one of the routes found to it, within the length,
  raises it and none lowers it. It's ↓ in the reverse case, and ⇅ just if two disagree, whichever
  goal or second factor is chosen.
- So a mark matches that factor's effect in Routes. In Plan it matches the side effect, or for the
  goal, the effect that the verdict goes by.

**Merges**

- Just the spare factor goes. The others keep their names, places and order, and the diagram keeps
  its title.
- Whatever an arrow said of either factor and a third, an arrow says of the merged factor and that
  third, with the same sign and delay. No arrow is made up, a moved one keeps its bend, and those
  that didn't touch the spare factor are unchanged.
- The goal and each move pass to the factor that stands for theirs, and none is added. Unless both
  factors had a move, the moves keep their order.
- Two factors that an opposite arrow joins are never merged, whichever way it points, delayed or
  not, and whether or not a loop takes it. So losing the arrows between them never changes a loop's
  kind.
- A loop that has all its arrows keeps its name, unless the merge ends it or splits it.
- Otherwise a merge is refused only if it isn't given two factors of the diagram, or if the two
  disagree in their arrows, their parts in the plan or their loops' names. Any refusal picks a true
  reason, and changes nothing.

### Only tested

- **That the page shows those answers is only tested,** with their notices and warnings. For
  generated diagrams of five factors, Loops, Routes, Plan, the board's marks and colors, and the
  handout's count are compared with trying every order of the factors.
- Apart from a loop's label and the sentences named above, the word or symbol that stands for an
  answer is only tested. That includes Raises, Helps, Lower and ↑, which timing line each goes on, a
  plan's sentences, "Worse before better", and the words of a notice or a refusal. So are which
  factors get a mark, and that pressing a suggestion adds the move that it advises.
- The last two proofs about merges rely on telling which named loops have all their arrows, and
  which end or split. That step is only tested, and so is that each name is then listed on the right
  loop, and on one of its old kind. Every merge of 300 generated diagrams is compared with redrawing
  the arrows by hand.
- Which names count as blank or as the same is only tested, and so is how a name is tidied.
- Count the rules in the next section as only tested too, and its timings as only measured. The same
  goes for the forms, dragging, Undo, the JSON, the picture and the handout. Chromium measures the
  layout, and its touch screens are emulated.

## The remaining rules and limits

### Factors and their names

- Two names have to differ in more than case, spacing, or how an accent is encoded. Unseen
  characters don't count either, except joiners after a character that isn't ASCII, which can change
  its look.
- Names that only look alike, such as with a Latin and a Cyrillic a, can be typed. So can one that
  only looks blank, such as an empty Braille cell.
- A name that's refused stays in its field, with the reason, and is never saved. On the board and in
  the bar under it, Escape drops whatever has been typed. Selecting something else drops a refused
  rename. Starting another factor on the board drops a refused new name, and gives an empty field
  that takes the typing.
- A title or a name that's being typed is saved as the page is left, unless it would be refused. The
  Build tab's forms add nothing until they're submitted.
- Since two arrows can't go the same way between the same factors, something that helps now and
  hurts later needs a factor through which it hurts, as Fatigue is in the example.
- There's no limit on factors or arrows. A diagram of 200 factors opens in half a second, but one of
  4,000 stalls the page for about 20 seconds.

### Loops and routes

- A loop or a route visits no factor twice. So a route doesn't go round a loop on its way, and a
  verdict leaves feedback out.
- A delay changes the words and the timing lines, and never a label or a verdict.
- A length counts arrows. Loops, Routes and Plan share one chosen length, which starts at 8. The
  page and the handout say how many longer ones that leaves out. If the search stopped, they say "at
  least" that many, or that there may be longer ones.
- A search stops at 30,000 paths. For loops, those are the paths that start at their lowest id,
  whether or not they close. With 30 factors and 100 arrows, it can stop before a length of 8.
- An edit can change a loop's number, but its name stays with it. The field for that name takes 60
  characters. A loop's card gives its kind in words once, as its title or under its name.
- If one of a loop's arrows is deleted, its name *waits* unseen, in saved files too. It comes back
  once an arrow fills the gap, whether that's drawn or comes from a merge, and whatever its sign.
- In Loops, Routes, Plan and the handout, each loop or route has a line, which gives its factors
  from left to right. Each name reads in its own direction, and is saved as it was typed.
- Routes and Plan each have their own open route. It closes if its row goes back under "Show more",
  as it can after an edit or a visit to another tab. The one in Plan also closes when the goal goes
  to another factor, or a factor comes or goes. An open loop stays marked on the board even when its
  row is hidden.

### Plans

- The plan is part of the diagram, in the browser and in files, and each change to it is one Undo. A
  file from before there were plans has none. A plan changes no loop, tag or answer in Loops or
  Routes.
- Moves need no goal. A goal with no moves has the verdict No route, and no side effects are listed.
  "Where to act" then comes first, and taking a suggestion goes to the verdict.
- A plan that hurts at first and helps later is called "Worse before better", and the reverse is
  "Better before worse".
- A side effect's route can pass through the goal. Suggestions that tie keep the diagram's order.
- The moves share one search, and the suggestions share another, which goes back from the goal. Each
  has the whole limit and its own notice, so in a tangle they can stop at different lengths.

### Merges

- The factor that stays becomes selected, and takes the other's place in Routes. If Routes went from
  one to the other, it asks for another factor. An open loop or route through the spare factor
  closes.
- While Routes shows, selecting its first or second factor lets go of that choice. Merging that
  factor takes the choice back, unless something else has been chosen there, or a factor has come or
  gone.
- What both factors say alike is kept once. Of two like arrows, that's the staying factor's own,
  with its bend. Of two like moves, it's the earlier. Two loops that become one keep the name that
  either had.
- The two disagree if their arrows to or from a third factor differ in sign or delay, if one is the
  goal and the other has a move, if their moves differ, or if two loops with different names would
  become one. The page then refuses and says why, so that the team chooses. For an opposite arrow
  between the two, it reads that arrow out, and says to change or delete it first.
- A same-way arrow between the two goes, delayed or not, and a loop that took it is one shorter. A
  loop of just those two ends, and any other loop through both splits in two, so those lose their
  names. The message tells of each such arrow and name.
- A waiting name follows the merge, but never stops it and isn't in the message. It gives way to the
  name of a loop that's drawn, and then to one that was already waiting on the factor that stays.
- A name that's waiting for an arrow between the two is dropped, since that arrow may have been
  opposite. So to keep those loops' names, change an opposite arrow instead of deleting it.
- One Undo brings back the whole diagram, with its loops' names and its plan. Routes and the
  selection aren't part of the diagram, so they stay on the factor that was kept.

### The board

- In Routes and Plan, the board lights the routes to the second factor or the goal, or to every
  factor if there's none, and marks each factor that they enter. While one route or loop is being
  read out, the marks follow it alone.
- An arrow's color goes by the lit routes alone, so a factor can be ⇅ while its lit arrows all
  agree. A color says which way a factor is pushed, and not whether that helps.
- An arrow that has stopped counting is dotted, and ends in a cross. The Goal tab hides neither its
  factor's name nor an arrow's head. The picture has none of a plan's marks.
- A sign is in the middle of its arrow, unless it would overlap another. Then both slide along their
  arrows, where there's room, in the picture too. A delay mark goes with its sign, and a reversed
  arrow keeps its curve.
- The board and the picture mark at most the eight shortest loops, and only those with room inside
  them. A loop's name is wrapped to at most four lines, or shortened with "…", to keep clear of
  cards, arrows, signs, other markers and the edge. With no room, there's only the tag, though the
  list and the handout have the whole name. Widths are estimated, so a rare, very wide character can
  still overrun.
- The whole diagram is fitted beside the zoom buttons, so they cover none of it.

### Keys and touch

- Delete, Backspace, B and the arrow keys act on the factor or arrow that you last tabbed to or
  selected. One that's tabbed to has a dashed frame, and isn't selected until you press Enter. If
  it's deleted, or the focus leaves it unselected, the keys act on nothing, and don't go back to an
  earlier selection. The bar under the board, with its Delete button, always edits what's selected.
- On the board, the arrow keys move a factor or bend an arrow. With Shift, or with nothing to act
  on, they move the view. Each repeat of a held key is one Undo. Each press takes about 0.3 seconds
  with 30 factors, 100 arrows and Plan showing.
- Escape clears the selection, any open loop or route, and the two factors in Routes.
- No shortcut works while a menu is open, or while you're typing in a field.
- A tap selects as a click does, on any screen. A double tap or click acts on what the first of the
  two landed on, even if the board has moved since.
- On a narrow touch screen, the bar under the board can need scrolling sideways.

### Saving and opening

- The browser keeps the one diagram that's open. If it can't, the page says so, and asks before you
  leave.
- Undo goes back 1,000 steps, until you leave the page or change the diagram in another of the
  browser's tabs.
- Opening another diagram asks first, unless this one is blank or an untouched example. Undoing that
  can leave the selection and Routes on other factors.
- A file and the browser's copy are read by one rule. A blank or repeated name is numbered by its
  place, as in "A", "A 2" and "Factor 3", and for a file the page says how many were changed. A long
  name opens as it is.
- A file can be up to 500 KB. A larger one can be saved, with a warning that it won't open.

## The code

| In site/src | What's there |
|-|-|
| rules/ | The search, loops, routes, plans and sentences, with their claims. Start at diagram.stet, which has the rules that every diagram keeps. |
| rules/diagram/ | Opening, editing and merging a diagram. |
| drawing/ | Where cards, arrows and markers go, as plain functions. |
| export/ | The picture and the handout. |
| state/ | The page's vars, and what changes them. Read choice.stet before you keep a factor's id, and selection.stet before you change the keys. |
| views/ | The markup, with its styles and page tests. The tests share their steps in driver.tests. |

The page uses Stet's look, panes, gestures, zoom buttons, undo, tabs, menus, dialogs, toasts,
tooltips, shortcuts, icons and file button. It leaves three parts that might have fitted.

- The frame of **extra/zoomable** is for a picture with edges, and the board has none.
- **extra/data_table** is for columns, and a loop or a route is a card that opens into sentences.
- **widgets/combobox** is for more options than a workshop has factors, so the page has plain
  selects, and a menu for merging.
