# Causal Loop Workshop

A page for drawing what raises or lowers what. It finds the feedback loops, classes them, reads them
out as sentences, and shows where one change pulls both ways. It opens on an example: why does
overtime keep rising?

It's written in Stet and has no server. Stet's pages are experimental, and this one has only been
tried in Chromium.

    stet run --watch    # serves the page, and needs Node 22.15 or later
    stet prove          # proves the claims
    stet test           # runs the tests, some of them in Chromium
    stet release        # writes the site to site/dist

## Using it

- **Draw.** Double-click the board to add a factor, and drag its blue handle to draw an arrow. Select
  an arrow to make it opposite or delayed, or drag it to bend it. The **Build** tab adds factors and
  arrows from the keyboard, and `?` lists the shortcuts.
- **Loops** lists the loops up to the length that you choose. Open one to read it from any of its
  factors, play it an arrow at a time, or give it the team's name for it.
- **Routes** takes one factor, and shows what a rise in it raises, lowers and pulls both ways. Choose
  a second to see each route between them, and whether those agree.
- **Save** gives a file to open later, an SVG picture, or a handout with the loops in words. The
  browser also keeps the one diagram that's open. Undo lasts until you leave the page, or change the
  diagram in another tab.

## The rules that it keeps

These are **proved**, for every diagram, of the functions in site/src/rules.

- A loop is reinforcing exactly when it has an even number of opposite arrows. A change that's followed
  round it, from any factor and in either direction, comes back the way that its label says.
- Each loop is found once, wherever it starts. Everything that's found is a loop, and none of the chosen
  length or less is missed, as far as the search got.
- The same goes for the routes between two factors.
- An effect is ambiguous exactly when two of the routes found disagree. It's never called a rise while
  one of them lowers, or a fall while one of them raises.
- A search gets all the way, unless it has more than 30,000 paths to look through. Then it reports a
  length, and has missed nothing up to that length.
- Every arrow joins two different factors of the diagram, and at most one leads from one factor to
  another. That's proved of each edit, and checked each time that a saved diagram is read.

The proofs are about calls that return, and don't rule out a panic. These are **only tested**:

- That the page passes the right diagram, factors and length to those functions, shows their answers,
  and warns when a search stopped short.
- The sentences, the order and numbers of the loops, the marks on the board, and the drawing.
- Editing, dragging, naming, undo, saving, the picture and the handout.

The tests also compare the search with one that tries every order of five factors.

## Where the brief was silent

- A length counts arrows. Loops and routes share one chosen length, which starts at 8. The page says how
  many longer ones that leaves out, and warns if those would make the effect between two factors
  ambiguous.
- A loop or a route visits no factor twice. So a route doesn't go round a loop on its way, and a verdict
  leaves feedback out.
- A factor can't point at itself, and two arrows can't go the same way between the same two factors. If
  something helps now and hurts later, name the factor through which it hurts.
- A delay changes the words, and never a label or a verdict.
- Loops are numbered shortest first, so an edit can change a loop's number. Its name stays with it.
- A name that's typed has at most 60 characters, and two factors can't be given the same one, in any
  case. A file can be up to 500 KB.
- The board marks at most the eight shortest loops, and only those with room inside them.

## The code

| In site/src | |
|-|-|
| rules/ | The diagram, the search, loops, routes and sentences, with the claims |
| drawing/ | Where cards, arrows and markers go, as plain functions |
| export/ | The picture and the handout |
| state/ | The page's vars, and what changes them |
| views/ | The markup, with its styles and page tests beside it |

It uses Stet's look, panes, gestures, zoom buttons, undo, tabs, menus, dialogs, toasts, tooltips,
shortcuts, icons and file button. It leaves three parts that might have fitted:

- **extra/zoomable's frame** is for a picture with edges, and the board has none.
- **extra/data_table** is for columns, and a loop is a card that opens into sentences.
- **widgets/combobox** is for more options than a workshop has factors, so the page has plain selects.
