# Two Grids, One River

A game for one or two. Foursquare is laid out in squares and Hexley in hexagons, by surveyors who
couldn't even agree on north. Each town has 24 moves in which to get its streets across the river.

It's a page of HTML and SVG, written in Stet. Stet's pages are experimental, and this one has only
been tried in Chromium.

    stet run --watch    # serves it, and prints its address
    stet prove          # proves the rules
    stet test           # runs the tests, many of them in Chromium
    stet release        # writes the site to site/dist

## How to play

1. **Grow streets from the wells.** A street that steps onto a quay from inland starts half a bridge,
   which you can swing 12° either way. You see what will come of it before you build. Clicking or
   tapping another buoy only chooses that aim and previews it, and clicking or tapping the chosen one
   builds it. Pointing never changes an aim.
2. **Meet it from the other bank.** Arrows show where you could. Halves whose tips are within 6 m are
   measured, and get the first of these joints that fits. If none does, both become fishing piers.

   | Joint | Gap | Angle | Rise |
   |-|-|-|-|
   | Kink | up to 1.2 m | up to 25° | up to 0.4 m |
   | Stair | up to 2.5 m | up to 25° | 0.5 to 1.5 m |
   | Pavilion | up to 4.0 m | up to 50° | up to 0.8 m |

3. **Build houses beside the streets.** A house scores 2 for each kind of joint that it can walk to,
   even by way of the far bank. Point at one to see its route and its points.
4. **Let them trade.** With every move, a house that has a route comes closer to borrowing the far
   bank's awning, wing and roof, which are worth 1 each. It's quickest beside a bridge.

New game offers 999 rivers. Friends take a town each, and three moves a turn, at one screen or by
sending each other Copy link. The game is saved in the browser, and any move can be undone. On the
map, the arrow keys move and swing, Enter builds or clears, and S, H and C choose the tools.

With any tool, if pointing has taken the notebook to a plot other than the focused one, Enter or Space
makes no move. It only brings the notebook and the map back to the focused plot, and a second press
acts there. Otherwise one press acts, and that includes while aiming.

## Clearing a house

The third tool, Clear, pulls down a house that a player built. Red dots show which can go, and pointing
at one says what it scores now, which is what clearing it gives up.

- It takes one of that town's 24 moves, in its own turn, and the remaining houses then trade.
- The house's points and features go with it. Its plot is empty again, and a new house there starts
  with no goods.
- Nothing else can be cleared, not even the six starting houses, and the notebook says why.
- **A house can't be cleared if a commission that's met would no longer be.** A commission has to pay
  once, and just when its words are true. It's judged after the move's trade, so the house can go if
  enough others count by then. Progress short of a goal can fall.
- Saves and links write the move as `x` and the plot, as in `xE6`.
- Arrows and suggested joints treat a standing house as in the way, though it could be cleared.

## Commissions

New game has a "With commissions" box, which is ticked whenever it opens. The town councils then set
three tasks. River n gets bridge commission n mod 3, pier commission (n div 3) mod 3, and house
commission (n div 9) mod 3. Rivers 38, 282, 497, 515, 542, 576 and 851 are cramped, so they get river
19's. On every river, one game can meet all three.

| Kind | Name | What it takes |
|-|-|-|
| Bridge 0 | Matching pair | 2 bridges with the same joint |
| Bridge 1 | Ring road | 2 bridges whose quays are linked on each bank, by that bank's own streets |
| Bridge 2 | Edge of town | 1 bridge from either town's first or last quay |
| Pier 0 | Anglers' club | 3 piers whose quays have a route across |
| Pier 1 | Fish market | 5 houses that score, each touching some pier's quay |
| Pier 2 | Still water | 2 towns that each have a pier's quay somewhere between two bridges' quays |
| House 0 | Old town | 6 starting houses that have each borrowed a feature |
| House 1 | Back lanes | 8 houses that score, in the columns furthest from the water |
| House 2 | Cosmopolitans | 14 houses that have borrowed all three features |

- Progress is that count, up to its goal, and nothing counts twice. The first two count the largest
  such group, and in a tie the one with the oldest bridge.
- They're judged after each move's trade. A waiting half counts as a pier once the last move has made
  it one.
- One that's met adds 40 points, 20 to each town's share, whoever moved. The six titles then start at
  0, 1, 110, 200, 280 and 330, in place of 0, 1, 90, 160, 220 and 260.
- Point at one, focus it or tap it to mark what counts toward it. The notebook says which a move would
  newly meet, and making that move announces them. Reloading, Undo and links announce nothing.
- Such a game is saved and linked with a `c` after its river, as in `1c.alone.sC5`, which is a different
  game from `1.alone.sC5`. A first visit's game has no commissions.

## Keeping and sharing a game

- The browser keeps one game, with no Redo. So Undo, New game and opening another game's link are
  final. A copied link is the way to keep another game. New game warns first if any move has been
  made, even in a finished game. In any window of at least 320 pixels each way, the whole warning
  stays in view above the choices, which scroll to the one that has the focus. Toasts and other
  notices are hidden meanwhile, since they could cover either.
- A link opens with no question over a save that can't be opened. A notice over the title then says
  so, and that a copy is kept. It stays until it's dismissed, the game changes in any tab, or the page
  is reloaded.
- Friends are trusted, and no browser is tied to a town. Either can play the other's turn or undo it,
  and a link doesn't show who made each move.
- A link that's opened first thing after a crash may give way to the recovered game, and then has to
  be opened again.

## Where the brief was silent

- A new half that could join several takes the one with the smallest gap, and the older in a tie.
- Aiming starts on a quay's middle aim, or the downstream of the middle two. If that one doesn't join
  and another does, it starts on the joining aim that's the fewest swings away, upstream in a tie.
- A half that faces nothing waits, and becomes a pier if it's still waiting when the game ends.
- An aim isn't offered if it would cross a half from its own bank, end within 3 m of that one's tip,
  or leave the map. A pier keeps the whole of its lane.
- Streets on neighboring plots always connect. A route is across once it reaches the far quay.
- Each move, a house buys 4 goods if it's beside a bridge's quay, and one fewer for each further
  street on its shortest route, down to 1. It borrows a feature for every 24, up to three.
- The notebook only suggests a joint if there's room for it, and the moves to build it. Once all
  three are built, it suggests linking the streets only while some house can't walk to all three.
- A commission marks all that fits its words, even past its goal. Fish market marks the houses. Still
  water marks every pier that lies between two bridges, though a town counts only once.
- In a wide window the commissions are above the map, and in a narrow one they're under the notebook.
  A commission that's tapped stays marked until the focus moves on.
- The zoom buttons have a strip of their own, under the map or to its right, so that no button covers
  a plot until the map is zoomed in. In a narrow window a toast, with its ×, can still lie over the map.
- A bridge is as old as the move that joined it.
- A street on a quay only foretells a commission once it's being aimed, since the aim decides.
- A save or a link is a river's number and a list of moves, so a river's land must stay as it is.
  Rivers 63, 158, 166, 406, 497, 507, 509, 664 and 967 each have one grove fewer than the rest, so
  that every river has room for all three joints. Games saved before those were felled still open.

## What's proved

These rules hold in every game. Their claims are in site/src/rules, in the files named.

**The proofs stop at the page.** That it shows what the rules say, and plays the move that you meant,
is only tested. The proofs also take as given each river's land, which plots touch, and where each
street's three aims end. They don't rule out a panic or a hang.

- **A move is allowed just when the rules allow it:** in turn, and within its town's 24 moves.
  Building needs an empty plot. A street has to touch another, and on a quay it has to come from
  inland, with an aim that there's room for. A move that's refused changes nothing (game.stet).
- **A house that a player built can be cleared, and nothing else can.** It's refused if it would lose
  a commission that's met (game.stet). That commissions forbid no other clearing is only tested.
- **Clearing removes just the chosen house, and costs its town just one move.** The plot is empty
  again, and every other house, street, half and bridge stays. The starting houses always stand
  (game.stet).
- **Every street on a quay has just one half bridge,** at that quay's height (game.stet).
- **A half joins at most one partner,** which is from the other bank, and a pier is never part of a
  bridge (river.stet).
- **A new half joins the nearest waiting half that fits,** and the older in a tie. It only looks at
  those whose tips are within 6 m along the river, with no bridge in between. If there are some and
  none fits, it misses the nearest (river.stet).
- **Bridges never cross.** Of any two, one is upstream of the other at both quays, at both tips and
  all the way between. Two halves from the same bank are at least 3 m apart along the river, at both
  ends (river.stet). That they don't cross as they're drawn is only tested.
- **The gap, angle and rise decide the joint,** just as in the table, and a closer fit never turns a
  joint into a miss (joint.stet).
- **The rules pick a first aim that joins, if any of the aims that they're given does.** It's the
  nearest such aim to the middle one (river.stet). That they're given the quay's aims, in order, is
  only tested.
- **A move builds just the half that's aimed at that moment, and the bridge in that aim's preview.**
  It changes no other bridge (game.stet).
- **Until the last move, only a hopeless miss makes piers,** and just the two that were previewed.
  The last move leaves no half waiting (game.stet).
- **A house scores if it has a route across, and only then.** A route is an unbroken chain of
  streets, however long, from beside the house to a finished bridge. The house gets 2 for each kind
  of joint that it can walk to, and 1 for each feature (game.stet, routes.stet, trade.stet). Only a
  bridge crosses the water (grid.stet).
- **The scores add up.** The total and each town's share are their houses' points, plus 40 for each
  commission that's met, 20 to each town. Nothing scores without a bridge (game.stet).
- **Each move, every house trades at the rate for its shortest route,** and one with no route buys
  nothing. A new house starts with no goods. A house that's left standing never loses a feature, or
  gains two in one move (game.stet).
- **A commission is met just when its words are true of the game** (progress.stet). No house or pier
  counts twice toward it (game.stet, river.stet).
- **A commission pays once, and as previewed.** A river's three are all different (commissions.stet).
  One that's met stays met after any move, even a clearing, though Undo can take it back. A move's
  preview lists just those that it newly meets (game.stet).

## What's only tested

- That plots touch just when their drawings share an edge. As they're drawn, no two halves that are
  allowed together cross, and nor do a random game's joints.
- That a player can build each joint on all 999 rivers, by making the moves, and all three together
  in one game. That random games can be finished.
- Which commissions a game gets, and the titles' scores. Progress short of a goal, and which
  bridges, piers and houses are marked, are compared with a slow model.
- That a commission forbids no more clearings than it has to. The proof shares the code that looks a
  move ahead, so tests compare it with the slow model, in the same games without their commissions.
- That one game can meet all three commissions on each of the 999 rivers, alone and with a friend. A
  planner proposes the moves, or on 35 rivers they're written out, and the rules then play them.
- That saves keep their meaning. Tests pin every river's land, every aim, and ten whole games.
- That the hints and the suggested joints are just those that can be played without clearing, in
  random games that are played alone.
- Saving, Undo and links. It's proved that a replay holds just the moves that it was given
  (record.stet), but writing and reading the text is only tested. So is the rule that a tab doesn't
  save over a game that it hasn't shown. The test of a crash only imitates one.
- All that the page shows and does. For every joint and outcome, that includes that each buoy's sign
  is what its own aim builds, and that a joint is drawn as its own kind. On a phone 390 pixels wide,
  each quay's height is at least 9 pixels high, and inside its plot.
- That only a click, a tap or a key changes an aim, and that a half is built at the aim on show.
  That a key makes no move on one plot while the notebook is on another.
- That New game's warning and its focus are in view, in windows down to 320 by 320. A phone's
  on-screen keyboard hasn't been tried.
- That no button covers a plot while the map isn't zoomed in, in 54 windows from 320 by 320 up.

## What's checked as it runs

A saved game or a link is played again through the rules whenever it's opened, and is turned away if
any move is refused. The player is told, and such a save is kept under the key "game.unread". Undo
replays too, and panics if a move that was allowed is now refused.

## The code

In site/src, rules/ has no vars or views, play.stet has the game's state, map/ draws the SVG, and
panel/ draws what's beside it. The longer proofs are in rules/lemmas. A commission's progress isn't
stored, but worked out from the game as it stands.

The game is saved in the area `:unsent`, which outlasts a crash. Earlier versions used `:local`, which
is still read but never written, so rolling back to one shows the game as that version left it. A
version from before commissions, or before Clear, turns away a game that uses them, and keeps a copy.

The page uses Stet's look, icons, dialog, toasts, shortcuts and extra/zoomable. It leaves out
extra/undo, since replaying the saved moves gives an Undo that outlasts a reload. It leaves out
tooltips, which would cover the plots, and which the notebook replaces on a touch screen too. The
list of joints is a legend with nothing to sort, so it doesn't use extra/data_table.
