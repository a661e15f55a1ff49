# Two Grids, One River

This is a game for one or two players, in a web browser. Two towns face each other across a river.
Foursquare is laid out in squares and Hexley in hexagons, by surveyors who couldn't even agree on
north. You lay streets to the water, coax their halves of a bridge into meeting midstream, and build
houses, which score once they have a way across.

It's a page of HTML and SVG, written in Stet. Stet's pages are experimental, and this one has only
been tried in Chromium.

## What you see

The map is made of **plots**. They're named here by a column, from A on the left to J on the right,
and a row, from 1 at the top to 9 at the bottom. The river flows down the map, between E and F.

- A **well** is a small blue pool, from which streets grow. Each town starts with three, and has a
  **starting house** behind each one. It also has a few **groves** of trees, where nothing can be
  built.
- A **quay** is a striped plot at the water's edge. The figure on it is its height above the water.
- A **half** is half a bridge, which runs from a quay to its **tip** in midstream.
- A **buoy** is a round sign in the river. While you're aiming a half, there's one for each way that
  it could head, and it shows what would come of that aim.
- The **notebook** is the panel beside the map, or under it on a phone. It says what to do next,
  previews an aim, and describes the house or the half that you're pointing at.
- The **tools** are the buttons Street, House and Clear. They decide what a click on a plot does.

## Your first bridge

You need Stet, and Node 22.15 or later. Run this in the project's folder, and open the address that
it prints.

    stet run --watch

A first visit opens river 1, with Street as the tool. If you've played before, add `?game=1.alone`
to the address to get the same game.

1. Find Foursquare's middle well, at B5. Click the three plots between it and the river, which are
   C5, D5 and the quay E5. The notebook says "Waits for a partner". Press Build.
2. Find Hexley's middle well, at I5. Click H5, which is up and to the left of it, and G4, which is
   up and to the left again. Then click the quay F5, which is down and to the left of G4. The
   notebook says "Joins with a pavilion".
3. Press the notebook's up arrow, to swing the half upstream. It now says "Joins with a kink". Press
   Build.

The bridge is finished, and the score is 4. The houses behind those two wells can now walk to a
kink, so they score 2 each. To go straight there, add `?game=1.alone.sC5.sD5.bE50.sH5.sG4.bF513` to
the address.

## The rules

### Moves and turns

New game offers 999 rivers, each with its own land. Each town has 24 moves, and the game ends when
both have used them all. A move lays a street, builds a house or clears one. A move that's refused
changes nothing, and Undo takes back any move.

Alone, you build on either bank in any order. Friends take a town each and make three moves a turn,
starting with Foursquare. They can play at one screen, or send each other links.

### Streets

A street needs an empty plot that touches a well or another street. Streets on neighboring plots
always connect. A street can only step onto a quay from inland, and there it starts a half, at the
quay's height.

### Aiming a half

A half carries on the way that its street was going, and you can swing it 12° either way. An aim
isn't offered if it would cross a half from its own bank, come within 3 m of that one at either end,
or leave the map. Nothing is built or spent until you confirm the aim, and what's built is what was
previewed.

Aiming starts on the quay's middle aim, or the downstream of the middle two. If that one doesn't
join and another does, it starts on the joining aim that's the fewest swings away, and upstream in a
tie.

### Bridges and piers

A new half faces each waiting half from the other bank whose tip is within 6 m of its own, along the
river, unless a bridge lies between them. Two halves that face each other are measured. The gap is
how far apart their tips are, the angle is how far they are out of line, and the rise is the
difference in their heights. They get the first of these **joints** that fits.

| Joint | Gap | Angle | Rise |
|-|-|-|-|
| Kink | up to 1.2 m | up to 25° | up to 0.4 m |
| Stair | up to 2.5 m | up to 25° | 0.5 to 1.5 m |
| Pavilion | up to 4.0 m | up to 50° | up to 0.8 m |

- A half joins at most one partner. If it could join several, it takes the one with the smallest
  gap, and the older in a tie. Bridges never cross.
- If it faces some halves and fits none, that's a hopeless miss. It and the nearest of them become
  fishing **piers**. A pier never joins anything, and keeps the whole of its lane from other halves.
- If it faces nothing, it waits. It becomes a pier if it's still waiting when the game ends.

### Houses and trade

A house can go on any empty plot, but it only scores if it has a **route** across. A route is an
unbroken chain of streets, however long, from beside the house over a finished bridge. It's across
once it reaches the far quay.

A house that has a route scores 2 for each kind of joint that it can walk to, even by way of the far
bank, and 1 for each feature that it has borrowed. The **features** are the far town's awning, wing
and roof.

A new house has no goods. After every move, each house that has a route buys some. It buys 4 if it's
beside a bridge's quay, and one fewer for each further street on its shortest route, down to 1. It
borrows a feature for every 24 goods, up to three.

### Clearing a house

Clear pulls down a house that a player built. Nothing else can be cleared, not even a starting
house. It takes one of that town's moves, in its own turn, and the remaining houses then trade. The
house's goods, features and points go with it, and its plot is empty again.

A house can't be cleared if a commission that's met would no longer be, since a commission has to
pay once, and just when its words are true. That's judged after the move's trade, so the house can
go if enough others count by then. Progress short of a goal can fall.

### Commissions

A **commission** is a task that the town councils set. New game has a "With commissions" box, which
is ticked whenever it opens, and such a game has three. A first visit's game has none.

River n gets bridge commission n mod 3, pier commission (n div 3) mod 3, and house commission (n div
9) mod 3. Rivers 38, 282, 497, 515, 542, 576 and 851 are cramped, so they get river 19's. On every
river, one game can meet all three.

| Kind | Name | What it takes |
|-|-|-|
| Bridge 0 | Matching pair | 2 bridges with the same joint |
| Bridge 1 | Ring road | 2 bridges whose quays are linked on each bank, by that bank's own streets |
| Bridge 2 | Edge of town | 1 bridge from either town's first or last quay |
| Pier 0 | Anglers' club | 3 piers whose quays have a route across |
| Pier 1 | Fish market | 5 houses that score, each touching some pier's quay |
| Pier 2 | Still water | 2 towns that each have a pier's quay somewhere between two bridges' quays |
| House 0 | Old town | 6 starting houses that have each borrowed a feature |
| House 1 | Back lanes | 8 houses that score, in the columns furthest from the water |
| House 2 | Cosmopolitans | 14 houses that have borrowed all three features |

Progress is that count, up to its goal, and nothing counts twice. The first two commissions count
the largest such group, and in a tie the one with the oldest bridge. A bridge is as old as the move
that joined it. Commissions are judged after each move's trade, so a waiting half counts as a pier
once the last move has made it one.

### The score

Each town's share is its houses' points, plus 20 for each commission that's met, whoever met it. The
score is the two shares together, and it earns a finished game its title.

| Title | Least score | With commissions |
|-|-|-|
| Strangers, waving | 0 | 0 |
| Nodding acquaintances | 1 | 1 |
| Good neighbors | 90 | 110 |
| Trading partners | 160 | 200 |
| Twin towns | 220 | 280 |
| One city | 260 | 330 |

## Using the page

### The mouse and touch

Click or tap a plot to use the tool there. White dots show where a street can go, and red dots show
which houses can be cleared. If a move is refused, the notebook says why, or describes the house
that's in the way. Point at a house to see its route and its points, which are what clearing it
would give up.

While you're aiming, a click or a tap on another buoy only chooses that aim and previews it, and one
on the chosen buoy builds it. Pointing never changes an aim.

### The keyboard

On the map, the arrow keys move between plots, or swing the half that's being aimed. Enter or Space
builds or clears. S, H and C choose the tools, Escape stops aiming, and Ctrl+Z is Undo.

With any tool, if pointing has taken the notebook to a plot other than the focused one, Enter or
Space makes no move. It only brings the notebook and the map back to the focused plot, and a second
press acts there. Otherwise one press acts, and that includes while aiming.

### Hints

Arrows on the map show where a street could arrive to meet a waiting half. The notebook only
suggests a joint if there's room for it, and the moves to build it. Both treat a standing house as
in the way, though it could be cleared. Once all three joints are built, the notebook suggests
linking the streets, but only while some house can't walk to all three.

### Following the commissions

Point at a commission, focus it or tap it to mark on the map all that fits its words, even past its
goal. One that's tapped stays marked until the focus moves on. Fish market marks the houses. Still
water marks every pier that lies between two bridges, though a town counts only once.

The notebook says which commissions a move would newly meet. For a street on a quay it only says so
once the half is being aimed, since the aim decides. Making that move announces them in a **toast**,
which is a message that lies over the page for a while. Reloading, Undo and links announce nothing.

### The layout

In a wide window the commissions are above the map, and in a narrow one they're under the notebook.
The zoom buttons have a strip of their own, under the map or to its right, so that no button covers
a plot until the map is zoomed in. In a narrow window a toast, with its ×, can still lie over plots
until it goes.

## Keeping and sharing a game

### The save

The browser keeps one game, which all its tabs share, and there's no Redo. So Undo, New game and
opening another game's link are final, and a copied link is the way to keep another game. A tab
never saves over a game that it hasn't shown.

New game warns first if any move has been made, even in a finished game. In any window of at least
320 pixels each way, the whole warning stays in view above the choices, which scroll to the one that
has the focus. Toasts and other notices are hidden meanwhile, since they could cover either.

### Links

Copy link gives an address that holds the whole game. Opening one asks first if that would lose any
of your moves. Friends are trusted, and no browser is tied to a town. Either can play the other's
turn or undo it, and a link doesn't show who made each move. A link that's opened first thing after
a crash may give way to the recovered game, and then has to be opened again.

### How a game is written

A save or a link holds the river's number, `alone` or `friend`, and the moves, with dots between
them. `sC5` is a street, `hE4` is a house, and `xE4` clears it. `bE5-12` is a half from E5 that
heads 12° upstream. A game with commissions has a `c` after its river, so `1c.alone.sC5` is a
different game from `1.alone.sC5`.

Since only the moves are kept, a river's land must stay as it is. Rivers 63, 158, 166, 406, 497,
507, 509, 664 and 967 each have one grove fewer than the rest, so that every river has room for all
three joints. Games that were saved before those were felled still open.

### A game that can't be opened

A save or a link is turned away if it's garbled or any of its moves is refused, and the player is
told. For a save, the notebook says so and another game opens. The browser keeps a copy of that
save, under the key "game.unread".

A link opens with no question over such a save. A notice over the title then says so, and that a
copy is kept. It stays until it's dismissed, the game changes in any tab, or the page is reloaded.
If the storage is too full to save the link's game, the old save and the notebook's notice both stay
instead.

## What's proved

`stet prove` proves the following for every game. The claims are in site/src/rules, in the files
named.

**The proofs stop at the page.** That it shows what the rules say, and plays the move that you
meant, is only tested. The proofs also take as given each river's land, which plots touch, and where
each street's three aims end. They don't rule out a panic or a hang.

- **Moves.** A move is allowed just when the rules above allow it (game/refusals.stet), and one
  that's refused changes nothing (game/moving.stet). Which clearings a commission forbids is proved
  in one direction only: none that's allowed loses a commission.
- **Halves.** Every street on a quay has just one half, at the right height (game.stet). A move
  builds just the half that's aimed and the bridge in its preview, and changes no other bridge
  (game/moving.stet, lemmas/game.stet).
- **The first aim.** Of the aims that they're given, the rules start on the right one (river.stet).
  That they're given the quay's aims, in order, is only tested.
- **Joints.** The measurements decide the joint just as in the table, and a closer fit never turns a
  joint into a miss (joint.stet).
- **Partners.** A new half joins or misses the right half. No half has two partners, or one from its
  own bank, and no pier is part of a bridge (river.stet).
- **Bridges never cross.** Of any two, one is upstream of the other at both quays, at both tips and
  all the way between. Halves from one bank keep their distance too (river.stet). That they don't
  cross as they're drawn is only tested.
- **Piers.** Until the last move, the only new piers are the two of a hopeless miss, as previewed.
  The last move leaves no half waiting (game.stet, game/moving.stet).
- **Points.** A house scores if it has a route across, and only then, and it gets the right points
  (game/scores.stet, routes.stet, trade.stet). Only a bridge crosses the water (grid.stet). The
  score and the shares add up, and nothing scores without a bridge (game/scores.stet,
  lemmas/game.stet).
- **Trade.** Each move, every house buys the right goods, starting from none. A house that's left
  standing never loses a feature, or gains two in one move (game/moving.stet).
- **Clearing.** It removes just the chosen house, and costs its town just one move. Every other
  house, street, half and bridge stays (lemmas/game.stet). The starting houses always stand
  (game.stet).
- **Commissions.** One is met just when its words are true of the game (progress.stet), and no house
  or pier counts twice toward it (game.stet, river.stet). A river's three are all different
  (commissions.stet). One that's met stays met after any move, so it pays once, though Undo can take
  it back. A move's preview lists just those that it newly meets (game/rewards.stet,
  lemmas/game.stet).
- **Replays.** A replayed game holds just the moves that it was given (record.stet).

## What's only tested

`stet test` runs the tests. Many of them need Chromium, and together they take several minutes.

- **The drawing.** Tests check that plots touch just when their drawings share an edge. They check
  that no two halves that are allowed together cross as they're drawn, and that a random game's
  joints don't.
- **Every river.** On each of the 999, tests build each joint by making the moves, and then all
  three in one game. They also meet all three commissions in one game, alone and with a friend. A
  planner proposes those moves, or on 35 rivers they're written out, and the rules then play them.
  Other tests play random games to the end.
- **Commissions and titles.** Tests check which commissions a game gets, and each title's score.
  They compare progress short of a goal, and what's marked, with a slow model.
- **Clearing.** The proof shares the code that looks a move ahead, so it doesn't show that a
  commission forbids no more clearings than it has to. Tests compare that with the slow model, in
  the same games without their commissions.
- **Hints.** In random games that are played alone, tests check that the arrows and the suggested
  joints are just those that can be played without clearing.
- **Saves, links and Undo.** Writing and reading a game's text is only tested, and so is all that
  happens between tabs. Tests pin every river's land, every aim and ten whole games, so that old
  saves keep their meaning. The test of a crash only imitates one.
- **What the page shows.** Tests read the page back, and one plays the first bridge above. For every
  joint and outcome, they check that each buoy's sign is what its own aim builds, and that a joint
  is drawn as its own kind.
- **The controls.** Tests check that only a click, a tap or a key changes an aim, that a half is
  built at the aim on show, and that a key makes no move on one plot while the notebook is on
  another.
- **Small windows.** Tests check New game's warning and its focus in windows down to 320 by 320, and
  that no button covers a plot in 54 windows from that size up. On a phone 390 pixels wide, they
  check that each quay's height is at least 9 pixels high, and inside its plot. A phone's on-screen
  keyboard hasn't been tried.

## What's checked as it runs

A save or a link is played again through the rules whenever it's opened. Undo replays the game too,
and panics if a move that was allowed is now refused.

## The code

The code is in site/src, and each file's tests and styles are beside it. `stet release` writes the
finished site to site/dist.

| Where | What's there |
|-|-|
| rules/ | The rules, as plain values and functions, with no vars or views |
| rules/game.stet | A game and its turns, with parts in rules/game/ for refusals, moving, scores and commissions' rewards |
| rules/lemmas/ | The longer proofs |
| save.stet | The saved game, the check on other tabs, and the notices of a save that can't be opened |
| play.stet | The tool, the cursor, the aim, and the moves that the player makes |
| keys.stet, sharing.stet | The keyboard, and links |
| marking.stet, timelapse.stet | Which commission is marked, and the replay of a finished game |
| words.stet | Wording that the views share |
| app.stet | The page, which lays out the two folders below |
| map/ | The SVG, whose layers are in board.stet and whose zoom is in viewport.stet |
| panel/ | The notebook, and all else that's beside the map |
| player.tests | The steps that the page tests share, such as `open_game` and `is_in_view` |

A commission's progress isn't stored, but worked out from the game as it stands.

The game is saved in the storage area `:unsent`, which outlasts a crash. Earlier versions used
`:local`, which is still read but never written, so rolling back to one shows the game as that
version left it. A version from before commissions, or before Clear, turns away a game that uses
them, and keeps a copy.

The page uses Stet's look, icons, dialog, toasts, shortcuts and extra/zoomable. It leaves out
extra/undo, since replaying the saved moves gives an Undo that outlasts a reload. It leaves out
tooltips, which would cover the plots, and which the notebook replaces on a touch screen too. The
list of joints is a legend with nothing to sort, so it doesn't use extra/data_table.
