# Two Grids, One River

A game for one or two. Foursquare is laid out in squares and Hexley in hexagons, by surveyors who
couldn't even agree on north. Each town has 24 moves in which to get its streets across the river.

It's a page of HTML and SVG, written in Stet. Stet's pages are experimental, and this one has only
been tried in Chromium.

    stet run --watch    # serves it, and prints its address
    stet prove          # proves the rules
    stet test           # runs the tests, many of them in Chromium
    stet release        # writes the site to site/dist

## How to play

1. **Grow streets from the wells.** A street that steps onto a quay from inland starts half a bridge,
   which you can swing 12° either way. You see what will come of it before you build.
2. **Meet it from the other bank.** Arrows show where you could. Halves whose tips are within 6 m are
   measured, and get the first of these joints that fits. If none does, both become fishing piers.

   | Joint | Gap | Angle | Rise |
   |-|-|-|-|
   | Kink | up to 1.2 m | up to 25° | up to 0.4 m |
   | Stair | up to 2.5 m | up to 25° | 0.5 to 1.5 m |
   | Pavilion | up to 4.0 m | up to 50° | up to 0.8 m |

3. **Build houses beside the streets.** A house scores 2 for each kind of joint that it can walk to,
   even by way of the far bank. Point at one to see its route and its points.
4. **Let them trade.** With every move, a house that has a route comes closer to borrowing the far
   bank's awning, wing and roof, which are worth 1 each. It's quickest beside a bridge.

New game offers 999 rivers. Friends take a town each, and three moves a turn, at one screen or by
sending each other Copy link. The game is saved in the browser, and any move can be undone. On the
map, the arrow keys move and swing, Enter builds, and S and H choose streets and houses.

## Where the brief was silent

- A new half that could join several takes the one with the smallest gap, and the older in a tie.
- A half that faces nothing waits, and becomes a pier if it's still waiting when the game ends.
- An aim isn't offered if it would cross a half from its own bank, come within 3 m of one, or leave
  the map. A pier keeps the whole of its lane.
- Streets on neighboring plots always connect. A route is across once it reaches the far quay.

## What's proved

These hold for every game, of calls that return. The claims are in site/src/rules.

- **Every street on a quay has its half bridge** (game.stet).
- **A half joins at most one partner,** which is from the other bank, and a pier is never part of a
  bridge (river.stet).
- **Bridges never cross.** Of any two, one is upstream of the other at both quays, at both tips and
  on the straight lines between. Waiting halves and piers keep clear of their own bank's halves too
  (river.stet).
- **The gap, angle and rise decide the joint,** just as in the table, and a closer fit never turns a
  joint into a miss (joint.stet). A new half always joins if it faces one that fits (river.stet).
- **A move builds just the bridge that the preview gave,** and changes no other. A move that's
  refused changes nothing (game.stet).
- **A house scores or trades only if it has a route across:** an unbroken chain of streets from
  beside it to a finished bridge (trade.stet). The search misses no street that leads to one
  (routes.stet).
- **Styles mix gradually.** A move's trade adds at most one feature to a house, and never takes one
  away (trade.stet).

## What's only tested

- Working out the plots' neighbors, the halves' positions and the three measurements, which those
  proofs start from. Random games also check that no two lines cross in the map's own coordinates.
- How many points a house gets, which joints it reaches, how fast it trades, and that its route is
  the shortest.
- That all 999 rivers have quays that suit each joint, and that a game can always be finished.
- Turns, hints, saving, Undo and links. A saved game or a link is a list of moves, which is played
  again through the rules.
- All that the page shows and does, including that the preview on the screen is what gets built.

## The code

In site/src, rules/ has no vars or views, play.stet has the game's state, map/ draws the SVG, and
panel/ draws what's beside it.

The page uses Stet's look, icons, dialog, toasts, shortcuts and extra/zoomable. It leaves out
extra/undo, since replaying the saved moves gives an Undo that outlasts a reload. It leaves out
tooltips, which would cover the plots, and which the notebook replaces on a touch screen too. The
list of joints is a legend with nothing to sort, so it doesn't use extra/data_table.
