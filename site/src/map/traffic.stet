// Who goes over the bridges: the traders, and the route of the house that's being looked at.
import ../rules/geometry { Point, center }
import ../rules/grid { Bank }
import ../rules/routes { Route }
import ../rules/trade { Standing }
import ./bridges { root_of, tip_of }
import ./shapes

// More traders than this would hide the bridges.
const most_traders = 14

// A trader's pace, in decimeters a second.
const pace = 26.0

// The way from a house's doorstep to the quay on the far bank.
fn way_across(route: Route) -> List<Point> {
  home = route.end().bank
  (near, far) = (route.bridge.half_on(home), route.bridge.half_on(home.opposite()))
  route.steps.reversed().map(center) + [tip_of(near), tip_of(far), root_of(far)]
}

pub view RouteLine(standing: Standing) {
  way = way_across(standing.route else return)
  door = center(standing.house.plot).toward(way[0], 0.45)

  <path class="route" d={shapes.line([door] + way)}/>
  <circle class="landfall" r="5" transform={shapes.moved_to(way[way.size - 1])}/>
}

// How long the traders have been walking.
var seconds = 0.0

pub view Traders(standings: [Standing]) {
  live trading = standings.filter(it => it.route is not none)

  task walk {
    run while not @trading.is_empty()

    if Window.matches_media("(prefers-reduced-motion: reduce)") { return }
    loop { @seconds = await Window.next_frame() / 1000.0 }
  }

  for i, standing in @trading key standing.house.plot.name() {
    if i < most_traders and standing.route is some(route) {
      <Trader bank={standing.house.plot.bank} way={way_across(route)} head_start={F64(i) * 137.0}/>
    }
  }
}

view Trader(bank: Bank, way: List<Point>, head_start: F64) {
  <g
    class="trader {bank.name}"
    transform={shapes.moved_to(pacing(way, head_start + pace * @seconds))}
  >
    <ellipse class="shade" cy="3" rx="5" ry="2"/>
    <path class="coat" d="M-4 3Q-4-7 0-7T4 3Z"/>
    <circle class="face" cy="-9" r="2.8"/>
    <path class="load" d={parcel(bank)}/>
  </g>
}

table parcel(bank: Bank) -> Str {
  :west => "M-3.5-18h7v6.5h-7Z"
  :east => "M-4-15l2-3.5h4l2 3.5-2 3.5h-4Z"
}

// Where someone is after walking this far, to the end of the way and back, over and over.
fn pacing(way: [Point], distance: F64) -> Point {
  legs = List.filled_by(way.size - 1, i => (way[i + 1] - way[i]).length())
  length = legs.sum()
  var left = length - (distance.floor_mod(2.0 * length) - length).abs()
  for i, leg in legs {
    if left < leg { return way[i].toward(way[i + 1], left / leg) }
    left -= leg
  }

  way[way.size - 1]
}
