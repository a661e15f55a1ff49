// Marks on the bridges, piers or houses that count toward a commission.
import ../rules/grid { Plot }
import ../rules/progress { Progress }
import ./bridges { along, pier_share, root_of, tip_of }
import ./shapes

// These are drawn under what they mark, so that they show as a halo round it.
pub view Marks(found: Progress) {
  for bridge in found.bridges key bridge.west.quay.name() {
    (west, east) = (bridge.west, bridge.east)
    way = [root_of(west), tip_of(west), tip_of(east), root_of(east)]
    <Mark plot={west.quay} path={shapes.line(way)}/>
  }
  for pier in found.piers key pier.quay.name() {
    <Mark plot={pier.quay} path={shapes.line([root_of(pier), along(pier, pier_share)])}/>
  }
  for house in found.houses key house.plot.name() {
    <Mark plot={house.plot} path={shapes.through([house.plot, house.plot])} is_wide={true}/>
  }
}

view Mark(plot: Plot, path: Str, is_wide: Bool = false) {
  <g class="mark" class.wide={is_wide} data-plot={plot.name()}>
    <path class="edge" d={path}/>
    <path class="halo" d={path}/>
  </g>
}
