// The whole map, in layers from the water up.
import ../rules/commissions { Commission }
import ../rules/game { Game }
import ../rules/geometry
import ../rules/grid { Bank, Plot }
import ../rules/progress
import ./bridges
import ./houses
import ./marks { Marks }
import ./shapes
import ./streets
import ./terrain
import ./traffic

pub view Picture(shown: Game, marked: Commission?) {
  live ground = shown.land
  live standings = shown.standings()

  <g aria-hidden="true">
    <terrain.Countryside/>
    <terrain.Terraces ground={@ground}/>
    <text class="town west" x="-271" y="29">{Bank.west.town}</text>
    <text class="town east" x="290" y="-2" transform="rotate(5)">{Bank.east.town}</text>
    for quay in grid.all_plots.filter(plot => plot.is_quay() and shown.is_free(plot))
        key quay.name() {
      <Height quay={quay} decimeters={@ground.height(quay)}/>
    }
    if marked is some(commission) { <Marks found={progress.toward(commission, shown)}/> }
    <streets.Streets streets={shown.streets} wells={@ground.wells}/>
    <bridges.Crossings water={shown.river}/>
    <traffic.Traders standings={@standings}/>
    <terrain.Groves ground={@ground}/>
    <houses.Houses standings={@standings}/>
  </g>
}

// The figure grows on a small screen. The unit doesn't, since a hexagon hasn't the room.
view Height(quay: Plot, decimeters: Int) {
  figure = geometry.meters(decimeters).replace(" m", "")

  <text class="height" y="24" transform={shapes.on_plot(quay)}>
    <tspan class="figure">{figure}</tspan>" m"
  </text>
}
