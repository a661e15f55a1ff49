// The river, the countryside and the terraces.
import random
import ../rules/geometry { Point }
import ../rules/grid { Bank }
import ../rules/land { Land, Terrace }
import ./shapes

// The shores run under the quays, and on past the map so that a frame of any shape is filled.
const water =
  "M-260-900C-60-500-190-200-140-20Q-124 20-124 60V640Q-124 690-150 740C-230 900-90 1200-200 1600"
    + "H120C210 1200 40 900 104 730Q116 690 114 610L166 40Q172 0 160-50C120-220 240-500 60-900Z"

const ripples = scatter(1, 46, Point { x: -85, y: -260 }, Point { x: 65, y: 950 })

const wild_trees =
  scatter(5, 520, Point { x: -900, y: -450 }, Point { x: 900, y: 1140 }).filter(is_wild)

// Points strewn over a rectangle, from top to bottom so that nearer things are drawn later.
fn scatter(seed: Int, count: Size, from: Point, to: Point) -> List<Point> {
  var rng = random.new(seed)
  size = to - from
  List
    .filled_by(count, _ => from + Point { x: size.x * rng.float(), y: size.y * rng.float() })
    .sorted_by(point => point.y)
}

fn is_wild(point: Point) -> Bool {
  point.x.abs() > 470.0 or (point.x.abs() > 220.0 and not (-20.0 < point.y < 705.0))
}

pub view Countryside() {
  <rect class="meadow" x="-2000" y="-900" width="4000" height="2500"/>
  <path class="shore" d={water}/>
  <path class="water" d={water}/>
  for i, ripple in ripples key i {
    <g transform={shapes.moved_to(ripple)}>
      <path
        class="ripple"
        d="M0 0q5 4 10 0q5 4 10 0"
        style.animation-delay="{-(i * 1700 % 7000)}ms"
      />
    </g>
  }
  <Ducks/>
  <g class="wild">
    for i, tree in wild_trees key i {
      <Tree bank={if tree.x < 0.0 { Bank.west } else { Bank.east }} at={tree}/>
    }
  </g>
}

// A family that belongs to neither town paddles downstream, under the bridges.
view Ducks() {
  <g class="ducks">
    for i in 0..4 {
      <g
        class.duckling={i > 0}
        transform="translate({-13 * i} {-15 * i}) scale({if i > 0 { 0.6 } else { 1.0 }})"
      >
        <ellipse class="wake" cy="3" rx="13" ry="4"/>
        <path class="beak" d="M8-10l6 2-6 2Z"/>
        <path class="duck" d="M-10-5Q-4-1 2-4a4.2 4.2 0 1 1 5 0Q11 4 0 4T-10-5Z"/>
      </g>
    }
  </g>
}

// Each terrace is drawn over the one below, with a wall showing along its downstream edge.
pub view Terraces(ground: Land) {
  for terrace in Terrace.all {
    for bank in Bank.all {
      plots = grid.plots_of(bank).filter(plot => ground.terrace(plot) == terrace)
      outlines = plots.map(shapes.outline).join("")
      <g class="{bank.name} {terrace.name}">
        <path class="shade" d={outlines} transform="translate(3 11)"/>
        <path class="wall" d={outlines} transform="translate(0 7)"/>
        <path class="tiles" d={outlines}/>
        <path class="quays" d={plots.filter(plot => plot.is_quay()).map(shapes.outline).join("")}/>
      </g>
    }
  }
  <pattern
    id="flagstones"
    width="9"
    height="9"
    patternUnits="userSpaceOnUse"
    patternTransform="rotate(45)"
  >
    <path class="hatching" d="M0 4.5h9"/>
  </pattern>
}

pub view Groves(ground: Land) {
  for grove in ground.groves key grove.name() {
    <g data-grove={grove.name()}>
      for i, offset in [Point { x: 6, y: -2 }, Point { x: -13, y: 11 }, Point { x: 12, y: 21 }]
          key i {
        <Tree bank={grove.bank} at={geometry.center(grove) + offset}/>
      }
    </g>
  }
}

// The towns disagree about trees too: one plants apples, and the other cypresses.
view Tree(bank: Bank, at: Point) {
  <g transform={shapes.moved_to(at)}>
    <ellipse class="shade" cx="3" rx="10" ry="3.5"/>
    <path class="trunk" d="M0 0v-9"/>
    if bank == :west {
      <circle class="apple" cy="-16" r="11"/>
      <path class="fruit" d="M-5-18h0M3-21h0M4-12h0"/>
    } else {
      <path class="cypress" d="M0-32C9-18 11-5 0-5S-9-18 0-32Z"/>
    }
  </g>
}
