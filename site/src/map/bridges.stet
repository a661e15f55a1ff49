// Half bridges, the joints between them, and fishing piers.
import ../rules/geometry { Point }
import ../rules/joint { Half, Joint }
import ../rules/river { Bridge, River }
import ./shapes

// A pier keeps this share of its half bridge.
pub const pier_share = 0.72

pub fn root_of(half: Half) -> Point { geometry.center(half.quay) }
pub fn tip_of(half: Half) -> Point { Point { x: geometry.tip_x(half.bank()), y: F64(half.tip) } }

pub fn along(half: Half, share: F64) -> Point { root_of(half).toward(tip_of(half), share) }

pub view Crossings(water: River) {
  for half in water.waiting() key half.quay.name() {
    <g class="waiting" data-plot={half.quay.name()}>
      <Deck half={half} share={1.0}/>
      <g class="pennant {half.bank().name}" transform={shapes.moved_to(along(half, 0.96))}>
        <path d="M0 0v-26l15 5-15 6"/>
      </g>
    </g>
  }
  for half in water.piers key half.quay.name() { <Pier half={half}/> }
  for bridge in water.bridges.sorted_by(it => it.west.tip) key bridge.west.quay.name() {
    <g class="bridge" data-plot={bridge.west.quay.name()}>
      <Deck half={bridge.west} share={1.0}/>
      <Deck half={bridge.east} share={1.0}/>
      <Joining bridge={bridge}/>
    </g>
  }
}

// A higher deck stands on longer piles, and throws its shadow further.
pub view Deck(half: Half, share: F64) {
  path = shapes.line([root_of(half), along(half, share)])
  drop = 5 + half.height / 3

  <g class="deck {half.bank().name}">
    <path
      class="shadow"
      d={shapes.line([along(half, 0.3), along(half, share)])}
      transform="translate(0 {drop})"
    />
    for i, place in [0.5, 0.72, 0.94] key i {
      <path
        class="pile"
        d="M0 0v{drop + 8}"
        transform={shapes.moved_to(along(half, place * share))}
      />
    }
    <path class="rails" d={shapes.line([along(half, 0.08), along(half, share)])}/>
    <path class="boards" d={path}/>
    <path class="seams" d={path}/>
  </g>
}

// The joint overlaps the end of each half, so that the corners between them are closed.
pub view Joining(bridge: Bridge) {
  (west, east) = (bridge.west, bridge.east)

  <JointPicture
    joint={bridge.joint}
    bends={[along(west, 0.95), tip_of(west), tip_of(east), along(east, 0.95)]}
  />
}

// `bends` has four points, of which the middle two are the tips.
view JointPicture(joint: Joint, bends: [Point]) {
  <g class="joint {joint.name}">
    <path class="shadow" d={shapes.line(bends[1..3])} transform="translate(0 10)"/>
    <path class="rails" d={shapes.line(bends)}/>
    <path class="boards" d={shapes.line(bends)}/>
    if joint == :stair { <path class="treads" d={shapes.line(bends[1..3])}/> }
    <g transform={shapes.moved_to(bends[1].toward(bends[2], 0.5))}>
      if joint == :kink { <Lamp/> }
      if joint == :pavilion { <Pavilion/> }
    </g>
  </g>
}

view Lamp() {
  <g class="ornament">
    <circle class="glow" cy="-27" r="10"/>
    <path d="M0-9v-14"/>
    <path class="gilt" d="M-2.5-23-4-30l4-3 4 3-1.5 7Z"/>
  </g>
}

// Each town roofed its own side.
view Pavilion() {
  <g class="ornament">
    <ellipse class="plinth" cy="6" rx="24" ry="16"/>
    <ellipse class="floor" cy="2" rx="24" ry="16"/>
    <path class="posts" d="M-14 8v-18M-5 11v-21M5 11v-21M14 8v-18"/>
    <path class="roof west" d="M0-30-22-8H0Z"/>
    <path class="roof east" d="M0-30C5-22 27-22 19-8H0Z"/>
    <circle class="gilt" cy="-32" r="2.8"/>
  </g>
}

view Pier(half: Half) {
  <g class="pier" data-plot={half.quay.name()}>
    <Deck half={half} share={pier_share}/>
    <g transform="{shapes.moved_to(along(half, pier_share))} scale({if half.bank() == :west { 1 } else { -1 }} 1)">
      <Angler/>
    </g>
  </g>
}

view Angler() {
  <g class="ornament">
    <path class="landing" d="M-19-9H5v22h-24ZM-13-9v22M-7-9v22M-1-9v22"/>
    <path class="coat" d="M-10 3q0-13 5-13t5 13Z"/>
    <circle class="face" cx="-5" cy="-13" r="3.6"/>
    <path class="gilt" d="M-12-14l7-6 7 6Z"/>
    <path class="rod" d="M-2-4Q10-22 25-21"/>
    <path class="fishing-line" d="M25-21V6"/>
    <ellipse class="rings" cx="25" cy="8" rx="7" ry="3"/>
    <circle class="float" cx="25" cy="6" r="2.4"/>
  </g>
}
