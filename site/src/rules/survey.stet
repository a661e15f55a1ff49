// Setting out half bridges: a half carries on the way that its street was going, give or take a
// swing.
import ./geometry
import ./grid { Plot }
import ./joint { Half }
import ./land { Land }

// A half bridge can be coaxed this many degrees to either side of its street's line.
pub const swing = 12

// Tips keep this many decimeters from the ends of the map, so that a joint always fits on it.
const margin = 40

// The plots from which a street can arrive at this quay, heading for the water.
pub fn approaches(quay: Plot) -> List<Plot> {
  claim every from: Plot {
    result.has(from) == (quay.column == 0 and from.column == 1 and from.touches(quay))
  }

  if quay.is_quay() { quay.neighbors().filter(plot => not plot.is_quay()) } else { [] }
}

// A half's ends and its height all follow from its quay and its heading.
pub spec fn is_surveyed(half: Half, ground: Land) -> Bool {
  half.root == root_of(half.quay)
    and half.tip == geometry.tip_y(half.quay, half.heading)
    and half.height == ground.height(half.quay)
}

fn root_of(quay: Plot) -> Int { geometry.center(quay).y.round().to_int_clamped() }

// The half bridges that a street could start by stepping onto this quay.
pub fn fan(ground: Land, from: Plot, quay: Plot) -> List<Half> {
  claim every half in result { half.quay == quay and is_surveyed(half, ground) }

  line = geometry.heading(from, quay)
  root = root_of(quay)
  [line - swing, line, line + swing].filter_map(heading => {
    tip = geometry.tip_y(quay, heading)
    if not (margin <= tip <= geometry.river_length - margin) { return none }
    some(Half { quay, root, tip, heading, height: ground.height(quay) })
  })
}

pub spec fn is_aim(half: Half, quay: Plot, streets: [Plot], ground: Land) -> Bool {
  any from in streets {
    quay.column == 0
      and from.column == 1
      and from.touches(quay)
      and fan(ground, from, quay).has(half)
  }
}

// The half bridges that any of these streets could start from this quay, in an empty river.
pub fn aims(quay: Plot, streets: [Plot], ground: Land) -> List<Half> {
  claim every half in result {
    half.quay == quay and quay.is_quay() and is_surveyed(half, ground)
  }

  claim every half: Half { result.has(half) == is_aim(half, quay, streets, ground) }

  arriving = approaches(quay).filter(from => streets.has(from))
  prove every from: Plot {
    arriving.has(from)
      == (streets.has(from) and quay.column == 0 and from.column == 1 and from.touches(quay))
  }

  arriving.flat_map(from => fan(ground, from, quay))
}
