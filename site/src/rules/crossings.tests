// Every way in which two halves could meet on a river, for the tests that search for games.
import ./game { Game }
import ./grid { Plot }
import ./joint { Half, Joint, joint_for, measure }
import ./survey

// A half bridge, and the plot that its street has to come from.
pub data Aim { from: Plot, half: Half }
pub data Crossing { west: Aim, east: Aim, joint: Joint }

// The aims on both banks, for streets that come from any of these plots.
pub fn aims_from(plots: [Plot], start: Game) -> List<Aim> {
  grid.all_plots.flat_map(quay => survey.approaches(quay).flat_map(from => {
    if not plots.has(from) { return List<Aim>() }
    survey.fan(start.land, from, quay).map(half => Aim { from, half })
  }))
}

// Each pair of these aims whose halves would join, in an empty river.
pub fn among(aims: [Aim]) -> List<Crossing> {
  var found = List<Crossing>()
  eastern = aims.filter(it => it.half.bank() == :east)
  for west in aims.filter(it => it.half.bank() == :west) {
    for east in eastern {
      if joint_for(measure(west.half, east.half)) is some(joint) {
        found.push(Crossing { west, east, joint })
      }
    }
  }

  found
}
