// Hints: the ways in which a waiting half could still be met.
import ./game { Game }
import ./grid { Bank, Plot }
import ./joint { Half, Joint }
import ./river { Bridge, River }
import ./survey

// A street that steps onto `quay` from `from` can be aimed to make any of these joints.
pub data Prospect { from: Plot, quay: Plot, joints: List<Joint> }

pub fn for_waiting_halves(played: Game) -> List<Prospect> {
  Bank.all.flat_map(bank => search(played, played.river, bank, played.river.waiting()))
}

// The ways to meet a half that hasn't been built yet.
pub fn if_built(played: Game, half: Half) -> List<Prospect> {
  var water = copy played.river
  water.add(half)
  search(played, water, half.bank().opposite(), [half])
}

fn search(played: Game, water: River, bank: Bank, wanted: [Half]) -> List<Prospect> {
  var found = List<Prospect>()
  reachable = within_reach(played, bank)
  for quay in grid.plots_of(bank).filter(plot => played.is_free(plot)) {
    for from in survey.approaches(quay).filter(plot => reachable.has(plot)) {
      bridges = survey.fan(played.land, from, quay).filter_map(half => bridge_made(water, half))
      meeting = bridges.filter(bridge => wanted.any(half => bridge.has(half)))
      joints = Joint.all.filter(kind => meeting.any(bridge => bridge.joint == kind))
      if not joints.is_empty() { found.push(Prospect { from, quay, joints }) }
    }
  }

  found
}

fn bridge_made(water: River, half: Half) -> Bridge? {
  if water.preview(half) is :joins(bridge) { bridge } else { none }
}

// The plots that a town's streets could get to, with a move to spare for the quay.
fn within_reach(played: Game, bank: Bank) -> List<Plot> {
  if played.moves_left(bank) == 0 { return [] }
  var reached = played.streets.filter(street => street.bank == bank)
  open = grid.plots_of(bank).filter(plot => played.is_free(plot) and not plot.is_quay())
  for _ in 1..played.moves_left(bank) {
    next =
      open.filter(plot => not reached.has(plot) and reached.any(street => street.touches(plot)))
    if next.is_empty() { break }
    reached.append(next)
  }

  reached
}
