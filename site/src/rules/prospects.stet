// Hints: the ways in which a waiting half could still be met.
import ./game { Game }
import ./grid { Bank, Plot }
import ./joint { Half, Joint }
import ./river { Bridge, River }
import ./survey

// A street that steps onto `quay` from `from` can be aimed to make any of these joints.
pub data Prospect { from: Plot, quay: Plot, joints: List<Joint> }

pub fn for_waiting_halves(played: Game) -> List<Prospect> {
  Bank.all.flat_map(bank => search(played, played.river, bank, played.river.waiting()))
}

// The ways to meet a half that hasn't been built yet.
pub fn if_built(played: Game, half: Half) -> List<Prospect> {
  var water = copy played.river
  water.add(half)
  search(played, water, half.bank().opposite(), [half])
}

// The joints that one more bridge could have, with the room and the moves that are left.
pub fn next_joints(played: Game) -> List<Joint> {
  halves = Bank.all.flat_map(bank => halves_within_reach(played, bank))
  var bridges = halves.filter_map(half => bridge_made(played.river, half))
  for first in halves.filter(half => played.river.preview(half) == :waits) {
    // Hexley has the last turn, so between friends it can always go second, but not always first.
    if played.company == :friend and first.bank() == :east { continue }
    var water = copy played.river
    water.add(first)
    bridges += halves.filter_map(half => bridge_made(water, half)).filter(it => it.has(first))
  }

  Joint.all.filter(kind => bridges.any(bridge => bridge.joint == kind))
}

fn halves_within_reach(played: Game, bank: Bank) -> List<Half> {
  reachable = within_reach(played, bank)
  quays = grid.plots_of(bank).filter(plot => plot.is_quay() and played.is_free(plot))
  quays.flat_map(quay => survey.aims(quay, reachable, played.land))
}

fn search(played: Game, water: River, bank: Bank, wanted: [Half]) -> List<Prospect> {
  var found = List<Prospect>()
  reachable = within_reach(played, bank)
  for quay in grid.plots_of(bank).filter(plot => played.is_free(plot)) {
    for from in survey.approaches(quay).filter(plot => reachable.has(plot)) {
      bridges = survey.fan(played.land, from, quay).filter_map(half => bridge_made(water, half))
      meeting = bridges.filter(bridge => wanted.any(half => bridge.has(half)))
      joints = Joint.all.filter(kind => meeting.any(bridge => bridge.joint == kind))
      if not joints.is_empty() { found.push(Prospect { from, quay, joints }) }
    }
  }

  found
}

fn bridge_made(water: River, half: Half) -> Bridge? {
  if water.preview(half) is :joins(bridge) { bridge } else { none }
}

// The plots that a town's streets could get to, with a move to spare for the quay.
fn within_reach(played: Game, bank: Bank) -> List<Plot> {
  if played.moves_left(bank) == 0 { return [] }
  var reached = played.streets.filter(street => street.bank == bank)
  open = grid.plots_of(bank).filter(plot => played.is_free(plot) and not plot.is_quay())
  for _ in 1..played.moves_left(bank) {
    next =
      open.filter(plot => not reached.has(plot) and reached.any(street => street.touches(plot)))
    if next.is_empty() { break }
    reached.append(next)
  }

  reached
}
