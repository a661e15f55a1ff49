// All that stands in the river, and what becomes of each new half bridge.
import ./grid { Bank, Plot }
import ./joint { Half, Joint, Misfit, joint_for, measure }

// Halves from one bank keep this many decimeters between their center lines.
pub const clearance = 30

// Halves whose tips are within this many decimeters face each other, and either join or miss.
pub const facing_distance = 60

pub data Bridge { west: Half, east: Half, joint: Joint }

pub fn Bridge.misfit(self) -> Misfit { measure(@west, @east) }
pub fn Bridge.has(self, half: Half) -> Bool { @west == half or @east == half }

pub fn Bridge.half_on(self, bank: Bank) -> Half {
  if bank == :west { @west } else { @east }
}

// What happens to a new half. If it misses another, they both become fishing piers.
pub type Outcome = blocked | waits | joins(Bridge) | misses(Half)

pub type River {
  pub readonly halves: List<Half> = [],
  pub readonly bridges: List<Bridge> = [],
  pub readonly piers: List<Half> = [],
}
  // No two halves cross, whether they're joined, waiting or piers.
  claim every later in 0..@halves.size {
    every earlier in 0..later { keep_clear(@halves[earlier], @halves[later]) }
  }
  // Of any two bridges, one is upstream of the other from bank to bank.
  claim every later in 0..@bridges.size {
    every earlier in 0..later {
      passes(@bridges[later].west, @bridges[later].east, @bridges[earlier])
    }
  }
  claim every bridge in @bridges {
    bridge.west.quay.bank == :west
      and bridge.east.quay.bank == :east
      and @halves.has(bridge.west)
      and @halves.has(bridge.east)
  }
  claim every bridge in @bridges { joint_for(bridge.misfit()) == bridge.joint }
  claim every pier in @piers { @halves.has(pier) }
  // No half becomes a pier twice.
  claim every later in 0..@piers.size {
    every earlier in 0..later { @piers[earlier] != @piers[later] }
  }
  claim every pier in @piers {
    every bridge in @bridges { not bridge.has(pier) }
  }

pub fn River.new() -> River { River {} }

fn is_upstream(a: Half, b: Half) -> Bool {
  a.root + clearance <= b.root and a.tip + clearance <= b.tip
}

fn keep_clear(a: Half, b: Half) -> Bool {
  spec at_root = a.root - b.root
  spec at_tip = a.tip - b.tip
  spec are_apart = min(at_root, at_tip) >= 30 or max(at_root, at_tip) <= -30
  claim result == (a.quay.bank != b.quay.bank or are_apart)

  a.bank() != b.bank() or is_upstream(a, b) or is_upstream(b, a)
}

// Whether a bridge of these two halves would stay on one side of the other bridge.
fn passes(west: Half, east: Half, other: Bridge) -> Bool {
  spec leads = [
    west.root - other.west.root,
    west.tip - other.west.tip,
    east.tip - other.east.tip,
    east.root - other.east.root,
  ]
  claim result == ((every lead in leads { lead >= 30 }) or (every lead in leads { lead <= -30 }))

  (is_upstream(west, other.west) and is_upstream(east, other.east))
    or (is_upstream(other.west, west) and is_upstream(other.east, east))
}

fn west_first(a: Half, b: Half) -> (Half, Half) {
  if a.bank() == :west { (a, b) } else { (b, a) }
}

pub fn River.is_waiting(self, half: Half) -> Bool {
  spec is_joined = any bridge in @bridges { bridge.west == half or bridge.east == half }
  claim result == not (is_joined or @piers.has(half))

  not @piers.has(half) and not @bridges.any(bridge => bridge.has(half))
}

pub fn River.waiting(self) -> List<Half> {
  // The map draws these, the piers and the bridges, so it shows each half in just one way.
  claim every half: Half {
    result.has(half)
      == (@halves.has(half)
        and not @piers.has(half)
        and every bridge in @bridges { not bridge.has(half) })
  }

  @halves.filter(half => @is_waiting(half))
}

pub fn River.half_at(self, quay: Plot) -> Half? { @halves.first_where(half => half.quay == quay) }

pub fn River.bridge_of(self, half: Half) -> Bridge? { @bridges.first_where(it => it.has(half)) }

// Two halves face each other if their tips are near, with no bridge between them.
fn River.are_facing(self, a: Half, b: Half) -> Bool {
  spec is_open = every bridge in @bridges {
    if a.bank() == :west { passes(a, b, bridge) } else { passes(b, a, bridge) }
  }

  claim result == (a.bank() != b.bank() and gap(a, b) <= 60 and is_open)

  (west, east) = west_first(a, b)
  a.bank() != b.bank()
    and measure(a, b).gap <= facing_distance
    and @bridges.all(bridge => passes(west, east, bridge))
}

// Says what `add` would do. A half joins the nearest one that it can, and only misses if it can
// join none of those that it faces.
pub fn River.preview(self, half: Half) -> Outcome {
  spec has_room = every other in @halves { keep_clear(other, half) }
  spec faced = @halves.filter(other => @is_waiting(other) and @are_facing(half, other))
  spec can_join = any other in faced { joint_for(measure(half, other)) is not none }
  claim (result is :blocked) == not has_room
  claim (result is :waits) == (has_room and faced.is_empty())
  claim (result is :joins(_)) == (has_room and can_join)

  claim if result is :joins(bridge) {
    bridge.half_on(half.bank()) == half
      and is_first_choice(bridge.half_on(half.bank().opposite()), half, faced)
  }

  claim if result is :misses(other) { is_first_choice(other, half, faced) }

  if not @halves.all(other => keep_clear(other, half)) { return :blocked }
  facing = @halves.filter(other => @is_waiting(other) and @are_facing(half, other))
  partner = first_choice(half, facing) else return :waits
  (west, east) = west_first(half, partner)
  joint = joint_for(measure(west, east)) else return :misses(partner)
  :joins(Bridge { west, east, joint })
}

spec fn gap(a: Half, b: Half) -> Int { (a.tip - b.tip).abs() }
spec fn fits(a: Half, b: Half) -> Bool { joint_for(measure(a, b)) is not none }

// One that fits beats one that doesn't, and after that the smaller gap wins.
spec fn beats(winner: Half, loser: Half, half: Half) -> Bool {
  if fits(half, winner) != fits(half, loser) { return fits(half, winner) }
  gap(half, winner) < gap(half, loser)
}

// No rival beats the chosen one, and it beats all that are older.
spec fn is_first_choice(chosen: Half, half: Half, oldest_first: [Half]) -> Bool {
  (every rival in oldest_first { not beats(rival, chosen, half) })
    and any place in 0..oldest_first.size {
      oldest_first[place] == chosen
        and every older in 0..place { beats(chosen, oldest_first[older], half) }
    }
}

fn first_choice(half: Half, oldest_first: [Half]) -> Half? {
  claim (result is none) == oldest_first.is_empty()
  claim if result is some(chosen) { is_first_choice(chosen, half, oldest_first) }

  oldest_first.min_by(other => rank(measure(half, other)))
}

fn rank(misfit: Misfit) -> (Bool, Int) { (joint_for(misfit) is none, misfit.gap) }

// The place where aiming starts, among a quay's aims from upstream to downstream. It's the middle
// one, or if that doesn't join, the nearest to it that does.
pub fn River.first_aim(self, aims: [Half]) -> Int {
  spec start = aims.size / 2
  spec can_join = any aim in aims { @preview(aim) is :joins(_) }

  // Building without a swing never spoils a bridge that a swing would have made.
  claim if can_join {
    0 <= result < aims.size and @preview(aims[result]) is :joins(_)
  }

  claim if not can_join { result == start }

  // Any other aim that joins is more swings away, or as many and further downstream.
  claim every place, rival in aims {
    if @preview(rival) is :joins(_) {
      (result - start).abs() < (place - start).abs()
        or ((result - start).abs() == (place - start).abs() and result <= place)
    }
  }

  middle = aims.size / 2
  places = List.filled_by(aims.size, place => place)
  joining = places.filter(place => @preview(aims[place]) is :joins(_))
  joining.min_by(place => ((place - middle).abs(), place)) else middle
}

pub fn River.add(edit self, half: Half) {
  claim follows(old self, half, self)
  claim if has_only_hopeless_piers(old self) { has_only_hopeless_piers(self) }

  outcome = @preview(half)
  if outcome is :blocked { return }
  @halves.push(half)
  if outcome is :joins(bridge) { @bridges.push(bridge) }
  if outcome is :misses(other) { @piers.extend([other, half]) }
}

// The river changed in just the way that its preview of this half said.
pub spec fn follows(before: River, half: Half, after: River) -> Bool {
  is_added = after.halves == before.halves + [half]
  match before.preview(half) {
    :blocked => after == before
    :waits => is_added and after.bridges == before.bridges and after.piers == before.piers
    :joins(bridge) =>
      is_added and after.bridges == before.bridges + [bridge] and after.piers == before.piers
    :misses(other) =>
      is_added and after.bridges == before.bridges and after.piers == before.piers + [other, half]
  }
}

spec fn is_hopeless_miss(a: Half, b: Half) -> Bool {
  a.bank() != b.bank() and gap(a, b) <= 60 and not fits(a, b)
}

pub spec fn has_only_hopeless_piers(river: River) -> Bool {
  every pier in river.piers {
    any other in river.piers { is_hopeless_miss(pier, other) }
  }
}

// When the game ends, every half that's still waiting goes to the anglers.
pub fn River.stop_waiting(edit self) {
  claim @halves == old @halves and @bridges == old @bridges
  claim @piers == old @piers + old @waiting()

  @piers.append(@waiting())
}

pub proof fn no_half_has_two_partners(river: River, half: Half, i: Int, j: Int) {
  require 0 <= i < j < river.bridges.size
  claim not (river.bridges[i].has(half) and river.bridges[j].has(half))
}

// A bridge is three straight legs. This is how far downstream it is at some percent of the way
// along one of them, in hundredths of a decimeter.
spec fn position(bridge: Bridge, leg: Int, percent: Int) -> Int {
  stops = [bridge.west.root, bridge.west.tip, bridge.east.tip, bridge.east.root]
  stops[leg] * (100 - percent) + stops[leg + 1] * percent
}

// Someone who sets out upstream of a neighbor on another bridge stays upstream all the way over.
pub proof fn bridges_never_cross(river: River, i: Int, j: Int, leg: Int, percent: Int) {
  require 0 <= i < river.bridges.size and 0 <= j < river.bridges.size and i != j
  require 0 <= leg < 3 and 0 <= percent <= 100
  require river.bridges[i].west.root <= river.bridges[j].west.root
  claim position(river.bridges[i], leg, percent) < position(river.bridges[j], leg, percent)
}
