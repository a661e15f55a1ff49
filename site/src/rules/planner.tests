// Drafts games that might meet a river's commissions. It only proposes moves, and the rules judge.
import random
import ./commissions { Commission }
import ./game { Game }
import ./grid { Bank, Plot }
import ./joint { Half, Joint, joint_for, measure }
import ./moves { Move }
import ./river { River }
import ./routes
import ./survey

// A half bridge, and the plot that its street has to come from.
data Aim { from: Plot, half: Half }
data Crossing { west: Aim, east: Aim, joint: Joint }

pub type Planner { start: Game, aims: List<Aim>, crossings: List<Crossing> }

pub fn Planner.new(start: Game) -> Planner {
  aims = grid.all_plots.flat_map(quay => survey.approaches(quay).flat_map(from => {
    if not start.is_free(from) { return List<Aim>() }
    survey.fan(start.land, from, quay).map(half => Aim { from, half })
  }))

  var crossings = List<Crossing>()
  for west in aims.filter(it => it.half.bank() == :west) {
    for east in aims.filter(it => it.half.bank() == :east) {
      if joint_for(measure(west.half, east.half)) is some(joint) {
        crossings.push(Crossing { west, east, joint })
      }
    }
  }

  Planner { start, aims, crossings }
}

// A game's 48 moves, in friends' turns, or none if this seed's choices don't work out.
pub fn Planner.propose(self, seed: Int) -> List<Move>? {
  [for_bridges, for_piers, for_houses] = @start.commissions() else panic("there are three")
  var draft = Draft {
    rng: random.new(seed),
    streets: @start.streets,
    free: grid.all_plots.filter(it => @start.is_free(it)),
  }

  homes = @start.land.first_houses

  first = try draft.pick(
    @crossings.filter(
      it => for_bridges != :edge_of_town
        or it.west.half.quay.row % 8 == 0
        or it.east.half.quay.row % 8 == 0
    )
  )
  try draft.bridge(first, is_linked: false)
  if for_houses == :old_town { try draft.serve(homes, 6, homes) }

  is_hurried = for_houses == :cosmopolitans
  least = if for_bridges == :edge_of_town and for_piers != :still_water and not is_hurried {
    1
  } else {
    2
  }

  for _ in 1..least + draft.rng.below(2) {
    next = try draft.pick(
      @crossings.filter(
        it => draft.has_room(it.west)
          and draft.has_room(it.east)
          and (for_bridges != :matching_pair
            or draft.water.bridges.size > 1
            or it.joint == first.joint)
      )
    )
    is_linked =
      (for_bridges == :ring_road and draft.water.bridges.size == 1) or draft.rng.chance(0.1)
    try draft.bridge(next, is_linked: is_linked)
  }

  var early = draft.paving.size
  try draft.build_piers(for_piers, @aims, homes)
  if draft.rng.chance(0.3) { early = draft.paving.size }
  if for_houses == :back_lanes {
    try draft.serve(grid.all_plots.filter(it => it.column == 4), 8, homes)
  }

  draft.in_turns(early, homes, is_hurried: is_hurried)
}

type Draft {
  rng: random.Rng,
  streets: List<Plot>,
  free: List<Plot>,
  water: River = River(),
  paving: List<Move> = [],
  houses: List<Plot> = [],
}

const neighbors: Map<Plot, List<Plot>> = Map.of(grid.all_plots, plot => (plot, plot.neighbors()))

fn beside(plot: Plot) -> List<Plot> { neighbors.get(plot) else panic("every plot is listed") }

fn Draft.pick<T: Copy>(edit self, choices: [T]) -> T? {
  if choices.is_empty() { none } else { choices[@rng.below(choices.size)] }
}

fn Draft.spent(self, bank: Bank) -> Int {
  @paving.count(it => it.plot.bank == bank) + @houses.count(it => it.bank == bank)
}

fn Draft.lay(edit self, move: Move) {
  @paving.push(move)
  @streets.push(move.plot)
  @free.retain(it => it != move.plot)
}

// Lays the fewest streets that lead from any of the starts to any of the goals.
fn Draft.pave(edit self, starts: [Plot], goals: [Plot]) -> ()? {
  var ways = Deque<List<Plot>>(), seen = Set<Plot>()
  for start in @rng.sample(starts, starts.size) { ways.push_back([start]) }
  while ways.pop_front() is some(way) {
    end = way[way.size - 1]
    if seen.has(end) { continue }
    seen.add(end)
    if goals.has(end) {
      for plot in way.filter(it => @free.has(it)) { @lay(Move { plot, work: :street }) }
      return some(())
    }

    for next in @rng.sample(beside(end), beside(end).size) {
      if seen.has(next) { continue }
      if @streets.has(next) {
        ways.push_front(way + [next])
      } else if @free.has(next) and not next.is_quay() {
        ways.push_back(way + [next])
      }
    }
  }

  none
}

fn Draft.bridge_quays(self) -> List<Plot> {
  @water.bridges.flat_map(it => [it.west.quay, it.east.quay])
}

fn Draft.has_room(self, aim: Aim) -> Bool {
  @free.has(aim.half.quay) and @water.preview(aim.half) != :blocked
}

fn Draft.reach(edit self, aim: Aim, is_linked: Bool) -> ()? {
  starts = if is_linked { @bridge_quays() } else { copy @streets }
  try @pave(starts, [aim.from])
  @lay(Move { plot: aim.half.quay, work: :half_bridge(aim.half.heading) })
  @water.add(aim.half)
  some(())
}

fn Draft.bridge(edit self, crossing: Crossing, is_linked: Bool) -> ()? {
  try @reach(crossing.west, is_linked: is_linked)
  try @reach(crossing.east, is_linked: is_linked)
  if @water.bridge_of(crossing.east.half) is none { none } else { some(()) }
}

fn Draft.pier(edit self, aims: [Aim], is_linked: Bool) -> ()? {
  aim = try @pick(aims.filter(it => @has_room(it) and @water.preview(it.half) is not :joins(_)))
  @reach(aim, is_linked: is_linked)
}

fn Draft.build_piers(edit self, commission: Commission, aims: [Aim], homes: [Plot]) -> ()? {
  if commission == :still_water {
    for bank in Bank.all {
      rows = @bridge_quays().filter(it => it.bank == bank).map(it => it.row).sorted()
      try @pier(
        aims.filter(
          it => it.half.bank() == bank and rows[0] < it.half.quay.row < rows[rows.size - 1]
        ),
        is_linked: false,
      )
    }

    return some(())
  }

  for _ in 0..(if commission == :anglers_club { 3 } else { 2 + @rng.below(2) }) {
    try @pier(aims, is_linked: true)
  }

  if commission == :anglers_club { return some(()) }
  piers = @water.piers + @water.waiting()
  @serve(grid.all_plots.filter(plot => piers.any(it => it.quay.touches(plot))), 5, homes)
}

// Lays streets and builds houses until so many of these plots have a house with a route.
fn Draft.serve(edit self, wanted: [Plot], count: Int, homes: [Plot]) -> ()? {
  loop {
    routed = routes.find_all(@streets, @water.bridges).map(it => it.end())
    usable = wanted.filter(it => @free.has(it) or homes.has(it))
    served = usable.filter(plot => beside(plot).any(it => routed.has(it)))
    var unbuilt = served.filter(it => @free.has(it))
    spare = Bank.all.map(bank => 24 - @spent(bank) - unbuilt.count(it => it.bank == bank))
    if served.size + spare.sum(it => min(it, 0)) >= count {
      var lacking = count - (served.size - unbuilt.size)
      for plot in @rng.sample(unbuilt, unbuilt.size) {
        if lacking <= 0 or @spent(plot.bank) >= 24 { continue }
        @houses.push(plot)
        @free.retain(it => it != plot)
        lacking -= 1
      }

      return some(())
    }

    unserved = usable.filter(it => not served.has(it) and spare[Int(it.bank)] > 0)
    goals = @rng.sample(unserved, min(unserved.size, 1 + @rng.below(8))).flat_map(beside)
    try @pave(routed, goals)
  }
}

// The houses that there's time for, once the early streets are laid, and that would then borrow all
// three features. A house beside a bridge needs 18 moves, and one a street further off needs 24.
fn Draft.quick_houses(self, bank: Bank, early: [Move]) -> List<Plot> {
  found =
    routes.find_all(early.map(it => it.plot), @water.bridges).filter(it => it.end().bank == bank)
  plots = (@houses + @free).filter(it => it.bank == bank)
  nearest = plots.filter(plot => found.any(it => it.steps.size == 1 and it.end().touches(plot)))
  further = plots.filter(
    plot => not nearest.has(plot) and found.any(it => it.steps.size == 2 and it.end().touches(plot))
  )
  time = (if bank == :west { 16 } else { 15 }) - early.count(it => it.plot.bank == bank)
  quick = further[..(time - max(3, nearest.size)).clamp(0, further.size)] + nearest
  quick[..time.clamp(0, quick.size)]
}

fn Draft.in_turns(self, early: Int, homes: [Plot], is_hurried: Bool) -> List<Move>? {
  var by_bank = List<List<Move>>(), quick_count = 0
  for bank in Bank.all {
    quick = if is_hurried { @quick_houses(bank, @paving[..early]) } else { List<Plot>() }
    quick_count += quick.size
    planned = @paving[..early]
      + quick.map(house_on)
      + @paving[early..]
      + @houses.filter(it => not quick.has(it)).map(house_on)
    needed = planned.filter(it => it.plot.bank == bank)
    if needed.size > 24 { return none }
    by_bank.push(needed + @free.filter(it => it.bank == bank and not quick.has(it)).map(house_on))
  }

  if is_hurried and quick_count < 12 { return none }
  List.filled_by(48, i => by_bank[i / 3 % 2][i / 6 * 3 + i % 3])
}

fn house_on(plot: Plot) -> Move { Move { plot, work: :house } }
