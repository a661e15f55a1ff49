// Drafts games that might meet a river's commissions. It only proposes moves, and the rules judge.
import random
import ./commissions { Commission }
import ./crossings { Aim, Crossing }
import ./game { Game, moves_per_bank, moves_per_turn }
import ./grid { Bank, Plot }
import ./moves { Move }
import ./river { River }
import ./routes
import ./trade

pub type Planner { start: Game, aims: List<Aim>, crossings: List<Crossing> }

pub fn Planner.new(start: Game) -> Planner {
  aims = crossings.aims_from(grid.all_plots.filter(it => start.is_free(it)), start)
  Planner { start, aims, crossings: crossings.among(aims) }
}

// A game's 48 moves, in friends' turns, or none if this seed's choices don't work out.
pub fn Planner.propose(self, seed: Int) -> List<Move>? {
  [for_bridges, for_piers, for_houses] = @start.commissions() else panic("there are three")
  var draft = Draft {
    rng: random.new(seed),
    homes: @start.land.first_houses,
    streets: @start.streets,
    free: grid.all_plots.filter(it => @start.is_free(it)),
  }

  try draft.build_first_bridge(for_bridges, @crossings)

  // A starting house is far from the water and trades slowly, so its street can't wait.
  if for_houses == :old_town { try draft.serve(@start.land.first_houses, for_houses.goal) }

  // Half of the drafts have one bridge more than they need, since that brings more plots near one.
  bridge_count = bridges_needed(for_bridges, for_piers, for_houses) + draft.rng.below(2)
  for _ in 1..bridge_count { try draft.build_next_bridge(for_bridges, @crossings) }
  draft.mark_urgent()

  // Cosmopolitans needs houses that are built early and near a bridge. The piers' streets would
  // delay those, but can bring more plots near one, so some drafts lay them first.
  try draft.build_piers(for_piers, @aims)
  if draft.rng.chance(0.3) { draft.mark_urgent() }

  if for_houses == :back_lanes {
    try draft.serve(grid.all_plots.filter(it => it.column == grid.columns - 1), for_houses.goal)
  }

  draft.in_turns(has_quick_houses: for_houses == :cosmopolitans)
}

// Still water's piers lie between two bridges, and one bridge has too few plots near it for
// Cosmopolitans. So only Edge of town can do with one, and only without either of those.
table bridges_needed(
  for_bridges: Commission,
  for_piers: Commission,
  for_houses: Commission,
) -> Int {
  _             | :still_water | _              => 2
  _             | _            | :cosmopolitans => 2
  :edge_of_town | _            | _              => 1
  _             | _            | _              => 2
}

// `homes` are the starting houses, and `houses` are those that the draft has added. The first
// `urgent_count` moves of `paving` are made before any house is built.
type Draft {
  rng: random.Rng,
  homes: List<Plot>,
  streets: List<Plot>,
  free: List<Plot>,
  water: River = River(),
  paving: List<Move> = [],
  urgent_count: Size = 0,
  houses: List<Plot> = [],
}

fn Draft.mark_urgent(edit self) { @urgent_count = @paving.size }

// Finding a plot's neighbors looks at every plot, which is too slow for thousands of drafts.
const neighbors: Map<Plot, List<Plot>> = Map.of(grid.all_plots, plot => (plot, plot.neighbors()))

fn beside(plot: Plot) -> List<Plot> { neighbors.get(plot) else panic("every plot is listed") }

fn Draft.pick<T: Copy>(edit self, choices: [T]) -> T? {
  if choices.is_empty() { none } else { choices[@rng.below(choices.size)] }
}

fn Draft.spent(self, bank: Bank) -> Int {
  @paving.count(it => it.plot.bank == bank) + @houses.count(it => it.bank == bank)
}

fn Draft.lay(edit self, move: Move) {
  @paving.push(move)
  @streets.push(move.plot)
  @free.retain(it => it != move.plot)
}

// Lays the fewest streets that lead from any of the starts to any of the goals.
fn Draft.pave(edit self, starts: [Plot], goals: [Plot]) -> ()? {
  var ways = Deque<List<Plot>>(), seen = Set<Plot>()
  for start in @rng.sample(starts, starts.size) { ways.push_back([start]) }
  while ways.pop_front() is some(way) {
    end = way[way.size - 1]
    if seen.has(end) { continue }
    seen.add(end)
    if goals.has(end) {
      for plot in way.filter(it => @free.has(it)) { @lay(Move { plot, work: :street }) }
      return some(())
    }

    for next in @rng.sample(beside(end), beside(end).size) {
      if seen.has(next) { continue }
      if @streets.has(next) {
        ways.push_front(way + [next])
      } else if @free.has(next) and not next.is_quay() {
        ways.push_back(way + [next])
      }
    }
  }

  none
}

fn Draft.bridge_quays(self) -> List<Plot> {
  @water.bridges.flat_map(it => [it.west.quay, it.east.quay])
}

fn Draft.has_room(self, aim: Aim) -> Bool {
  @free.has(aim.half.quay) and @water.preview(aim.half) != :blocked
}

// Lays a street to the aim, and builds its half. A linked one is reached from a bridge's quay, and
// any other from whichever street is nearest.
fn Draft.reach(edit self, aim: Aim, is_linked: Bool) -> ()? {
  starts = if is_linked { @bridge_quays() } else { copy @streets }
  try @pave(starts, [aim.from])
  @lay(Move { plot: aim.half.quay, work: :half_bridge(aim.half.heading) })
  @water.add(aim.half)
  some(())
}

fn Draft.bridge(edit self, crossing: Crossing, is_linked: Bool) -> ()? {
  try @reach(crossing.west, is_linked: is_linked)
  try @reach(crossing.east, is_linked: is_linked)
  if @water.bridge_of(crossing.east.half) is none { none } else { some(()) }
}

fn Draft.build_first_bridge(edit self, commission: Commission, choices: [Crossing]) -> ()? {
  suitable = choices.filter(
    it => commission != :edge_of_town or is_at_an_end(it.west) or is_at_an_end(it.east)
  )
  @bridge(try @pick(suitable), is_linked: false)
}

fn is_at_an_end(aim: Aim) -> Bool { aim.half.quay.row == 0 or aim.half.quay.row == grid.rows - 1 }

// It's the second bridge that meets Matching pair or Ring road, so a third can be any.
fn Draft.build_next_bridge(edit self, commission: Commission, choices: [Crossing]) -> ()? {
  is_second = @water.bridges.size == 1
  must_match = is_second and commission == :matching_pair
  suitable = choices.filter(
    it => @has_room(it.west)
      and @has_room(it.east)
      and (not must_match or it.joint == @water.bridges[0].joint)
  )
  crossing = try @pick(suitable)

  // A few other drafts link it too, so that a river's drafts don't all fail in the same way.
  is_linked = (is_second and commission == :ring_road) or @rng.chance(0.1)
  @bridge(crossing, is_linked: is_linked)
}

// A half that doesn't join is a pier by the end, whether it misses or waits.
fn Draft.pier(edit self, aims: [Aim], is_linked: Bool) -> ()? {
  aim = try @pick(aims.filter(it => @has_room(it) and @water.preview(it.half) is not :joins(_)))
  @reach(aim, is_linked: is_linked)
}

fn Draft.build_piers(edit self, commission: Commission, aims: [Aim]) -> ()? {
  match commission {
    :anglers_club => for _ in 0..commission.goal { try @pier(aims, is_linked: true) }
    :fish_market => {
      // One quay touches too few plots for all the houses, so there are two piers or three.
      for _ in 0..2 + @rng.below(2) { try @pier(aims, is_linked: true) }
      piers = @water.piers + @water.waiting()
      try @serve(
        grid.all_plots.filter(plot => piers.any(it => it.quay.touches(plot))),
        commission.goal,
      )
    }
    :still_water => for bank in Bank.all {
      rows = @bridge_quays().filter(it => it.bank == bank).map(it => it.row).sorted()
      between = aims.filter(
        it => it.half.bank() == bank and rows[0] < it.half.quay.row < rows[rows.size - 1]
      )
      try @pier(between, is_linked: false)
    }
    else => panic("that isn't a commission for piers")
  }

  some(())
}

// Lays streets and builds houses until so many of these plots have a house with a route.
fn Draft.serve(edit self, wanted: [Plot], count: Int) -> ()? {
  loop {
    routed = routes.find_all(@streets, @water.bridges).map(it => it.end())
    usable = wanted.filter(it => @free.has(it) or @homes.has(it))
    served = usable.filter(plot => beside(plot).any(it => routed.has(it)))
    var unbuilt = served.filter(it => @free.has(it))

    // A town that has too few moves to build on all of these has less than none to spare.
    spare =
      Bank.all.map(bank => moves_per_bank - @spent(bank) - unbuilt.count(it => it.bank == bank))
    if served.size + spare.sum(it => min(it, 0)) >= count {
      var lacking = count - (served.size - unbuilt.size)
      for plot in @rng.sample(unbuilt, unbuilt.size) {
        if lacking <= 0 or @spent(plot.bank) >= moves_per_bank { continue }
        @houses.push(plot)
        @free.retain(it => it != plot)
        lacking -= 1
      }

      return some(())
    }

    // The next street heads for the nearest of a few, so that drafts differ in where they go.
    unserved = usable.filter(it => not served.has(it) and spare[Int(it.bank)] > 0)
    goals = @rng.sample(unserved, min(unserved.size, 1 + @rng.below(8))).flat_map(beside)
    try @pave(routed, goals)
  }
}

const moves_in_all = 2 * moves_per_bank

// The town that moves when so many moves have been made.
fn turn_after(count: Int) -> Bank { Bank.all[count / moves_per_turn % 2] }

// How many of a town's moves come early enough for a house that buys at this rate to borrow all
// three features. A house trades on the move that builds it, and on each one after.
fn moves_in_time(bank: Bank, goods_per_move: Int) -> Int {
  trades = trade.most_goods.ceil_div(goods_per_move)
  List.filled_by(moves_in_all - trades + 1, turn_after).count(it => it == bank)
}

expect Bank.all.map(bank => moves_in_time(bank, 4)) == [16, 15]
expect Bank.all.map(bank => moves_in_time(bank, 3)) == [13, 12]

// The houses that there's time for, once the urgent streets are laid, and that would then borrow
// all three features. One beside a bridge buys 4 goods a move, and one a street further off buys 3.
fn Draft.quick_houses(self, bank: Bank) -> List<Plot> {
  urgent = @paving[..@urgent_count].map(it => it.plot)
  found = routes.find_all(urgent, @water.bridges).filter(it => it.end().bank == bank)
  plots = (@houses + @free).filter(it => it.bank == bank)
  nearest = plots.filter(plot => found.any(it => it.steps.size == 1 and it.end().touches(plot)))
  further = plots.filter(
    plot => not nearest.has(plot) and found.any(it => it.steps.size == 2 and it.end().touches(plot))
  )

  // The further ones need longer, so they go first, but they mustn't crowd out the nearest.
  paved = urgent.count(it => it.bank == bank)
  time = moves_in_time(bank, 4) - paved
  further_count = min(moves_in_time(bank, 3) - paved, time - nearest.size)
  quick = further[..further_count.clamp(0, further.size)] + nearest
  quick[..time.clamp(0, quick.size)]
}

// A draft is only worth playing if it has nearly enough quick houses for Cosmopolitans. A couple of
// starting houses may make up the rest.
const fewest_quick_houses: Int = Commission.cosmopolitans.goal - 2

// Each town lays its urgent streets, builds its quick houses, does the rest of the draft, and then
// uses up its moves on houses anywhere.
fn Draft.in_turns(self, has_quick_houses: Bool) -> List<Move>? {
  var by_bank = List<List<Move>>(), quick_count = 0
  for bank in Bank.all {
    quick = if has_quick_houses { @quick_houses(bank) } else { List<Plot>() }
    quick_count += quick.size
    planned = @paving[..@urgent_count]
      + quick.map(house_on)
      + @paving[@urgent_count..]
      + @houses.filter(it => not quick.has(it)).map(house_on)
    needed = planned.filter(it => it.plot.bank == bank)
    if needed.size > moves_per_bank { return none }
    by_bank.push(needed + @free.filter(it => it.bank == bank and not quick.has(it)).map(house_on))
  }

  if has_quick_houses and quick_count < fewest_quick_houses { return none }
  var made = List<Move>()
  for count in 0..moves_in_all { made.push(by_bank[Int(turn_after(count))].remove(0)) }
  made
}

fn house_on(plot: Plot) -> Move { Move { plot, work: :house } }
