// A game: the moves that are allowed, and what each one does.
import ./commissions { Commission }
import ./grid { Bank, Plot }
import ./joint { Half, Heading }
import ./land { Land, RiverNumber }
import ./moves { Move }
import ./progress
import ./river { Bridge, River }
import ./routes
import ./survey
import ./trade { House, Standing }

pub const moves_per_bank = 24
pub const moves_per_turn = 3

// Alone, one builds on either bank at any time. Friends have a bank each, and take turns.
pub type Company = alone | friend

pub type Refusal =
  | game_over
  | no_moves_left
  | out_of_turn
  | taken
  | no_street
  | no_approach
  | bad_aim
  | no_house
  | first_house
  | needed_for(Commission)

pub type Game {
  pub readonly land: Land,
  pub readonly company: Company,
  pub readonly has_commissions: Bool,
  pub readonly streets: List<Plot>,
  pub readonly houses: List<House>,
  pub readonly river: River = River(),
  pub readonly moves: List<Move> = [],
}
  // Any street that reaches the water starts half a bridge, and every half bridge has its street.
  claim every street in @streets {
    if street.is_quay() {
      any half in @river.halves { half.quay == street }
    }
  }
  claim every half in @river.halves { @streets.has(half.quay) }
  // A quay has only one half, which starts from its middle and at its height.
  claim every later in 0..@river.halves.size {
    every earlier in 0..later { @river.halves[earlier].quay != @river.halves[later].quay }
  }
  claim every half in @river.halves { half.quay.is_quay() and survey.is_surveyed(half, @land) }
  // No plot has two houses, so none counts twice toward a commission.
  claim every later in 0..@houses.size {
    every earlier in 0..later { @houses[earlier].plot != @houses[later].plot }
  }
  // The starting houses always stand, and any other has its plot to itself.
  claim every plot in @land.first_houses {
    any house in @houses { house.plot == plot }
  }
  claim every house in @houses {
    @land.first_houses.has(house.plot)
      or not (@streets.has(house.plot) or @land.groves.has(house.plot))
  }
  // Nothing is bought before there's a bridge to bring it over.
  claim if @river.bridges.is_empty() {
    every house in @houses { house.goods == 0 }
  }
  // Until the last move, nobody loses a half to the anglers except by a hopeless miss.
  claim if @moves.size < 48 { river.has_only_hopeless_piers(@river) }

pub fn Game.new(number: RiverNumber, company: Company, has_commissions: Bool = false) -> Game {
  claim result.streets == result.land.wells and result.river.halves.is_empty()
  claim result.houses.map(house => house.plot) == result.land.first_houses
  claim every house in result.houses { house.goods == 0 }
  claim result.has_commissions == has_commissions

  ground = Land(number)
  houses = ground.first_houses.map(plot => House { plot })
  Game { land: ground, company, has_commissions, streets: ground.wells, houses }
}

pub fn Game.commissions(self) -> List<Commission> {
  if @has_commissions { commissions.of_river(@land.number) } else { [] }
}

pub fn Game.moves_left(self, bank: Bank) -> Int {
  moves_per_bank - @moves.count(move => move.plot.bank == bank)
}

pub fn Game.moves_to_go(self) -> Int { 2 * moves_per_bank - @moves.size }
pub fn Game.is_over(self) -> Bool { @moves_to_go() <= 0 }

// The bank whose turn it is, if the players are taking turns.
pub fn Game.turn(self) -> Bank? {
  if @company == :alone or @is_over() { return none }
  if @moves.size / moves_per_turn % 2 == 0 { :west } else { :east }
}

pub fn Game.moves_left_in_turn(self) -> Int { moves_per_turn - @moves.size % moves_per_turn }

pub fn Game.is_free(self, plot: Plot) -> Bool {
  not (@streets.has(plot) or @land.groves.has(plot) or @houses.any(house => house.plot == plot))
}

// Why a town has to sit this move out, if it has to.
fn Game.turn_refusal(self, bank: Bank) -> Refusal? {
  if @moves_left(bank) <= 0 { return :no_moves_left }
  if @turn() == bank.opposite() { return :out_of_turn }
  none
}

// Why a house can't go on this plot, if it can't.
pub fn Game.house_refusal(self, plot: Plot) -> Refusal? {
  if @is_over() { return :game_over }
  if not @is_free(plot) { return :taken }
  @turn_refusal(plot.bank)
}

// A street needs all that a house does, and another street to grow from.
pub fn Game.street_refusal(self, plot: Plot) -> Refusal? {
  if @house_refusal(plot) is some(refusal) { return refusal }
  if not @streets.any(street => street.touches(plot)) { return :no_street }
  if not plot.is_quay() { return none }
  if not survey.approaches(plot).any(from => @streets.has(from)) { return :no_approach }
  if @aims(plot).is_empty() { :bad_aim } else { none }
}

// Why there's no clearing this plot, if there isn't.
pub fn Game.clearing_refusal(self, plot: Plot) -> Refusal? {
  if @is_over() { return :game_over }
  if not @houses.any(house => house.plot == plot) { return :no_house }
  if @land.first_houses.has(plot) { return :first_house }
  if @turn_refusal(plot.bank) is some(refusal) { return refusal }

  // A commission that was lost could be met again, and would then pay twice.
  later = @if_cleared(plot)
  :needed_for(try @met().first_where(it => not progress.toward(it, later).is_met()))
}

// The game after clearing a plot and trading, whatever that does to the commissions.
fn Game.if_cleared(self, plot: Plot) -> Game {
  proved require not @land.first_houses.has(plot)

  var later = self
  later.carry_out(Move { plot, work: :clear })
  later
}

// The half bridges that could start from this quay now, from upstream to downstream.
pub fn Game.aims(self, quay: Plot) -> List<Half> {
  claim every half in result {
    half.quay == quay and quay.is_quay() and survey.is_surveyed(half, @land)
  }

  // It offers each swing of each street that arrives, unless the river has no room for it.
  claim every half: Half {
    result.has(half)
      == (@river.preview(half) != :blocked and survey.is_aim(half, quay, @streets, @land))
  }

  halves = survey.aims(quay, @streets, @land)
  halves.filter(half => @river.preview(half) != :blocked).sorted_by(half => half.tip)
}

// The rules for a move, put as a player would put them.
spec fn Game.allows(self, move: Move) -> Bool {
  plot = move.plot
  is_empty = not @streets.has(plot)
    and not @land.groves.has(plot)
    and every house in @houses { house.plot != plot }
  has_a_move = @moves.size < 48 and @moves.count(made => made.plot.bank == plot.bank) < 24
  is_its_turn = @company == :alone or (plot.bank == :west) == (@moves.size % 6 < 3)
  has_a_move and is_its_turn and match move.work {
    :house => is_empty
    :street => is_empty and plot.column > 0 and any street in @streets { street.touches(plot) }
    :half_bridge(heading) => is_empty and any aim in @aims(plot) { aim.heading == heading }
    :clear => not @land.first_houses.has(plot)
      and (any house in @houses { house.plot == plot })
      and keeps_commissions(self, @if_cleared(plot))
  }
}

spec fn keeps_commissions(earlier: Game, later: Game) -> Bool {
  every commission in earlier.commissions() {
    if progress.is_true_of(commission, earlier) { progress.is_true_of(commission, later) }
  }
}

pub fn Game.refusal(self, move: Move) -> Refusal? {
  claim (result is none) == @allows(move)

  if move.work == :house { return @house_refusal(move.plot) }
  if move.work == :clear { return @clearing_refusal(move.plot) }
  if @street_refusal(move.plot) is some(refusal) { return refusal }
  is_aimed_well = if move.work == :street {
    not move.plot.is_quay()
  } else {
    @half_of(move) is not none
  }

  if is_aimed_well { none } else { :bad_aim }
}

// The half bridge that a move would start.
pub fn Game.half_of(self, move: Move) -> Half? {
  claim if result is some(half) { half.quay == move.plot and @river.preview(half) != :blocked }

  @aims(move.plot).first_where(half => move.work == :half_bridge(half.heading))
}

// The page previews an aim, and then plays a move that only has that aim's quay and heading.
pub proof fn a_move_builds_the_half_that_was_aimed(played: Game, quay: Plot, aim: Half) {
  require played.aims(quay).has(aim)
  claim played.half_of(Move { plot: aim.quay, work: :half_bridge(aim.heading) }) == aim
}

pub fn Game.play(edit self, move: Move) {
  claim fails == (old @refusal(move) is not none)
  claim if fails { identical(self, old self) } else { @moves == old @moves + [move] }
  claim identical(@land, old @land) and @company == old @company
  claim @has_commissions == old @has_commissions
  claim if succeeds {
    @river.halves == old @river.halves + new_halves(old self, move)
  }

  // A bridge gets just the partner and the joint that were previewed, and no move alters another.
  claim if succeeds {
    @river.bridges == old @river.bridges + previewed_bridges(old self, move)
  }

  // The only piers that a move makes are a previewed miss, until the 48th leaves nothing waiting.
  claim if succeeds and @moves.size < 48 {
    @river.piers == old @river.piers + previewed_piers(old self, move)
  }

  claim if succeeds and @moves.size == 48 {
    every half in @river.halves { not @river.is_waiting(half) }
  }

  // A move adds its own street or house, or clears its own plot. Then each house trades over the
  // streets as they stand.
  claim if succeeds { @streets == old @streets + new_streets(move) }
  claim if succeeds {
    @houses.size == kept_houses(old self, move).size + new_houses(move).size
  }

  claim if succeeds {
    every i, house in kept_houses(old self, move) + new_houses(move) {
      trade.has_traded(house, @houses[i], @streets, @river.bridges)
    }
  }

  // No house that's left standing loses a feature, or gains two at once.
  claim if succeeds {
    every i, house in kept_houses(old self, move) {
      0 <= @houses[i].borrowed() - house.borrowed() <= 1
    }
  }

  // Only clearing takes away anything that a commission counts.
  claim if move.work != :clear { progress.has_grown(old self, self) }

  // Even clearing loses no commission that's met.
  claim if move.work == :clear { keeps_commissions(old self, self) }

  // Nobody builds over what's there, or after the end.
  claim if succeeds {
    old @is_free(move.plot) == (move.work != :clear) and not old @is_over()
  }

  if @refusal(move) is some(refusal) { fail refusal }
  @carry_out(move)
}

spec fn new_streets(move: Move) -> [Plot] {
  if move.work is :house | :clear { [] } else { [move.plot] }
}

spec fn kept_houses(game: Game, move: Move) -> [House] {
  if move.work == :clear {
    game.houses.filter(house => house.plot != move.plot)
  } else {
    game.houses
  }
}

spec fn new_houses(move: Move) -> [House] {
  if move.work == :house { [House { plot: move.plot, goods: 0 }] } else { [] }
}

spec fn new_halves(game: Game, move: Move) -> [Half] {
  if game.half_of(move) is some(half) { [half] } else { [] }
}

spec fn previewed_bridges(game: Game, move: Move) -> [Bridge] {
  half = game.half_of(move) else return []
  if game.river.preview(half) is :joins(bridge) { [bridge] } else { [] }
}

spec fn previewed_piers(game: Game, move: Move) -> [Half] {
  half = game.half_of(move) else return []
  if game.river.preview(half) is :misses(other) { [other, half] } else { [] }
}

fn Game.carry_out(edit self, move: Move) {
  proved require if move.work == :clear {
    not @land.first_houses.has(move.plot)
  } else {
    @allows(move)
  }

  if @half_of(move) is some(half) { @river.add(half) }
  match move.work {
    :house => @houses.push(House { plot: move.plot })
    :street | :half_bridge(_) => @streets.push(move.plot)
    :clear => @houses.retain(house => house.plot != move.plot)
  }

  @moves.push(move)
  @houses = trade.after_trading(@houses, @streets, @river.bridges)
  if @is_over() { @river.stop_waiting() }
}

// The game as it would be after a move, or none if that's refused.
pub fn Game.after(self, move: Move) -> Game? {
  claim (result is not none) == @allows(move)
  claim if result is some(later) { later.moves == @moves + [move] }
  claim if result is some(later) { later.commissions() == @commissions() }
  claim if result is some(later) {
    if move.work == :clear {
      keeps_commissions(self, later)
    } else {
      progress.has_grown(self, later)
    }
  }

  var next = self
  next.play(move) catch _ { return none }
  next
}

// Clearing removes just the chosen house, and costs just one move.
pub proof fn clearing_takes_one_house_and_one_move(played: Game, plot: Plot, later: Game) {
  require played.after(Move { plot, work: :clear }) == later
  claim later.is_free(plot) and later.houses.size == played.houses.size - 1
  claim every house in played.houses {
    house.plot == plot
      or any kept in later.houses { kept.plot == house.plot and kept.goods >= house.goods }
  }

  claim later.streets == played.streets
  claim later.river.halves == played.river.halves and later.river.bridges == played.river.bridges
  claim later.moves_left(plot.bank) == played.moves_left(plot.bank) - 1
  claim later.moves_left(plot.bank.opposite()) == played.moves_left(plot.bank.opposite())

  others = played.houses.filter(house => house.plot != plot)
  prove later.houses.size == others.size
  prove every i, house in others {
    later.houses[i].plot == house.plot and later.houses[i].goods >= house.goods
  }

  prove every house in played.houses { house.plot == plot or others.has(house) }
  all_but_one_are_elsewhere(played.houses, plot)
}

proof fn all_but_one_are_elsewhere(houses: [House], plot: Plot) {
  require every later in 0..houses.size {
    every earlier in 0..later { houses[earlier].plot != houses[later].plot }
  }

  claim houses.count(house => house.plot != plot)
    == houses.size - (if houses.any(house => house.plot == plot) { 1 } else { 0 })

  if houses.size > 0 { all_but_one_are_elsewhere(houses[1..], plot) }
}

// Whether this is the earlier game, with any number of moves added.
pub fn Game.continues(self, earlier: Game) -> Bool {
  @land.number == earlier.land.number
    and @company == earlier.company
    and @has_commissions == earlier.has_commissions
    and @moves.size >= earlier.moves.size
    and @moves[..earlier.moves.size] == earlier.moves
}

spec fn Game.has_route(self, house: House) -> Bool {
  routes.has_route(house.plot, @streets, @river.bridges)
}

spec fn Game.points_due(self, house: House) -> Int {
  trade.points_due(house, @streets, @river.bridges)
}

pub fn Game.standings(self) -> List<Standing> {
  claim result.size == @houses.size and every i, house in @houses { result[i].house == house }

  // A house scores if it has a continuous route across, and only then.
  claim every standing in result { (standing.points() > 0) == @has_route(standing.house) } by {
    trade.scores_just_with_a_route(standing, @streets, @river.bridges)
  }

  claim every standing in result { standing.points() == @points_due(standing.house) }
  claim every standing in result { trade.is_accurate(standing, @streets, @river.bridges) }

  trade.standings(@houses, @streets, @river.bridges)
}

// The commissions that are met. They're judged afresh each time, so Undo has nothing to take back.
pub fn Game.met(self) -> List<Commission> {
  claim result == @commissions().filter(commission => progress.is_true_of(commission, self))

  @commissions().filter(commission => progress.toward(commission, self).is_met())
}

// The commissions that a move would meet, and that aren't met yet.
pub fn Game.newly_met_by(self, move: Move) -> List<Commission> {
  claim if not @has_commissions or not @allows(move) { result.is_empty() }
  claim if @has_commissions and @after(move) is some(later) { result == newly_true(self, later) }

  if not @has_commissions { return [] }
  later = @after(move) else return []
  @commissions()
    .filter(it => progress.toward(it, later).is_met() and not progress.toward(it, self).is_met())
}

spec fn newly_true(earlier: Game, later: Game) -> [Commission] {
  earlier.commissions()
    .filter(it => progress.is_true_of(it, later) and not progress.is_true_of(it, earlier))
}

spec fn Game.rewards_due(self) -> Int { @commissions().count(it => progress.is_true_of(it, self)) }

// A move keeps all that was met, and adds just what was previewed. So no commission pays twice.
pub proof fn a_commission_pays_once_as_previewed(played: Game, move: Move, later: Game) {
  require played.after(move) == later

  // Clearing only has to spare the commissions that the game has.
  claim every commission: Commission {
    if move.work != :clear or played.commissions().has(commission) {
      if progress.is_true_of(commission, played) { progress.is_true_of(commission, later) }
    }
  } by {
    if move.work != :clear { progress.stays_true(commission, played, later) }
  }

  claim later.rewards_due() == played.rewards_due() + newly_true(played, later).size
}

pub fn Game.score(self) -> Int {
  claim result == @houses.sum(house => @points_due(house)) + 40 * @rewards_due()

  @standings().sum(standing => standing.points()) + commissions.reward * @met().size
}

pub fn Game.score_of(self, bank: Bank) -> Int {
  claim result
    == @houses.sum(house => if house.plot.bank == bank { @points_due(house) } else { 0 })
      + 20 * @rewards_due()

  @standings().filter(it => it.house.plot.bank == bank).sum(standing => standing.points())
    + commissions.reward / 2 * @met().size
}

// Piers and waiting halves are worth nothing, however many houses stand beside them.
pub proof fn nothing_scores_without_a_bridge(played: Game) {
  claim if played.river.bridges.is_empty() { played.score() == 0 }

  if played.river.bridges.is_empty() {
    prove every commission: Commission { not progress.is_true_of(commission, played) } by {
      progress.needs_a_bridge(commission, played)
    }

    prove played.rewards_due() == 0
  }
}
