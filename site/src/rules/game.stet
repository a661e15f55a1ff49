// A game: what it holds, what is always true of it, and whose turn it is. Its parts have the rest.
import ./commissions { Commission }
import ./grid { Bank, Plot }
import ./joint { Half, Heading }
import ./land { Land, RiverNumber }
import ./moves { Move }
import ./progress
import ./river { Bridge, River }
import ./routes
import ./survey
import ./trade { House, Standing }

part game/refusals, game/moving, game/scores, game/rewards, lemmas/game

pub const moves_per_bank = 24
pub const moves_per_turn = 3

// Alone, one builds on either bank at any time. Friends have a bank each, and take turns.
pub type Company = alone | friend

pub type Game {
  pub readonly land: Land,
  pub readonly company: Company,
  pub readonly has_commissions: Bool,
  pub readonly streets: List<Plot>,
  pub readonly houses: List<House>,
  pub readonly river: River = River(),
  pub readonly moves: List<Move> = [],
}
  // Any street that reaches the water starts half a bridge, and every half bridge has its street.
  claim every street in @streets {
    if street.is_quay() {
      any half in @river.halves { half.quay == street }
    }
  }
  claim every half in @river.halves { @streets.has(half.quay) }
  // A quay has only one half, which starts from its middle and at its height.
  claim every later in 0..@river.halves.size {
    every earlier in 0..later { @river.halves[earlier].quay != @river.halves[later].quay }
  }
  claim every half in @river.halves { half.quay.is_quay() and survey.is_surveyed(half, @land) }
  // No plot has two houses, so none counts twice toward a commission.
  claim every later in 0..@houses.size {
    every earlier in 0..later { @houses[earlier].plot != @houses[later].plot }
  }
  // The starting houses always stand, and any other has its plot to itself.
  claim every plot in @land.first_houses {
    any house in @houses { house.plot == plot }
  }
  claim every house in @houses {
    @land.first_houses.has(house.plot)
      or not (@streets.has(house.plot) or @land.groves.has(house.plot))
  }
  // Nothing is bought before there's a bridge to bring it over.
  claim if @river.bridges.is_empty() {
    every house in @houses { house.goods == 0 }
  }
  // Until the last move, nobody loses a half to the anglers except by a hopeless miss.
  claim if @moves.size < 48 { river.has_only_hopeless_piers(@river) }

pub fn Game.new(number: RiverNumber, company: Company, has_commissions: Bool = false) -> Game {
  claim result.streets == result.land.wells and result.river.halves.is_empty()
  claim result.houses.map(house => house.plot) == result.land.first_houses
  claim every house in result.houses { house.goods == 0 }
  claim result.has_commissions == has_commissions

  ground = Land(number)
  houses = ground.first_houses.map(plot => House { plot })
  Game { land: ground, company, has_commissions, streets: ground.wells, houses }
}

pub fn Game.moves_left(self, bank: Bank) -> Int {
  moves_per_bank - @moves.count(move => move.plot.bank == bank)
}

pub fn Game.moves_to_go(self) -> Int { 2 * moves_per_bank - @moves.size }
pub fn Game.is_over(self) -> Bool { @moves_to_go() <= 0 }

// The bank whose turn it is, if the players are taking turns.
pub fn Game.turn(self) -> Bank? {
  if @company == :alone or @is_over() { return none }
  if @moves.size / moves_per_turn % 2 == 0 { :west } else { :east }
}

pub fn Game.moves_left_in_turn(self) -> Int { moves_per_turn - @moves.size % moves_per_turn }

pub fn Game.is_free(self, plot: Plot) -> Bool {
  not (@streets.has(plot) or @land.groves.has(plot) or @houses.any(house => house.plot == plot))
}

// Whether this is the earlier game, with any number of moves added.
pub fn Game.continues(self, earlier: Game) -> Bool {
  @land.number == earlier.land.number
    and @company == earlier.company
    and @has_commissions == earlier.has_commissions
    and @moves.size >= earlier.moves.size
    and @moves[..earlier.moves.size] == earlier.moves
}
