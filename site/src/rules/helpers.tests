import codec
import random
import sha256
import ./game { Company, Game }
import ./grid { Bank, Plot }
import ./joint { Decimeters, Half, Joint }
import ./land { RiverNumber }
import ./moves { Move }
import ./record
import ./river { Bridge }

pub fn at(name: Str) -> Plot { grid.plot_named(name) else panic("there's no such plot") }

// A level half bridge for tests of the river, which only care about its bank and its two ends.
pub fn half(bank: Bank, root: Decimeters, tip: Decimeters) -> Half {
  Half { quay: Plot { bank, column: 0, row: 0 }, root, tip, heading: 0, height: 10 }
}

pub fn plots(names: Str) -> List<Plot> { names.words().list().map(name => at(name)) }

// A bridge for tests of routes, which only care about its quays and its joint.
pub fn bridge(west: Str, east: Str, joint: Joint) -> Bridge {
  Bridge {
    west: Half { ..half(:west, 0, 0), quay: at(west) },
    east: Half { ..half(:east, 0, 0), quay: at(east) },
    joint,
  }
}

// On river 1, each of these runs a street from a well on each bank to the water.
pub const to_a_kink = "sC5.sD5.bE50.sH5.sG4.bF513"
pub const to_a_stair = "sC2.sD2.bE20.sH3.sG3.bF3-23"
pub const to_a_pavilion = "sC8.sD8.bE8-12.sG7.bF813"

// This builds all three, links them on the east bank, and leaves a half waiting at E6.
pub const all_but_the_last_move =
  "1.alone.{to_a_kink}.hE4.hF4.hF6.hD4.hC4.{to_a_stair}.hE1.hE3.hF2.hG2.hD1"
    + ".{to_a_pavilion}.sG5.sG6.hE7.hE9.hF7.hF9.hG8.hH6.hH7.hH2.hC3.hC7.hC9.hI3.hI4.hB4.hB3.hI6.sD6.bE60"

// This builds a kink at E5, a stair at E2 and a pavilion at E6, and links all six wells to them.
pub const all_linked =
  "1.alone.{to_a_kink}.sC2.sD2.bE212.bF4-35.sD6.bE6-12.sG5.bF613.sB6.sB7.sH6.sH7.sI4.sI3"

// Seven houses have been built round a kink. Only the two oldest, E6 and E4, have borrowed a
// feature.
pub const seven_houses = "1.alone.sC5.sD5.bE50.sH5.sG4.bF513.hE6.hE4.hF4.hF6.hD4.hD6.hG5"

// The house on E6 stands where Ring road needs a half bridge.
pub const house_in_the_way = "1c.alone.sC5.sD5.bE50.sH5.sG4.bF513.hE6.sD6.sG5"

// A half from F6, at 13° downstream, would now meet Ring road.
pub const near_a_ring = "1c.alone.sC5.sD5.bE50.sH5.sG4.bF513.sD6.bE6-12.sG5"

// Three whole games, each of which meets its three commissions. They go by the titles that they
// earn.
pub const one_city = "1c.alone.hI7.hD1.hH9.sG7.bF813.sC8.sD8.bE8-12.sH5.hC7.sG4.hF9"
  + ".hE7.sC5.sD5.bE50.bF513.sH3.hG8.hH7.sC2.sD2.bE20.sG3.bF3-23.hE1.hE3.hF2.hE4.hE6"
  + ".hE9.hD4.hD6.hC3.hH2.hC4.hG2.hI1.hH6.hI3.sB3.sG5.bF613.sB4.sG6.bF713.bF4-35.hC9"

pub const good_neighbors = "14c.friend.hA1.sB4.hE7.hF1.sI1.sH8.sC5.sC6.sC7.hF4.sG4.sG3"
  + ".hA3.sC4.sC3.hF5.sG5.sG6.sB3.sB1.hA4.bF6-35.sG7.hI4.hB6.sD7.sC8.sG2.bF325.hF7"
  + ".sC9.sC2.sD2.sH1.hF9.hI7.sD1.bE10.sD6.bF2-23.hG1.hJ9.bE20.hC1.hE3.bF825.hJ1.hH3"

pub const trading_partners = "24c.friend.sB9.sC2.sD5.sG7.bF7-35.hH7.bE50.sD6.bE60.hH9.bF825.sG1"
  + ".sC3.sD3.bE3-12.bF237.hF1.hF3.hD2.hE2.hE4.sH6.sG5.bF5-23.hD4.hE7.hB7.hF6.hG2.hF9"
  + ".sD7.sD8.bE80.hG8.hH1.hH3.sC8.hE9.hD9.hI1.hI7.hF4.hB3.hC4.hC6.hG4.hH5.hI4"

// Each of these has just enough houses for a commission: J8 is one of 8 in the back lanes, F6 one
// of 5 by a pier, and D1 one of 14 cosmopolitans.
pub const eight_in_back_lanes = "15c.alone.sC2.sD2.sD3.sH3.sG2.bF325.bE312.sC8.sD8.sG7.bF813.bF7-35"
  + ".bE8-12.sD7.bE7-12.sI3.sI7.hJ8.sB7.sB9.hA9.hJ7.hJ3.hJ4"

pub const five_by_piers = "14c.alone.sC8.sC9.sD9.sH8.sG7.bF837.bE90.sB1.sC1.sG2.bF2-23.sG6.sD1"
  + ".bE1-12.sC2.sG5.bF5-35.hF6.sC3.sC4.sD4.hG4.hF4.hJ9.bE4-12.sB9.sB4.hF1.hG1.hH1.hE5.hE3"

pub const fourteen_cosmopolitans = "21c.alone.sD2.bE212.sC8.sH5.sG4.bF4-23.sD8.bE812.hD1.sG7.bF825"
  + ".hG5.hD9.hE1.hE3.hH7.hF7.hF5.hE7.hE9.sC3.hF3.hG3.hG8.sC4.sC5.sD5.hF9.sG6.bF6-35.bE512.hE6"
  + ".hE4.hF1.hG1.hH1.hC1.hB1.hA1.hI1.hF2"

pub fn game_from(written: Str) -> Game { record.parse(written) else panic("that isn't a game") }

// A game as it was written after its first `count` moves.
pub fn first_moves(written: Str, count: Int) -> Text {
  written.split('.').list()[..count + 2].join(".")
}

pub fn move(word: Str) -> Move { moves.parse(word) else panic("that isn't a move") }

pub fn finished_with_houses(start: Game) -> Game {
  var played = copy start
  while grid.all_plots.first_where(it => played.house_refusal(it) is none) is some(plot) {
    played.play(Move { plot, work: :house })
  }

  played
}

// Every move that's allowed to build on a plot.
pub fn moves_on(played: Game, plot: Plot) -> List<Move> {
  var choices: List<Move> = [Move { plot, work: :house }, Move { plot, work: :street }]
  choices += played.aims(plot).map(aim => Move { plot, work: :half_bridge(aim.heading) })
  choices.filter(choice => played.refusal(choice) is none)
}

// For each plot that a street can get to, the game in which one has got there soonest.
pub fn games_by_street(start: Game) -> List<(Plot, Game)> {
  var games = start.streets.map(street => (street, copy start))
  var next = 0
  while next < games.size {
    (street, played) = copy games[next]
    for plot in street.neighbors() {
      if games.any(it => it.0 == plot) { continue }
      if played.after(Move { plot, work: :street }) is some(later) { games.push((plot, later)) }
    }

    next += 1
  }

  games
}

// A whole game by a player who mostly heads for the water, so that the river gets crowded.
pub fn random_game(
  number: RiverNumber,
  company: Company,
  seed: u16,
  has_commissions: Bool = false,
  may_clear: Bool = false,
) -> Game {
  var played = Game(number, company, has_commissions: has_commissions), rng = random.new(seed)
  while not played.is_over() {
    var choices = grid.all_plots.flat_map(plot => moves_on(played, plot))
    if may_clear {
      clearings = played.houses.map(house => Move { plot: house.plot, work: :clear })
      choices += clearings.filter(choice => played.refusal(choice) is none)
    }

    weights = choices.map(it => match it.work {
      :house => 1.0
      :clear => 15.0
      else => F64(3.pow(4 - it.plot.column))
    })

    played.play(choices[rng.weighted(weights) else panic("there's no move to make")])
  }

  played
}

// Stands for a text that's too long to write out in a test.
pub fn fingerprint(text: Str) -> Text { codec.hex(sha256.sha256(text)[..6]) }
