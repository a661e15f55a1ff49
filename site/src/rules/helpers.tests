import codec
import random
import sha256
import ./game { Company, Game }
import ./grid { Bank, Plot }
import ./joint { Decimeters, Half, Joint }
import ./land { RiverNumber }
import ./moves { Move }
import ./river { Bridge }

pub fn at(name: Str) -> Plot { grid.plot_named(name) else panic("there's no such plot") }

// A level half bridge for tests of the river, which only care about its bank and its two ends.
pub fn half(bank: Bank, root: Decimeters, tip: Decimeters) -> Half {
  Half { quay: Plot { bank, column: 0, row: 0 }, root, tip, heading: 0, height: 10 }
}

pub fn plots(names: Str) -> List<Plot> { names.words().list().map(name => at(name)) }

// A bridge for tests of routes, which only care about its quays and its joint.
pub fn bridge(west: Str, east: Str, joint: Joint) -> Bridge {
  Bridge {
    west: Half { ..half(:west, 0, 0), quay: at(west) },
    east: Half { ..half(:east, 0, 0), quay: at(east) },
    joint,
  }
}

// On river 1, each of these runs a street from a well on each bank to the water.
pub const to_a_kink = "sC5 sD5 bE50 sH5 sG4 bF513"
pub const to_a_stair = "sC2 sD2 bE20 sH3 sG3 bF3-23"
pub const to_a_pavilion = "sC8 sD8 bE8-12 sG7 bF813"

// This builds all three, links them on the east bank, and leaves a half waiting at E6.
pub const all_but_the_last_move = "{to_a_kink} hE4 hF4 hF6 hD4 hC4 {to_a_stair} hE1 hE3 hF2 hG2 hD1"
  + " {to_a_pavilion} sG5 sG6 hE7 hE9 hF7 hF9 hG8 hH6 hH7 hH2 hC3 hC7 hC9 hI3 hI4 hB4 hB3 hI6 sD6 bE60"

// This builds a kink at E5, a stair at E2 and a pavilion at E6, and links all six wells to them.
pub const all_linked =
  "{to_a_kink} sC2 sD2 bE212 bF4-35 sD6 bE6-12 sG5 bF613 sB6 sB7 sH6 sH7 sI4 sI3"

pub fn move(word: Str) -> Move { moves.parse(word) else panic("that isn't a move") }

pub fn game_after(words: Str, company: Company = :alone) -> Game {
  var played = Game(1, company)
  for word in words.words() { played.play(move(word)) }
  played
}

pub fn finished_with_houses(start: Game) -> Game {
  var played = copy start
  while grid.all_plots.first_where(it => played.house_refusal(it) is none) is some(plot) {
    played.play(Move { plot, work: :house })
  }

  played
}

// Every move that's allowed on a plot.
pub fn moves_on(played: Game, plot: Plot) -> List<Move> {
  var choices: List<Move> = [Move { plot, work: :house }, Move { plot, work: :street }]
  choices += played.aims(plot).map(aim => Move { plot, work: :half_bridge(aim.heading) })
  choices.filter(choice => played.refusal(choice) is none)
}

// For each plot that a street can get to, the game in which one has got there soonest.
pub fn games_by_street(start: Game) -> List<(Plot, Game)> {
  var games = start.streets.map(street => (street, copy start))
  var next = 0
  while next < games.size {
    (street, played) = copy games[next]
    for plot in street.neighbors() {
      if games.any(it => it.0 == plot) { continue }
      if played.after(Move { plot, work: :street }) is some(later) { games.push((plot, later)) }
    }

    next += 1
  }

  games
}

// A whole game by a player who mostly heads for the water, so that the river gets crowded.
pub fn random_game(number: RiverNumber, company: Company, seed: u16, has_commissions: Bool = false) -> Game {
  var played = Game(number, company, has_commissions: has_commissions), rng = random.new(seed)
  while not played.is_over() {
    choices = grid.all_plots.flat_map(plot => moves_on(played, plot))
    weights =
      choices.map(it => if it.work == :house { 1.0 } else { F64(3.pow(4 - it.plot.column)) })
    played.play(choices[rng.weighted(weights) else panic("there's no move to make")])
  }

  played
}

// Stands for a text that's too long to write out in a test.
pub fn fingerprint(text: Str) -> Text { codec.hex(sha256.sha256(text)[..6]) }
