import ./geometry { Point }
import ./helpers {
  at, first_moves, game_from, move, random_game, to_a_kink, to_a_pavilion, to_a_stair,
}
import ./joint { Joint }
import ./record

test "nothing scores until the first bridge is finished" {
  expect game_from("1.alone.sC5.sD5.bE50.sH5.sG4.hD4").score() == 0

  // The houses behind the two middle wells now have a route, and the other four don't.
  expect game_from("1.alone.{to_a_kink}").score() == 4
}

test "the three joints can all be built on the first river" {
  played = game_from("1.alone.{to_a_kink}.{to_a_stair}.{to_a_pavilion}")
  expect played.river.bridges.map(bridge => bridge.joint) == [Joint.kink, :stair, :pavilion]

  // G3 touches G4, so four houses reach both the kink and the stair.
  expect played.score() == 4 * 4 + 2 * 2
}

test "a move is refused for the right reason" {
  played = game_from("1.alone.sC5.sD5.bE50.hD4.sH5.sG4")
  expect played.refusal(move(each("hC5", "sD4", "hC6", "sB5"))) == Refusal.taken
  expect played.refusal(move("sD1")) == Refusal.no_street
  expect played.refusal(move("bE60")) == Refusal.no_approach
  expect played.refusal(move(each("sF5", "bF5-35", "bF514", "bG525"))) == Refusal.bad_aim
}

test "a second street into a quay gives it more aims, and a neighbor's half takes some away" {
  expect game_from("1.alone.sH5.sG4").aims(at("F5")).map(half => half.heading) == [13, 25, 37]
  expect game_from("1.alone.sH5.sG4.sG5").aims(at("F5")).size == 6
  expect game_from("1.alone.sH5.sG4.sG5.sG3.bF425").aims(at("F5")).map(half => half.heading)
    == [13, 25, 37]
}

test "friends take three moves each, and the squares go first" {
  expect game_from("1.friend").refusal(move("sH5")) == Refusal.out_of_turn
  expect game_from("1.friend.sC5.sD5").turn() == Bank.west
  expect game_from("1.friend.sC5.sD5.bE50").refusal(move("hA1")) == Refusal.out_of_turn
  expect game_from("1.friend.{to_a_kink}").turn() == Bank.west
}

test "a bank can't spend the other's moves" {
  var played = game_from("1.alone")
  free = grid.plots_of(:west).filter(plot => played.is_free(plot))
  for plot in free[..24] { played.play(Move { plot, work: :house }) }
  expect played.refusal(Move { plot: free[24], work: :house }) == Refusal.no_moves_left
  expect played.moves_left(:east) == 24 and not played.is_over()
}

fn side_of(line: (Point, Point), point: Point) -> F64 {
  (along, out) = (line.1 - line.0, point - line.0)
  along.x * out.y - along.y * out.x
}

fn do_cross(a: (Point, Point), b: (Point, Point)) -> Bool {
  side_of(a, b.0) * side_of(a, b.1) < 0.0 and side_of(b, a.0) * side_of(b, a.1) < 0.0
}

fn tip_of(half: Half) -> Point { Point { x: geometry.tip_x(half.bank()), y: F64(half.tip) } }

fn deck_of(half: Half) -> (Point, Point) { (geometry.center(half.quay), tip_of(half)) }

test "any game can be finished, and no two lines cross on its map" (
  number: RiverNumber,
  company: Company,
  seed: u16,
  may_clear: Bool,
) {
  set_time_limit(120s)
  played = random_game(number, company, seed, may_clear: may_clear)
  expect played.moves_left(:west) == 0 and played.moves_left(:east) == 0
  expect played.river.waiting().is_empty()

  used = played.streets + played.houses.map(house => house.plot) + played.land.groves
  expect Set.of(used).size == used.size
  expect played.standings().all(standing => (standing.points() > 0) == (standing.route is not none))

  decks = played.river.halves.map(deck_of)
  lines = decks + played.river.bridges.map(bridge => (tip_of(bridge.west), tip_of(bridge.east)))
  expect not lines.any(a => lines.any(b => do_cross(a, b)))
}

// The proofs only compare how far downstream the ends are, and Hexley's quays aren't in a line.
test "no two halves that the river has room for cross on the map" {
  halves = grid.all_plots.flat_map(quay => survey.aims(quay, grid.all_plots, Land(1)))
  var crossings = 0
  for first in halves {
    var water = River()
    water.add(first)
    for second in halves.filter(half => do_cross(deck_of(first), deck_of(half))) {
      expect water.preview(second) == :blocked
      crossings += 1
    }
  }

  expect crossings > 0
}

fn shares(played: Game) -> (Int, Int, Int) {
  (played.score(), played.score_of(:west), played.score_of(:east))
}

test "a commission pays 20 to each town, whoever meets it" {
  before = game_from(helpers.near_a_ring)
  expect shares(before) == (4, 2, 2)
  expect before.newly_met_by(move("bF613")) == [Commission.ring_road]
  expect before.newly_met_by(move(each("bF625", "bF637", "hF6", "sF6", "hC5"))) == []
  expect before.after(move("bF613")).map(shares) == (48, 24, 24)
}

// Each move that meets a commission, by its number.
fn milestones(written: Str) -> List<Text> {
  var found = List<Text>()
  for count, next in game_from(written).moves {
    for commission in game_from(first_moves(written, count)).newly_met_by(next) {
      found.push("{count + 1}: {commission.title}")
    }
  }

  found
}

test "three whole games meet their commissions at the right moves, for the right scores" {
  expect milestones(helpers.one_city) == ["44: Ring road", "48: Anglers' club", "48: Old town"]
  expect game_from(first_moves(helpers.one_city, 47)).score() == 269
  expect shares(game_from(helpers.one_city)) == (360, 189, 171)

  expect milestones(helpers.good_neighbors)
    == ["40: Edge of town", "42: Back lanes", "48: Fish market"]
  expect shares(game_from(helpers.good_neighbors)) == (171, 80, 91)

  expect milestones(helpers.trading_partners)
    == ["16: Matching pair", "48: Still water", "48: Cosmopolitans"]
  expect [16, 47, 48].map(count => game_from(first_moves(helpers.trading_partners, count)).score())
    == [53, 179, 261]
}

test "without its c, a game that would meet three commissions scores only its houses" {
  played = game_from(helpers.one_city.replace("1c.", "1."))
  expect played.met() == [] and shares(played) == (240, 129, 111)
}

test "commissions change nothing that a move does but its score, and each pays once, as previewed" (
  number: RiverNumber,
  company: Company,
  seed: u16,
  may_clear: Bool,
) {
  set_time_limit(120s)
  var plain = Game(number, company), played = Game(number, company, has_commissions: true)
  var paid = List<Commission>()
  for next in random_game(
    number,
    company,
    seed,
    has_commissions: true,
    may_clear: may_clear,
  ).moves {
    expect plain.newly_met_by(next) == []
    paid += played.newly_met_by(next)
    plain.play(next)
    played.play(next)
    expect played.river == plain.river and played.houses == plain.houses
    expect Set.of(paid).size == paid.size
    (total, west, east) = shares(plain)
    expect shares(played) == (total + 40 * paid.size, west + 20 * paid.size, east + 20 * paid.size)
  }
}

fn house_on(played: Game, name: Str) -> House? {
  played.houses.first_where(it => it.plot == at(name))
}

fn moves_left(played: Game) -> List<Int> { Bank.all.map(bank => played.moves_left(bank)) }

test "clearing takes a house's points and one move, and the other houses then trade" {
  before = game_from(helpers.seven_houses)
  after = game_from("{helpers.seven_houses}.xE6")
  expect shares(before) == (20, 12, 8) and moves_left(before) == [17, 18]
  expect shares(after) == (18, 9, 9) and moves_left(after) == [16, 18]
  expect house_on(before, "F4")?.borrowed() == 0 and house_on(after, "F4")?.borrowed() == 1
  expect after.is_free(at("E6"))
}

test "a house on a cleared plot starts with no goods" {
  played = game_from("{helpers.seven_houses}.xE6.hE6")

  // It has had one move's trade.
  expect house_on(played, "E6")?.goods == 4
  expect shares(played) == (21, 11, 10) and moves_left(played) == [15, 18]
}

test "a cleared quay can take half a bridge" {
  expect game_from(helpers.house_in_the_way).refusal(move("bE6-12")) == Refusal.taken
  expect game_from("{helpers.house_in_the_way}.xE6").score() == 4
  played = game_from("{helpers.house_in_the_way}.xE6.bE6-12.bF613")
  expect played.river.bridges.map(bridge => bridge.joint) == [Joint.kink, :pavilion]
  expect played.met() == [Commission.ring_road] and played.score() == 48
  expect moves_left(played) == [17, 19]
}

test "clearing is refused for the right reason" {
  played = game_from(helpers.seven_houses)
  expect played.refusal(move(each("xA1", "xB5", "xC5", "xC6", "xE5"))) == Refusal.no_house
  for plot in played.land.first_houses {
    expect played.clearing_refusal(plot) == Refusal.first_house
  }

  expect game_from("1.friend.hC5.hC4.xC5").refusal(move("xC4")) == Refusal.out_of_turn
  expect game_from(first_moves(helpers.one_city, 47)).refusal(move("xH7")) == Refusal.no_moves_left
  expect game_from(helpers.one_city).refusal(move("xE7")) == Refusal.game_over
}

test "a random game's houses are those that were built and not cleared since" (
  number: RiverNumber,
  company: Company,
  seed: u16,
) {
  set_time_limit(120s)
  played = random_game(number, company, seed, may_clear: true)
  standing = grid.all_plots.filter(
    plot => played.land.first_houses.has(plot)
      or played.moves.last_where(it => it.plot == plot)?.work == :house
  )
  expect played.houses.map(it => it.plot.name()).sorted() == standing.map(it => it.name()).sorted()
}

test "a house that a met commission needs can't be cleared, though it can without the c" {
  (written, word, commission) = each(
    (helpers.eight_in_back_lanes, "xJ8", Commission.back_lanes),
    (helpers.five_by_piers, "xF6", Commission.fish_market),
    (helpers.fourteen_cosmopolitans, "xD1", Commission.cosmopolitans),
  )
  expect game_from(written).refusal(move(word)) == Refusal.needed_for(commission)
  expect record.parse("{written}.{word}") is none
  expect record.parse("{written.replace("c.", ".")}.{word}") is not none
}

test "a commission's house can be cleared before it's met, or while there's one to spare" {
  unmet = game_from(first_moves(helpers.eight_in_back_lanes, 23))
  expect progress.toward(:back_lanes, unmet).count() == 7
  expect unmet.after(move("xJ8")).map(it => progress.toward(:back_lanes, it).count()) == 6

  played = game_from("{helpers.eight_in_back_lanes}.hA7.xJ8")
  expect played.met().has(:back_lanes)
  expect played.refusal(move("xA7")) == Refusal.needed_for(:back_lanes)
}

test "a commission's house can be cleared if another takes its place on that very move" {
  // The move's trade gives another house its third feature.
  by_trade =
    "24c.alone.sD5.bE50.sD4.sG7.bF7-47.sG1.sD3.bE3-12.hD2.bF237.hH1.hH7.hC3.hD6.hE2.hG8.hF1"
      + ".hG2.hE6.bE412.hE1.hF3.hF6.hF8.hC1.hB1.hA1.sH5.sG5.bF5-23.hC2.hB3.hA3.hI1.hJ2.hG3.hC4.hC6"
      + ".hB6.hH3"

  // The last move makes another pier.
  by_a_pier =
    "14c.alone.sB1.sC1.sD1.sG2.bF2-23.sG3.bE10.sB3.sB4.bF425.sG4.sG5.sB6.sC6.sD6.bF613.sI4"
      + ".hF3.bE612.sB7.hE5.hF7.hF5.hJ5.hE7.hA4.hA1.hJ4.hF1.hG1.hA3.hE2.hD2.hH1.hI1.hJ1.hC2.hE3.hC3"
      + ".hJ2.hH3.hJ3.hE4.hD4.hC4.hH4.hG6"

  (written, name, commission) =
    each((by_trade, "D2", Commission.cosmopolitans), (by_a_pier, "F7", Commission.fish_market))
  counted = progress.toward(commission, game_from(written)).houses
  expect counted.size == commission.goal and counted.any(house => house.plot == at(name))
  expect game_from("{written}.x{name}").met().has(commission)
}
