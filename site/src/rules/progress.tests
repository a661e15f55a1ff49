import ./game { Company }
import ./helpers { first_moves, game_from, random_game }
import ./land { RiverNumber }
import ./record

// The plots of all that counts. A bridge goes by its western quay.
fn names(found: Progress) -> List<Text> {
  plots = found.bridges.map(it => it.west.quay)
    + found.piers.map(it => it.quay)
    + found.houses.map(it => it.plot)
  plots.map(plot => plot.name())
}

fn summary(commission: Commission, written: Str) -> Text {
  found = toward(commission, game_from(written))
  "{found.count()}: {names(found).join(" ")}".trim()
}

test "any bridge makes a group of one, and in a tie the oldest counts" {
  commission = each(Commission.matching_pair, Commission.ring_road)
  expect summary(commission, "1c.alone.sC5.sD5.bE50") == "0:"

  // The stair at E2 is begun first and lies upstream, but the kink at E5 is joined before it.
  expect summary(commission, "1c.alone.sC2.sD2.bE20.sC5.sD5.bE50.sH5.sG4.bF513.sH3.sG3.bF3-23")
    == "1: E5"
}

test "a ring road needs both banks' streets, and doesn't go by way of the far bank" {
  // Hexley's streets link the two bridges from the start, and Foursquare's only at the last.
  linked_in_hexley = "1c.alone.sC5.sD5.bE50.sH5.sG4.bF513.sC2.sD2.bE20.sG3.bF3-23.sB3"
  expect summary(:ring_road, linked_in_hexley) == "1: E5"
  expect summary(:ring_road, "{linked_in_hexley}.sB4") == "2: E5 E2"
}

test "a pier joins the anglers' club once its quay has a route across" {
  two_piers = "1c.alone.sC5.sD5.bE5-12.sH5.sG4.bF525"
  expect summary(:anglers_club, two_piers) == "0:"
  expect summary(:anglers_club, "{two_piers}.sC2.sD2.bE212.bF4-35") == "1: F5"
  expect summary(:anglers_club, "{two_piers}.sC2.sD2.bE212.bF4-35.sB3.sB4") == "2: E5 F5"
}

test "a waiting half only counts once the last move has made it a pier" {
  before = game_from(first_moves(helpers.one_city, 47))
  expect before.river.waiting().size == 3 and toward(:anglers_club, before).count() == 0
  expect toward(:anglers_club, game_from(helpers.one_city)).is_met()
}

// What follows is a slow model of the commissions' words, which goes by the plots' names.

fn streets_linked_to(start: Plot, played: Game) -> List<Plot> {
  var linked: List<Plot> = [start]
  while played.streets.first_where(
    street => not linked.has(street) and linked.any(it => it.touches(street))
  ) is some(next) {
    linked.push(next)
  }

  linked
}

fn model_group(commission: Commission, played: Game) -> List<Text> {
  var best = List<Text>()
  for first in played.river.bridges {
    group = played.river.bridges.filter(other => {
      if commission == :matching_pair { return other.joint == first.joint }
      streets_linked_to(first.west.quay, played).has(other.west.quay)
        and streets_linked_to(first.east.quay, played).has(other.east.quay)
    })

    if group.size > best.size { best = group.map(it => it.west.quay.name()) }
  }

  best
}

fn model_counts(commission: Commission, plot: Plot, played: Game, scoring: [Plot]) -> Bool {
  name = plot.name()
  bridge_quays = played.river.bridges.flat_map(it => [it.west.quay, it.east.quay])
  pier_quays = played.river.piers.map(it => it.quay)
  goods = played.houses.first_where(it => it.plot == plot)?.goods else 0
  match commission {
    :matching_pair | :ring_road => model_group(commission, played).has(name)
    :edge_of_town => played.river.bridges.any(
      it => it.west.quay == plot and (name is "E1" | "E9" or it.east.quay.name() is "F1" | "F9")
    )
    :anglers_club =>
      pier_quays.has(plot) and streets_linked_to(plot, played).any(it => bridge_quays.has(it))
    :fish_market => scoring.has(plot) and plot.neighbors().any(it => pier_quays.has(it))
    :still_water => {
      shore = bridge_quays.filter(it => it.bank == plot.bank).map(it => it.name()).sorted()
      pier_quays.has(plot) and shore.size >= 2 and shore[0] < name < shore[shore.size - 1]
    }
    :old_town => played.houses[..6].any(it => it.plot == plot) and goods >= 24
    :back_lanes => scoring.has(plot) and name[0] is 'A' | 'J'
    :cosmopolitans => goods >= 72
  }
}

// What counts toward a commission, how many that makes, and how many it takes.
fn model_progress(commission: Commission, played: Game) -> (List<Plot>, Int, Int) {
  scoring = played.standings().filter(it => it.points() > 0).map(it => it.house.plot)
  built = played.river.halves.map(it => it.quay) + played.houses.map(it => it.plot)
  counted = grid.all_plots.filter(
    plot => built.has(plot) and model_counts(commission, plot, played, scoring)
  )
  count = if commission == :still_water {
    Set.of(counted.map(it => it.bank)).size
  } else {
    counted.size
  }

  (counted, count, [2, 2, 1, 3, 5, 2, 6, 8, 14][Int(commission)])
}

fn expect_agreement(played: Game) {
  for commission in Commission.all {
    (counted, count, goal) = model_progress(commission, played)
    found = toward(commission, played)
    expect names(found).sorted() == counted.map(plot => plot.name()).sorted()
    expect found.count() == min(count, goal) and found.is_met() == (count >= goal)
  }
}

test "each commission counts what a slow model does, at each move of games that meet all nine" {
  set_time_limit(120s)
  written = each(helpers.one_city, helpers.good_neighbors, helpers.trading_partners)
  for count in 0..=48 { expect_agreement(game_from(first_moves(written, count))) }
}

test "each commission counts what a slow model does, in random games" (
  number: RiverNumber,
  company: Company,
  seed: u16,
  may_clear: Bool,
) {
  set_time_limit(120s)
  played = random_game(number, company, seed, has_commissions: true, may_clear: may_clear)
  for count in [24, 47, 48] { expect_agreement(record.rewound(played, count)) }
}

fn model_is_met(commission: Commission, played: Game) -> Bool {
  (_, count, goal) = model_progress(commission, played)
  count >= goal
}

test "commissions forbid a clearing just if the slow model would lose one that's met" {
  set_time_limit(120s)
  written = each(
    helpers.eight_in_back_lanes, helpers.five_by_piers, helpers.fourteen_cosmopolitans,
    helpers.good_neighbors, helpers.one_city,
  )
  last = game_from(written).moves.size
  for count in last - 6..=last {
    (played, plain) = (
      game_from(first_moves(written, count)),
      game_from(first_moves(written.replace("c.", "."), count)),
    )
    met = played.commissions().filter(it => model_is_met(it, played))
    for plot in grid.all_plots {
      clearing = helpers.move("x{plot.name()}")
      is_allowed = plain.after(clearing) is some(later) and met.all(it => model_is_met(it, later))
      expect (played.refusal(clearing) is none) == is_allowed
    }
  }
}
