// Builds the joints and meets the commissions on every river, by moves that the game itself has to
// allow.
import ./game { Company, Game }
import ./grid { Bank, Plot }
import ./joint { Half, Joint, joint_for, measure }
import ./land { RiverNumber }
import ./moves { Move }
import ./planner { Planner }
import ./river { River }
import ./stubborn
import ./survey
import ./helpers

// A half bridge, and the streets that would lead to it from a well.
data Plan { streets: List<Plot>, half: Half }

fn plans_on(start: Game, bank: Bank) -> List<Plan> {
  var walks = start.streets.filter(well => well.bank == bank).map(well => List.filled(1, well))
  var open = grid.plots_of(bank).filter(plot => start.is_free(plot))
  var plans = List<Plan>()
  while not walks.is_empty() {
    streets = walks.remove(0)
    end = streets[streets.size - 1]
    for next in open.filter(plot => plot.touches(end)) {
      if next.is_quay() {
        plans += survey.fan(start.land, end, next).map(half => Plan { streets, half })
      } else {
        walks.push(streets + [next])
        open.retain(plot => plot != next)
      }
    }
  }

  plans
}

// Each pair of plans whose halves would meet in this joint.
fn places_for(kind: Joint, start: Game) -> List<List<Plan>> {
  var places = List<List<Plan>>()
  eastern = plans_on(start, :east)
  for west in plans_on(start, :west) {
    for east in eastern {
      if joint_for(measure(west.half, east.half)) == kind { places.push([west, east]) }
    }
  }

  places
}

fn plans_for_all_three(start: Game) -> List<Plan> {
  (stairs, pavilions) = (places_for(:stair, start), places_for(:pavilion, start))
  for kink in places_for(:kink, start) {
    for stair in stairs {
      for pavilion in pavilions {
        plans = kink + stair + pavilion
        var water = River()
        for plan in plans { water.add(plan.half) }
        if water.bridges.map(bridge => bridge.joint) == Joint.all { return plans }
      }
    }
  }

  []
}

fn joints_built(start: Game, plans: [Plan]) -> List<Joint> {
  var played = copy start
  for plan in plans {
    for plot in plan.streets {
      if not played.streets.has(plot) { played.play(Move { plot, work: :street }) }
    }

    played.play(Move { plot: plan.half.quay, work: :half_bridge(plan.half.heading) })
  }

  played.river.bridges.map(bridge => bridge.joint)
}

test "a player can build each joint on every river" {
  set_time_limit(120s)
  var missing = List<Text>()
  for number in 1..=land.river_count {
    start = Game(number, :alone)
    for kind in Joint.all {
      if not places_for(kind, start).any(plans => joints_built(start, plans) == [kind]) {
        missing.push("a {kind.name} on river {number}")
      }
    }
  }

  expect missing == []
}

test "one game can have all three joints, on every river" {
  set_time_limit(120s)
  var cramped = List<RiverNumber>()
  for number in 1..=land.river_count {
    start = Game(number, :alone)
    if joints_built(start, plans_for_all_three(start)) != Joint.all { cramped.push(number) }
  }

  expect cramped == []
}

fn meets_all_three(number: RiverNumber, company: Company, made: [Move]) -> Bool {
  var played = Game(number, company, has_commissions: true)
  for move in made { played.play(move) }
  played.is_over() and played.met().size == 3
}

// Moves that friends could make in turn, and that meet all three commissions.
fn winning_moves(number: RiverNumber) -> List<Move>? {
  if stubborn.games.first_where(it => it.starts_with("{number}c.")) is some(written) {
    made = helpers.game_from(written).moves
    return if meets_all_three(number, :friend, made) { made } else { none }
  }

  drafts = Planner(Game(number, :friend, has_commissions: true))
  for seed in 0..1000 {
    made = drafts.propose(seed) else continue
    if meets_all_three(number, :friend, made) { return made }
  }

  none
}

test "one game can meet all three commissions on every river, alone or with a friend" {
  set_time_limit(240s)
  first = 1 + 111 * each(0..9)
  var cramped = List<RiverNumber>()
  for number in first..first + 111 {
    if not (winning_moves(number) is some(made) and meets_all_three(number, :alone, made)) {
      cramped.push(number)
    }
  }

  expect cramped == []
}
