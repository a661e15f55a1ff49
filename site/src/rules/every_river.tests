// Builds the joints and meets the commissions on every river, by moves that the game itself has to
// allow.
import ./crossings { Aim, Crossing }
import ./game { Company, Game }
import ./grid { Plot }
import ./joint { Joint }
import ./land { RiverNumber }
import ./moves { Move }
import ./planner { Planner }
import ./river { River }
import ./stubborn
import ./helpers

// A new game, the streets that would lead from a well to each plot inland, and the crossings that
// those streets could make.
data Site { start: Game, walks: Map<Plot, List<Plot>>, crossings: List<Crossing> }

fn Site.new(number: RiverNumber) -> Site {
  start = Game(number, :alone)
  var walks = Map.of(start.streets, well => (well, List<Plot>()))
  var open = grid.all_plots.filter(plot => start.is_free(plot) and not plot.is_quay())
  var ends = copy start.streets
  while not ends.is_empty() {
    end = ends.remove(0)
    for next in open.filter(plot => plot.touches(end)) {
      walks[next] = (walks.get(end) else panic("every end has a walk")) + [next]
      ends.push(next)
    }

    open.retain(plot => not plot.touches(end))
  }

  found = crossings.among(crossings.aims_from(walks.keys(), start))
  Site { start, walks, crossings: found }
}

fn Site.places_for(self, kind: Joint) -> List<Crossing> {
  @crossings.filter(it => it.joint == kind)
}

fn Site.places_for_all_three(self) -> List<Crossing> {
  (stairs, pavilions) = (@places_for(:stair), @places_for(:pavilion))
  for kink in @places_for(:kink) {
    for stair in stairs {
      for pavilion in pavilions {
        var water = River()
        for aim in aims_of([kink, stair, pavilion]) { water.add(aim.half) }
        if water.bridges.map(bridge => bridge.joint) == Joint.all { return [kink, stair, pavilion] }
      }
    }
  }

  []
}

fn aims_of(places: [Crossing]) -> List<Aim> { places.flat_map(it => [it.west, it.east]) }

fn Site.joints_built(self, places: [Crossing]) -> List<Joint> {
  var played = copy @start
  for aim in aims_of(places) {
    for plot in @walks.get(aim.from) else panic("every aim has a walk") {
      if not played.streets.has(plot) { played.play(Move { plot, work: :street }) }
    }

    played.play(Move { plot: aim.half.quay, work: :half_bridge(aim.half.heading) })
  }

  played.river.bridges.map(bridge => bridge.joint)
}

test "a player can build each joint on every river" {
  set_time_limit(120s)
  var missing = List<Text>()
  for number in 1..=land.river_count {
    site = Site(number)
    for kind in Joint.all {
      if not site.places_for(kind).any(place => site.joints_built([place]) == [kind]) {
        missing.push("a {kind.name} on river {number}")
      }
    }
  }

  expect missing == []
}

test "one game can have all three joints, on every river" {
  set_time_limit(120s)
  var cramped = List<RiverNumber>()
  for number in 1..=land.river_count {
    site = Site(number)
    if site.joints_built(site.places_for_all_three()) != Joint.all { cramped.push(number) }
  }

  expect cramped == []
}

fn meets_all_three(number: RiverNumber, company: Company, made: [Move]) -> Bool {
  var played = Game(number, company, has_commissions: true)
  for move in made { played.play(move) }
  played.is_over() and played.met().size == 3
}

// Moves that friends could make in turn, and that meet all three commissions.
fn winning_moves(number: RiverNumber) -> List<Move>? {
  if stubborn.games.first_where(it => it.starts_with("{number}c.")) is some(written) {
    made = helpers.game_from(written).moves
    return if meets_all_three(number, :friend, made) { made } else { none }
  }

  drafts = Planner(Game(number, :friend, has_commissions: true))
  for seed in 0..1000 {
    made = drafts.propose(seed) else continue
    if meets_all_three(number, :friend, made) { return made }
  }

  none
}

test "one game can meet all three commissions on every river, alone or with a friend" {
  set_time_limit(240s)
  first = 1 + 111 * each(0..9)
  var cramped = List<RiverNumber>()
  for number in first..first + 111 {
    if not (winning_moves(number) is some(made) and meets_all_three(number, :alone, made)) {
      cramped.push(number)
    }
  }

  expect cramped == []
}
