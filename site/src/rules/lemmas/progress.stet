// Why a commission that's been met stays met, and why none is met without a bridge.
part of progress

// A move that builds only ever adds to a game.
pub spec fn has_grown(earlier: Game, later: Game) -> Bool {
  later.land.first_houses == earlier.land.first_houses
    and (every street in earlier.streets { later.streets.has(street) })
    and begins(earlier.river.bridges, later.river.bridges)
    and begins(earlier.river.piers, later.river.piers)
    and earlier.houses.size <= later.houses.size
    and every i, house in earlier.houses {
      later.houses[i].plot == house.plot and later.houses[i].goods >= house.goods
    }
}

spec fn begins<T: Exact>(start: [T], whole: [T]) -> Bool {
  start.size <= whole.size and every i, item in start { whole[i] == item }
}

proof fn count_grows<T: Exact>(few: [T], more: [T], counted: fn(T) -> Bool, counts: fn(T) -> Bool) {
  require few.size <= more.size and every i, item in few {
    if counted(item) { counts(more[i]) }
  }

  claim few.count(counted) <= more.count(counts)

  if few.size > 0 { count_grows(few[1..], more[1..], counted, counts) }
}

pub proof fn stays_true(commission: Commission, earlier: Game, later: Game) {
  require has_grown(earlier, later)
  claim if is_true_of(commission, earlier) { is_true_of(commission, later) }

  (streets, bridges) = (earlier.streets, earlier.river.bridges)
  (more_streets, more_bridges) = (later.streets, later.river.bridges)
  routes.no_way_is_lost(streets, bridges, more_streets, more_bridges)
  match commission {
    :anglers_club => count_grows(
      earlier.river.piers,
      later.river.piers,
      pier => routes.has_route(pier.quay, streets, bridges),
      pier => routes.has_route(pier.quay, more_streets, more_bridges),
    )
    :fish_market => count_grows(
      earlier.houses,
      later.houses,
      house => is_by_a_pier(house, earlier),
      house => is_by_a_pier(house, later),
    )
    :old_town => count_grows(
      earlier.houses,
      later.houses,
      house => is_old_and_mixed(house, earlier),
      house => is_old_and_mixed(house, later),
    )
    :back_lanes => count_grows(
      earlier.houses,
      later.houses,
      house => is_in_a_back_lane(house, earlier),
      house => is_in_a_back_lane(house, later),
    )
    :cosmopolitans => count_grows(
      earlier.houses,
      later.houses,
      house => house.goods >= 72,
      house => house.goods >= 72,
    )
    else => {}
  }
}

pub proof fn needs_a_bridge(commission: Commission, played: Game) {
  require played.river.bridges.is_empty()
  claim not is_true_of(commission, played)
}
