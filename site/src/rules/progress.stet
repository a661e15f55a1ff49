// How far a game has got with a commission.
import ./commissions { Commission }
import ./game { Game }
import ./grid { Bank, Plot }
import ./joint { Half }
import ./river { Bridge }
import ./routes
import ./trade { House }

part lemmas/progress

// All that counts toward a commission. Only one of the lists is used for each.
pub data Progress {
  commission: Commission,
  bridges: List<Bridge> = [],
  piers: List<Half> = [],
  houses: List<House> = [],
}

// How many count, up to the goal.
pub fn Progress.count(self) -> Int {
  found = if @commission == :still_water {
    Bank.all.count(bank => @piers.any(pier => pier.bank() == bank))
  } else {
    @bridges.size + @piers.size + @houses.size
  }

  min(found, @commission.goal)
}

pub fn Progress.is_met(self) -> Bool { @count() == @commission.goal }

// Whether a commission's words are true of a game.
pub spec fn is_true_of(commission: Commission, played: Game) -> Bool {
  (bridges, piers, houses) = (played.river.bridges, played.river.piers, played.houses)
  streets = played.streets
  match commission {
    :matching_pair => any i, a in bridges {
      any j, b in bridges { i != j and a.joint == b.joint }
    }
    :ring_road => any i, a in bridges {
      any j, b in bridges {
        i != j
          and routes.can_stroll(a.west.quay, b.west.quay, streets)
          and routes.can_stroll(a.east.quay, b.east.quay, streets)
      }
    }
    :edge_of_town => any bridge in bridges {
      bridge.west.quay.row is 0 | 8 or bridge.east.quay.row is 0 | 8
    }
    :anglers_club => piers.count(pier => routes.has_route(pier.quay, streets, bridges)) >= 3
    :fish_market => houses.count(house => is_by_a_pier(house, played)) >= 5
    :still_water =>
      has_still_water(:west, piers, bridges) and has_still_water(:east, piers, bridges)
    :old_town => houses.count(house => is_old_and_mixed(house, played)) >= 6
    :back_lanes => houses.count(house => is_in_a_back_lane(house, played)) >= 8
    :cosmopolitans => houses.count(house => house.goods >= 72) >= 14
  }
}

spec fn scores(house: House, played: Game) -> Bool {
  routes.has_route(house.plot, played.streets, played.river.bridges)
}

spec fn is_by_a_pier(house: House, played: Game) -> Bool {
  scores(house, played) and any pier in played.river.piers { house.plot.touches(pier.quay) }
}

spec fn is_old_and_mixed(house: House, played: Game) -> Bool {
  played.land.first_houses.has(house.plot) and house.goods >= 24
}

spec fn is_in_a_back_lane(house: House, played: Game) -> Bool {
  scores(house, played) and house.plot.column == 4
}

spec fn has_still_water(bank: Bank, piers: [Half], bridges: [Bridge]) -> Bool {
  any pier in piers {
    pier.quay.bank == bank and any above in bridges {
      any below in bridges {
        above.half_on(bank).quay.row < pier.quay.row < below.half_on(bank).quay.row
      }
    }
  }
}

pub fn toward(commission: Commission, played: Game) -> Progress {
  claim result.commission == commission
  claim result.is_met() == is_true_of(commission, played) by { cases commission }

  (bridges, piers, houses) = (played.river.bridges, played.river.piers, played.houses)
  match commission {
    :matching_pair => Progress {
      commission,
      bridges: largest_group(bridges, (a, b) => a.joint == b.joint),
    }
    :ring_road => Progress {
      commission,
      bridges: largest_group(bridges, (a, b) => form_a_ring(a, b, played.streets)),
    }
    :edge_of_town => Progress { commission, bridges: bridges.filter(is_at_an_edge) }
    :anglers_club => {
      served = plots_with_a_route(played)
      Progress { commission, piers: piers.filter(pier => served.has(pier.quay)) }
    }
    :fish_market => {
      served = plots_with_a_route(played)
      Progress {
        commission,
        houses: houses.filter(
          house => served.has(house.plot) and piers.any(pier => house.plot.touches(pier.quay))
        ),
      }
    }
    :still_water => Progress {
      commission,
      piers: piers.filter(pier => is_between(pier.quay, bridges)),
    }
    :old_town => Progress {
      commission,
      houses: houses.filter(
        house => played.land.first_houses.has(house.plot) and house.borrowed() > 0
      ),
    }
    :back_lanes => {
      served = plots_with_a_route(played)
      Progress {
        commission,
        houses: houses.filter(
          house => served.has(house.plot) and house.plot.column == grid.columns - 1
        ),
      }
    }
    :cosmopolitans => Progress {
      commission,
      houses: houses.filter(house => house.borrowed() == trade.feature_count),
    }
  }
}

// In a tie, this is the group with the oldest bridge.
fn largest_group(oldest_first: [Bridge], go_together: fn(Bridge, Bridge) -> Bool) -> List<Bridge> {
  proved require every bridge in oldest_first { go_together(bridge, bridge) }
  claim (result.size >= 2) == any i, a in oldest_first {
    any j, b in oldest_first { i != j and go_together(a, b) }
  }

  groups = oldest_first.map(bridge => oldest_first.filter(other => go_together(bridge, other)))
  groups.min_by(group => -group.size) else []
}

fn form_a_ring(a: Bridge, b: Bridge, streets: [Plot]) -> Bool {
  routes.are_linked(a.west.quay, b.west.quay, streets)
    and routes.are_linked(a.east.quay, b.east.quay, streets)
}

fn is_at_an_edge(bridge: Bridge) -> Bool {
  [bridge.west, bridge.east].any(half => half.quay.row == 0 or half.quay.row == grid.rows - 1)
}

fn is_between(quay: Plot, bridges: [Bridge]) -> Bool {
  bridges.any(bridge => bridge.half_on(quay.bank).quay.row < quay.row)
    and bridges.any(bridge => bridge.half_on(quay.bank).quay.row > quay.row)
}

// A house scores just if it has a route, which is quicker to find than its points.
fn plots_with_a_route(played: Game) -> List<Plot> {
  claim every plot: Plot {
    result.has(plot) == routes.has_route(plot, played.streets, played.river.bridges)
  }

  routes.find_all(played.streets, played.river.bridges).flat_map(route => route.end().neighbors())
}
