// How far a game has got with a commission.
import ./commissions { Commission }
import ./game { Game }
import ./grid { Bank, Plot }
import ./joint { Half }
import ./river { Bridge }
import ./routes
import ./trade { House }

// All that counts toward a commission. Only one of the lists is used for each.
pub data Progress {
  commission: Commission,
  bridges: List<Bridge> = [],
  piers: List<Half> = [],
  houses: List<House> = [],
}

// How many count, up to the goal.
pub fn Progress.count(self) -> Int {
  found = if @commission == :still_water {
    Bank.all.count(bank => @piers.any(pier => pier.bank() == bank))
  } else {
    @bridges.size + @piers.size + @houses.size
  }

  min(found, @commission.goal)
}

pub fn Progress.is_met(self) -> Bool { @count() == @commission.goal }

pub fn toward(commission: Commission, played: Game) -> Progress {
  (bridges, piers, houses) = (played.river.bridges, played.river.piers, played.houses)
  match commission {
    :matching_pair => Progress {
      commission,
      bridges: largest_group(bridges, (a, b) => a.joint == b.joint),
    }
    :ring_road => Progress {
      commission,
      bridges: largest_group(bridges, (a, b) => form_a_ring(a, b, played.streets)),
    }
    :edge_of_town => Progress { commission, bridges: bridges.filter(is_at_an_edge) }
    :anglers_club => Progress { commission, piers: piers_with_a_route(played) }
    :fish_market => Progress {
      commission,
      houses: scoring_houses(played)
        .filter(house => piers.any(pier => pier.quay.touches(house.plot))),
    }
    :still_water => Progress {
      commission,
      piers: piers.filter(pier => is_between(pier.quay, bridges)),
    }
    :old_town => Progress {
      commission,
      houses: houses.filter(
        house => played.land.first_houses.has(house.plot) and house.borrowed() > 0
      ),
    }
    :back_lanes => Progress {
      commission,
      houses: scoring_houses(played).filter(house => house.plot.column == grid.columns - 1),
    }
    :cosmopolitans => Progress {
      commission,
      houses: houses.filter(house => house.borrowed() == trade.feature_count),
    }
  }
}

// In a tie, this is the group with the oldest bridge.
fn largest_group(oldest_first: [Bridge], go_together: fn(Bridge, Bridge) -> Bool) -> List<Bridge> {
  groups = oldest_first.map(bridge => oldest_first.filter(other => go_together(bridge, other)))
  groups.min_by(group => -group.size) else []
}

fn form_a_ring(a: Bridge, b: Bridge, streets: [Plot]) -> Bool {
  routes.are_linked(a.west.quay, b.west.quay, streets)
    and routes.are_linked(a.east.quay, b.east.quay, streets)
}

fn is_at_an_edge(bridge: Bridge) -> Bool {
  [bridge.west, bridge.east].any(half => half.quay.row == 0 or half.quay.row == grid.rows - 1)
}

fn is_between(quay: Plot, bridges: [Bridge]) -> Bool {
  bridges.any(bridge => bridge.half_on(quay.bank).quay.row < quay.row)
    and bridges.any(bridge => bridge.half_on(quay.bank).quay.row > quay.row)
}

fn piers_with_a_route(played: Game) -> List<Half> {
  found = routes.find_all(played.streets, played.river.bridges)
  played.river.piers.filter(pier => found.any(route => route.end().touches(pier.quay)))
}

// A house scores just if it has a route, which is quicker to find than its points.
fn scoring_houses(played: Game) -> List<House> {
  found = routes.find_all(played.streets, played.river.bridges)
  played.houses.filter(house => found.any(route => route.end().touches(house.plot)))
}
