import random
import ./grid
import ./helpers { at, bridge, plots }

test "joints are in reach by way of the far bank, but not past a break in the street" {
  bridges = [bridge("E1", "F1", :kink), bridge("E3", "F3", :stair), bridge("E9", "F9", :pavilion)]
  streets = plots("D1 E1 F1 G1 G2 F3 E3 E9 F9")
  expect joints_in_reach(at("C1"), streets, bridges) == [Joint.kink, :stair]
  expect joints_in_reach(at("D9"), streets, bridges) == [Joint.pavilion]
  expect joints_in_reach(at("C2"), streets, bridges).is_empty()
}

// A slow model, which shortens each street's walk until nothing can change.
fn walks_by_relaxing(streets: [Plot], quays: [Plot]) -> Map<Plot, Int> {
  var walks = Map.of(quays, quay => (quay, 1))
  for _ in streets {
    for street in streets {
      nearest =
        streets.filter(other => other.touches(street)).filter_map(other => walks.get(other)).min()
      if nearest is some(steps) and not quays.has(street) { walks[street] = steps + 1 }
    }
  }

  walks
}

test "every street that can reach a bridge gets its shortest route" (seed: u16) {
  var rng = random.new(seed)
  quays = plots("E2 F3 E7 F7")
  streets = grid.all_plots.filter(plot => quays.has(plot) or rng.chance(0.45))
  found = find_all(streets, [bridge("E2", "F3", :kink), bridge("E7", "F7", :stair)])
  expect Map.of(found, route => (route.end(), Int(route.steps.size)))
    == walks_by_relaxing(streets, quays)
  lengths = found.map(route => route.steps.size)
  expect lengths == lengths.sorted()
}
