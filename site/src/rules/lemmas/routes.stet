// The inductions behind the claims in routes.stet.
part of routes

// A finished search gets to each step of any other route at least as soon.
proof fn keeps_pace(found: [Route], other: Route, step: Int, streets: [Plot], bridges: [Bridge]) {
  require starts_from(bridges, found)
    and every route in found { goes_on_from(route, found, streets) }
  require is_continuous(other, streets, bridges) and 0 <= step < other.steps.size
  claim reaches_within(found, other.steps[step], step + 1)

  if step > 0 { keeps_pace(found, other, step - 1, streets, bridges) }
}

proof fn misses_no_plot(
  reached: Set<Plot>,
  goal: Plot,
  count: Int,
  start: Plot,
  streets: [Plot],
  bridges: [Bridge],
) {
  require every street in streets {
    if street.touches(start) { reached.has(street) }
  }

  require every from in reached {
    every to: Plot {
      if is_step(from, to, streets, bridges) { reached.has(to) }
    }
  }

  claim if is_steps_away(goal, count, start, streets, bridges) { reached.has(goal) }

  if count > 0 {
    prove every from: Plot {
      if is_steps_away(from, count - 1, start, streets, bridges) { reached.has(from) }
    } by {
      misses_no_plot(reached, from, count - 1, start, streets, bridges)
    }
  }
}

proof fn invents_no_plot(
  reached: [Plot],
  at: Int,
  start: Plot,
  streets: [Plot],
  bridges: [Bridge],
) {
  require 0 <= at < reached.size
  require every i, plot in reached {
    (streets.has(plot) and plot.touches(start))
      or any earlier in 0..i { is_step(reached[earlier], plot, streets, bridges) }
  }

  claim any count in 0..=at { is_steps_away(reached[at], count, start, streets, bridges) }
  decreases at

  if not is_steps_away(reached[at], 0, start, streets, bridges) {
    if reached[..at].find_where(from => is_step(from, reached[at], streets, bridges))
        is some(earlier) {
      invents_no_plot(reached, earlier, start, streets, bridges)
      prove every count in 0..=earlier {
        if is_steps_away(reached[earlier], count, start, streets, bridges) {
          is_steps_away(reached[at], count + 1, start, streets, bridges)
        }
      }
    }
  }
}

pub proof fn a_route_leads_to_a_joint(
  route: Route,
  house: Plot,
  streets: [Plot],
  bridges: [Bridge],
) {
  require are_paved(bridges, streets) and serves(route, house, streets, bridges)
  claim can_walk_to(route.bridge.joint, house, streets, bridges)

  walks_back(route, route.steps.size - 1, house, streets, bridges)
  if route.steps[0] != route.bridge.west.quay {
    prove is_steps_away(route.bridge.west.quay, route.steps.size, house, streets, bridges)
  }
}

proof fn walks_back(route: Route, count: Int, house: Plot, streets: [Plot], bridges: [Bridge]) {
  require are_paved(bridges, streets) and serves(route, house, streets, bridges)
  require 0 <= count < route.steps.size
  claim is_steps_away(route.steps[route.steps.size - 1 - count], count, house, streets, bridges)

  if count > 0 { walks_back(route, count - 1, house, streets, bridges) }
}

// More streets and bridges never take away a route, or a link along a bank.
pub proof fn no_way_is_lost(
  streets: [Plot],
  bridges: [Bridge],
  more_streets: [Plot],
  more_bridges: [Bridge],
) {
  require every street in streets { more_streets.has(street) }
  require every bridge in bridges { more_bridges.has(bridge) }
  claim every plot: Plot {
    if has_route(plot, streets, bridges) { has_route(plot, more_streets, more_bridges) }
  }

  claim every from: Plot {
    every to: Plot {
      if can_stroll(from, to, streets) { can_stroll(from, to, more_streets) }
    }
  }

  prove every from: Plot {
    every to: Plot {
      every count: Size {
        if is_steps_away(to, count, from, streets, []) {
          is_steps_away(to, count, from, more_streets, [])
        }
      }
    }
  } by {
    no_step_is_lost(to, count, from, streets, more_streets)
  }
}

proof fn no_step_is_lost(goal: Plot, count: Int, start: Plot, streets: [Plot], more: [Plot]) {
  require every street in streets { more.has(street) }
  claim if is_steps_away(goal, count, start, streets, []) {
    is_steps_away(goal, count, start, more, [])
  }

  if count > 0 {
    prove every from: Plot {
      if is_steps_away(from, count - 1, start, streets, []) {
        is_steps_away(from, count - 1, start, more, [])
      }
    } by {
      no_step_is_lost(from, count - 1, start, streets, more)
    }
  }
}
