// Finding the way across the river.
import graph
import ./grid { Plot }
import ./joint { Joint }
import ./river { Bridge }

part lemmas/routes

// A walk that comes over a bridge and goes on along streets, of which the first is the bridge's
// quay.
pub data Route { bridge: Bridge, steps: List<Plot> } where steps.size >= 1

pub fn Route.end(self) -> Plot { @steps[@steps.size - 1] }

pub spec fn is_continuous(route: Route, streets: [Plot], bridges: [Bridge]) -> Bool {
  bridges.has(route.bridge)
    and (route.steps[0] == route.bridge.west.quay or route.steps[0] == route.bridge.east.quay)
    and every i in 1..route.steps.size {
      streets.has(route.steps[i]) and route.steps[i - 1].touches(route.steps[i])
    }
}

// Whether someone could walk this route to the far bank from a plot, such as a house's or a pier's.
pub spec fn serves(route: Route, plot: Plot, streets: [Plot], bridges: [Bridge]) -> Bool {
  is_continuous(route, streets, bridges) and route.steps[route.steps.size - 1].touches(plot)
}

// This is about every route that there could be, and not just those that a search has found.
pub spec fn has_route(plot: Plot, streets: [Plot], bridges: [Bridge]) -> Bool {
  any route: Route { serves(route, plot, streets, bridges) }
}

pub spec fn is_shortest(route: Route, plot: Plot, streets: [Plot], bridges: [Bridge]) -> Bool {
  serves(route, plot, streets, bridges) and every other: Route {
    if serves(other, plot, streets, bridges) { route.steps.size <= other.steps.size }
  }
}

// Both ends of each bridge are quays that have a street, as they are in every game.
pub spec fn are_paved(bridges: [Bridge], streets: [Plot]) -> Bool {
  every bridge in bridges {
    bridge.west.quay.is_quay()
      and streets.has(bridge.west.quay)
      and bridge.east.quay.is_quay()
      and streets.has(bridge.east.quay)
  }
}

fn reaches(routes: [Route], street: Plot) -> Bool { routes.any(route => route.end() == street) }

spec fn reaches_within(routes: [Route], street: Plot, limit: Int) -> Bool {
  any route in routes { route.end() == street and route.steps.size <= limit }
}

spec fn goes_on_from(route: Route, routes: [Route], streets: [Plot]) -> Bool {
  every street in streets {
    if route.end().touches(street) { reaches_within(routes, street, route.steps.size + 1) }
  }
}

spec fn starts_from(bridges: [Bridge], routes: [Route]) -> Bool {
  every bridge in bridges {
    reaches_within(routes, bridge.west.quay, 1) and reaches_within(routes, bridge.east.quay, 1)
  }
}

// A route to each street that has one, with the shortest first.
pub fn find_all(streets: [Plot], bridges: [Bridge]) -> List<Route> {
  claim every route in result { is_continuous(route, streets, bridges) }

  // Wherever any route leads, one of these gets there in as few steps.
  claim every other: Route {
    if is_continuous(other, streets, bridges) {
      reaches_within(result, other.end(), other.steps.size)
    }
  }

  claim is_shortest_first(result)

  var routes = List<Route>()
  for bridge in bridges {
    routes.push(Route { bridge, steps: [bridge.west.quay] })
    routes.push(Route { bridge, steps: [bridge.east.quay] })
  }

  var next = 0
  while next < routes.size {
    invariant every found in routes { is_continuous(found, streets, bridges) }
    invariant starts_from(bridges, routes) and is_shortest_first(routes)
    invariant every done in 0..next { goes_on_from(routes[done], routes, streets) }
    invariant if next < routes.size {
      every found in routes { found.steps.size <= routes[next].steps.size + 1 }
    }

    route = routes[next]
    for street in streets {
      invariant every found in routes { is_continuous(found, streets, bridges) }
      invariant every found in routes { found.steps.size <= route.steps.size + 1 }

      if route.end().touches(street) and not reaches(routes, street) {
        routes.push(Route { bridge: route.bridge, steps: route.steps + [street] })
      }
    }

    next += 1
  }

  prove every other: Route {
    if is_continuous(other, streets, bridges) {
      reaches_within(routes, other.end(), other.steps.size)
    }
  } by {
    keeps_pace(routes, other, other.steps.size - 1, streets, bridges)
  }

  routes
}

spec fn is_shortest_first(routes: [Route]) -> Bool {
  every later in 0..routes.size {
    every earlier in 0..later { routes[earlier].steps.size <= routes[later].steps.size }
  }
}

// One step takes someone onto a neighboring street, or over a bridge.
spec fn is_step(from: Plot, to: Plot, streets: [Plot], bridges: [Bridge]) -> Bool {
  is_crossing = from.is_quay() and to.is_quay() and any bridge in bridges {
    (bridge.west.quay, bridge.east.quay) == (from, to)
      or (bridge.west.quay, bridge.east.quay) == (to, from)
  }

  streets.has(to) and (from.touches(to) or is_crossing)
}

// Whether someone who sets out on a street beside the start can be at the goal after so many steps.
spec fn is_steps_away(
  goal: Plot,
  count: Int,
  start: Plot,
  streets: [Plot],
  bridges: [Bridge],
) -> Bool {
  if count <= 0 { return streets.has(goal) and goal.touches(start) }
  any from: Plot {
    is_steps_away(from, count - 1, start, streets, bridges)
      and is_step(from, goal, streets, bridges)
  }
}

pub spec fn can_walk_to(kind: Joint, house: Plot, streets: [Plot], bridges: [Bridge]) -> Bool {
  any bridge in bridges {
    bridge.joint == kind and any count: Size {
      is_steps_away(bridge.west.quay, count, house, streets, bridges)
    }
  }
}

// The kinds of joint that someone can walk to from a house, along both banks and over any bridge.
pub fn joints_in_reach(house: Plot, streets: [Plot], bridges: [Bridge]) -> List<Joint> {
  claim result == Joint.all.filter(kind => can_walk_to(kind, house, streets, bridges))

  reached = plots_in_reach(house, streets, bridges)
  Joint.all.filter(
    joint => bridges.any(bridge => bridge.joint == joint and reached.has(bridge.west.quay))
  )
}

// With no bridges to cross, a walk keeps to one bank's own streets.
pub spec fn can_stroll(from: Plot, to: Plot, streets: [Plot]) -> Bool {
  from == to or any count: Size { is_steps_away(to, count, from, streets, []) }
}

// Whether one bank's own streets lead from one plot to the other.
pub fn are_linked(from: Plot, to: Plot, streets: [Plot]) -> Bool {
  claim result == can_stroll(from, to, streets)

  from == to or plots_in_reach(from, streets, []).has(to)
}

fn plots_in_reach(start: Plot, streets: [Plot], bridges: [Bridge]) -> Set<Plot> {
  claim every goal: Plot {
    result.has(goal) == any count: Size { is_steps_away(goal, count, start, streets, bridges) }
  }

  first_streets = streets.filter(street => street.touches(start))
  reached = graph.reachable(first_streets, from => next_steps(from, streets, bridges))
  prove every goal: Plot {
    every count: Size {
      if is_steps_away(goal, count, start, streets, bridges) { reached.has(goal) }
    }
  } by {
    misses_no_plot(reached, goal, count, start, streets, bridges)
  }

  prove every at, goal in reached.keys() {
    any count: Size { is_steps_away(goal, count, start, streets, bridges) }
  } by {
    invents_no_plot(reached.keys(), at, start, streets, bridges)
  }

  reached
}

fn next_steps(from: Plot, streets: [Plot], bridges: [Bridge]) -> List<Plot> {
  claim every to: Plot { result.has(to) == is_step(from, to, streets, bridges) }

  // Only quays have bridges, so the other streets are spared the search through them.
  if not from.is_quay() { return streets.filter(to => from.touches(to)) }
  streets.filter(
    to => from.touches(to) or (to.is_quay() and bridges.any(it => links(it, from, to)))
  )
}

fn links(bridge: Bridge, a: Plot, b: Plot) -> Bool {
  (bridge.west.quay == a and bridge.east.quay == b)
    or (bridge.west.quay == b and bridge.east.quay == a)
}
