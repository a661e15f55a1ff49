// Finding the way across the river.
import graph
import ./grid { Plot }
import ./joint { Joint }
import ./river { Bridge }

// A walk that comes over a bridge and goes on along streets, of which the first is the bridge's
// quay.
pub data Route { bridge: Bridge, steps: List<Plot> } where steps.size >= 1

pub fn Route.end(self) -> Plot { @steps[@steps.size - 1] }

pub spec fn is_continuous(route: Route, streets: [Plot], bridges: [Bridge]) -> Bool {
  bridges.has(route.bridge)
    and (route.steps[0] == route.bridge.west.quay or route.steps[0] == route.bridge.east.quay)
    and every i in 1..route.steps.size {
      streets.has(route.steps[i]) and route.steps[i - 1].touches(route.steps[i])
    }
}

fn reaches(routes: [Route], street: Plot) -> Bool { routes.any(route => route.end() == street) }

// A route to each street that has one, with the shortest first.
pub fn find_all(streets: [Plot], bridges: [Bridge]) -> List<Route> {
  claim every route in result { is_continuous(route, streets, bridges) }

  // The search starts from every bridge, and doesn't stop while a street leads on.
  claim every bridge in bridges {
    reaches(result, bridge.west.quay) and reaches(result, bridge.east.quay)
  }

  claim every route in result {
    every street in streets {
      if route.end().touches(street) { reaches(result, street) }
    }
  }

  var routes = List<Route>()
  for bridge in bridges {
    routes.push(Route { bridge, steps: [bridge.west.quay] })
    routes.push(Route { bridge, steps: [bridge.east.quay] })
  }

  var next = 0
  while next < routes.size {
    invariant every done in 0..next {
      every street in streets {
        if routes[done].end().touches(street) { reaches(routes, street) }
      }
    }

    route = routes[next]
    for street in streets {
      if route.end().touches(street) and not reaches(routes, street) {
        routes.push(Route { bridge: route.bridge, steps: route.steps + [street] })
      }
    }

    next += 1
  }

  routes
}

// The kinds of joint that someone can walk to from a house, along both banks and over any bridge.
pub fn joints_in_reach(house: Plot, streets: [Plot], bridges: [Bridge]) -> List<Joint> {
  doorsteps = streets.filter(street => street.touches(house))
  reached = graph.reachable(doorsteps, from => next_steps(from, streets, bridges))
  Joint.all.filter(
    joint => bridges.any(bridge => bridge.joint == joint and reached.has(bridge.west.quay))
  )
}

fn next_steps(from: Plot, streets: [Plot], bridges: [Bridge]) -> List<Plot> {
  var steps = streets.filter(street => from.touches(street))
  for bridge in bridges {
    if bridge.half_on(from.bank).quay == from {
      steps.push(bridge.half_on(from.bank.opposite()).quay)
    }
  }

  steps
}
