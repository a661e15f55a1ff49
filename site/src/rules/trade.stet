// Houses: what they score, and how trade mixes their styles.
import ./grid { Plot }
import ./joint { Joint }
import ./river { Bridge }
import ./routes { Route }

pub const points_per_joint = 2
pub const goods_per_feature = 24
pub const feature_count = 3
pub const most_goods = goods_per_feature * feature_count

pub type Goods = Int where 0 <= it <= most_goods

// `goods` counts what the house has bought from the far bank.
pub data House { plot: Plot, goods: Goods = 0 }

// How many features of the far bank's style the house has taken on.
pub fn House.borrowed(self) -> Int { @goods / goods_per_feature }

// How a house is doing: its shortest route across, and the kinds of joint that it can walk to.
pub data Standing { house: House, route: Route?, joints: List<Joint> }

pub fn Standing.points(self) -> Int {
  if @route is none { 0 } else { points_per_joint * @joints.size + @house.borrowed() }
}

// The shorter the walk to a bridge, the brisker the trade.
pub fn Standing.goods_per_move(self) -> Int {
  route = @route else return 0
  max(1, 5 - route.steps.size)
}

// How long until the house borrows again at its present rate, if it ever will.
pub fn Standing.moves_to_next_feature(self) -> Int? {
  spec lacking = 24 * (@house.borrowed() + 1) - @house.goods
  claim (result is none) == (@goods_per_move() == 0 or @house.borrowed() == 3)
  claim if result is some(moves) {
    (moves - 1) * @goods_per_move() < lacking <= moves * @goods_per_move()
  }

  if @route is none or @house.goods == most_goods { return none }
  (goods_per_feature - @house.goods % goods_per_feature).ceil_div(@goods_per_move())
}

// The standing gives the house's shortest route if it has any, and just the joints that it can
// reach.
pub spec fn is_accurate(standing: Standing, streets: [Plot], bridges: [Bridge]) -> Bool {
  plot = standing.house.plot
  has_the_right_route = match standing.route {
    some(route) => routes.is_shortest(route, plot, streets, bridges)
    none => not routes.has_route(plot, streets, bridges)
  }

  has_the_right_route
    and standing.joints
      == Joint.all.filter(kind => routes.can_walk_to(kind, plot, streets, bridges))
}

pub spec fn points_due(house: House, streets: [Plot], bridges: [Bridge]) -> Int {
  if not routes.has_route(house.plot, streets, bridges) { return 0 }
  kinds = Joint.all.filter(kind => routes.can_walk_to(kind, house.plot, streets, bridges))
  2 * kinds.size + house.goods / 24
}

pub fn standings(houses: [House], streets: [Plot], bridges: [Bridge]) -> List<Standing> {
  claim result.size == houses.size and every i in 0..houses.size { result[i].house == houses[i] }
  claim every standing in result { is_accurate(standing, streets, bridges) }

  found = routes.find_all(streets, bridges)
  houses.map(house => Standing {
    house,
    route: found.first_where(route => route.end().touches(house.plot)),
    joints: routes.joints_in_reach(house.plot, streets, bridges),
  })
}

pub proof fn scores_just_with_a_route(standing: Standing, streets: [Plot], bridges: [Bridge]) {
  require routes.are_paved(bridges, streets) and is_accurate(standing, streets, bridges)
  claim (standing.points() > 0) == routes.has_route(standing.house.plot, streets, bridges)

  if standing.route is some(route) {
    routes.a_route_leads_to_a_joint(route, standing.house.plot, streets, bridges)
  }
}

// A house buys 4 goods beside a bridge, one fewer for each further street, and never fewer than 1.
// With no route, it buys nothing.
pub spec fn has_traded(before: House, after: House, streets: [Plot], bridges: [Bridge]) -> Bool {
  if not routes.has_route(before.plot, streets, bridges) { return after == before }
  after.plot == before.plot and any route: Route {
    routes.is_shortest(route, before.plot, streets, bridges)
      and after.goods == min(72, before.goods + max(1, 5 - route.steps.size))
  }
}

// The houses after one move's trade. None of them ever gives back what it has borrowed.
pub fn after_trading(houses: [House], streets: [Plot], bridges: [Bridge]) -> List<House> {
  claim result.size == houses.size
  claim every i in 0..houses.size {
    result[i].plot == houses[i].plot and 0 <= result[i].borrowed() - houses[i].borrowed() <= 1
  }

  claim if bridges.is_empty() { result == houses }
  claim every i, house in houses { has_traded(house, result[i], streets, bridges) }

  standings(houses, streets, bridges).map(standing => House {
    plot: standing.house.plot,
    goods: min(standing.house.goods + standing.goods_per_move(), most_goods),
  })
}
