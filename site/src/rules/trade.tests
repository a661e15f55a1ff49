import ./helpers { at, bridge, plots }

fn houses_at(names: Str) -> List<House> { plots(names).map(plot => House { plot }) }

test "a house scores only beside a street that leads to a bridge" {
  found = standings(houses_at("D2 C2 A2 G1"), plots("A1 B1 D1 E1 F1"), [bridge("E1", "F1", :kink)])
  expect found.map(standing => standing.points()) == [2, 0, 0, 2]
}

test "each kind of joint counts once, and each borrowed feature adds a point" {
  bridges = [bridge("E1", "F1", :kink), bridge("E2", "F2", :kink), bridge("E3", "F3", :stair)]
  houses = [House { plot: at("D1"), goods: 47 }, House { plot: at("D2"), goods: 48 }]
  expect standings(houses, plots("E1 E2 E3 F1 F2 F3"), bridges).map(it => it.points()) == [5, 6]
}

test "trade slows with the walk to the bridge, and stops without one" {
  streets = plots("F1 E1 D1 C1 B1 A1")
  traded = after_trading(houses_at("E2 D2 C2 B2 A2 A3"), streets, [bridge("E1", "F1", :kink)])
  expect traded.map(house => house.goods) == [4, 3, 2, 1, 1, 0]
}

test "a house stops at three borrowed features" {
  traded = after_trading([House { plot: at("E2"), goods: 71 }], plots("E1 F1"), [
    bridge("E1", "F1", :kink),
  ])
  expect traded.map(house => (house.goods, house.borrowed())) == [(72, 3)]
}
