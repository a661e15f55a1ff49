// The points of each house, of each town and of the whole game.
part of game

spec fn Game.has_route(self, house: House) -> Bool {
  routes.has_route(house.plot, @streets, @river.bridges)
}

spec fn Game.points_due(self, house: House) -> Int {
  trade.points_due(house, @streets, @river.bridges)
}

pub fn Game.standings(self) -> List<Standing> {
  claim result.size == @houses.size and every i, house in @houses { result[i].house == house }

  // A house scores if it has a continuous route across, and only then.
  claim every standing in result { (standing.points() > 0) == @has_route(standing.house) } by {
    trade.scores_just_with_a_route(standing, @streets, @river.bridges)
  }

  claim every standing in result { standing.points() == @points_due(standing.house) }
  claim every standing in result { trade.is_accurate(standing, @streets, @river.bridges) }

  trade.standings(@houses, @streets, @river.bridges)
}

pub fn Game.score(self) -> Int {
  claim result == @houses.sum(house => @points_due(house)) + 40 * @rewards_due()

  @standings().sum(standing => standing.points()) + commissions.reward * @met().size
}

pub fn Game.score_of(self, bank: Bank) -> Int {
  claim result
    == @houses.sum(house => if house.plot.bank == bank { @points_due(house) } else { 0 })
      + 20 * @rewards_due()

  @standings().filter(it => it.house.plot.bank == bank).sum(standing => standing.points())
    + commissions.reward / 2 * @met().size
}
