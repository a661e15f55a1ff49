// The rules of a game that take more than one call to state, and their proofs.
part of game

// The page previews an aim, and then plays a move that only has that aim's quay and heading.
pub proof fn a_move_builds_the_half_that_was_aimed(played: Game, quay: Plot, aim: Half) {
  require played.aims(quay).has(aim)
  claim played.half_of(Move { plot: aim.quay, work: :half_bridge(aim.heading) }) == aim
}

// Clearing removes just the chosen house, and costs just one move.
pub proof fn clearing_takes_one_house_and_one_move(played: Game, plot: Plot, later: Game) {
  require played.after(Move { plot, work: :clear }) == later
  claim later.is_free(plot) and later.houses.size == played.houses.size - 1
  claim every house in played.houses {
    house.plot == plot
      or any kept in later.houses { kept.plot == house.plot and kept.goods >= house.goods }
  }

  claim later.streets == played.streets
  claim later.river.halves == played.river.halves and later.river.bridges == played.river.bridges
  claim later.moves_left(plot.bank) == played.moves_left(plot.bank) - 1
  claim later.moves_left(plot.bank.opposite()) == played.moves_left(plot.bank.opposite())

  others = played.houses.filter(house => house.plot != plot)
  prove later.houses.size == others.size
  prove every i, house in others {
    later.houses[i].plot == house.plot and later.houses[i].goods >= house.goods
  }

  prove every house in played.houses { house.plot == plot or others.has(house) }
  all_but_one_are_elsewhere(played.houses, plot)
}

proof fn all_but_one_are_elsewhere(houses: [House], plot: Plot) {
  require every later in 0..houses.size {
    every earlier in 0..later { houses[earlier].plot != houses[later].plot }
  }

  claim houses.count(house => house.plot != plot)
    == houses.size - (if houses.any(house => house.plot == plot) { 1 } else { 0 })

  if houses.size > 0 { all_but_one_are_elsewhere(houses[1..], plot) }
}

// A move keeps all that was met, and adds just what was previewed. So no commission pays twice.
pub proof fn a_commission_pays_once_as_previewed(played: Game, move: Move, later: Game) {
  require played.after(move) == later
  claim keeps_commissions(played, later)
  claim later.rewards_due() == played.rewards_due() + newly_true(played, later).size

  if move.work != :clear { building_undoes_no_commission(played, move, later) }
}

// This holds of all nine commissions, and not just of the three that the game has.
pub proof fn building_undoes_no_commission(played: Game, move: Move, later: Game) {
  require played.after(move) == later and move.work != :clear
  claim every commission: Commission {
    if progress.is_true_of(commission, played) { progress.is_true_of(commission, later) }
  } by {
    progress.stays_true(commission, played, later)
  }
}

// Piers and waiting halves are worth nothing, however many houses stand beside them.
pub proof fn nothing_scores_without_a_bridge(played: Game) {
  claim if played.river.bridges.is_empty() { played.score() == 0 }

  if played.river.bridges.is_empty() {
    prove every commission: Commission { not progress.is_true_of(commission, played) } by {
      progress.needs_a_bridge(commission, played)
    }

    prove played.rewards_due() == 0
  }
}
