// Which commissions a game has, and which of them it has met or is about to.
part of game

pub fn Game.commissions(self) -> List<Commission> {
  if @has_commissions { commissions.of_river(@land.number) } else { [] }
}

// The commissions that are met. They're judged afresh each time, so Undo has nothing to take back.
pub fn Game.met(self) -> List<Commission> {
  claim result == @commissions().filter(commission => progress.is_true_of(commission, self))

  @commissions().filter(commission => progress.toward(commission, self).is_met())
}

// The commissions that a move would meet, and that aren't met yet.
pub fn Game.newly_met_by(self, move: Move) -> List<Commission> {
  claim if not @has_commissions or not @allows(move) { result.is_empty() }
  claim if @has_commissions and @after(move) is some(later) { result == newly_true(self, later) }

  if not @has_commissions { return [] }
  later = @after(move) else return []
  @commissions()
    .filter(it => progress.toward(it, later).is_met() and not progress.toward(it, self).is_met())
}

spec fn newly_true(earlier: Game, later: Game) -> [Commission] {
  earlier.commissions()
    .filter(it => progress.is_true_of(it, later) and not progress.is_true_of(it, earlier))
}

spec fn Game.rewards_due(self) -> Int { @commissions().count(it => progress.is_true_of(it, self)) }

spec fn keeps_commissions(earlier: Game, later: Game) -> Bool {
  every commission in earlier.commissions() {
    if progress.is_true_of(commission, earlier) { progress.is_true_of(commission, later) }
  }
}

// Why no move loses a commission. Building only adds to all that any commission counts. Clearing
// takes a house away, so it's only allowed if the game's commissions that were met still are.
spec fn spares_commissions(earlier: Game, move: Move, later: Game) -> Bool {
  if move.work == :clear {
    keeps_commissions(earlier, later)
  } else {
    progress.has_grown(earlier, later)
  }
}
