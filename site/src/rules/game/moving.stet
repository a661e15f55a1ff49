// What a move does to a game.
part of game

pub fn Game.play(edit self, move: Move) {
  claim fails == (old @refusal(move) is not none)
  claim if fails { identical(self, old self) } else { @moves == old @moves + [move] }
  claim identical(@land, old @land) and @company == old @company
  claim @has_commissions == old @has_commissions
  claim if succeeds {
    @river.halves == old @river.halves + new_halves(old self, move)
  }

  // A bridge gets just the partner and the joint that were previewed, and no move alters another.
  claim if succeeds {
    @river.bridges == old @river.bridges + previewed_bridges(old self, move)
  }

  // The only piers that a move makes are a previewed miss, until the 48th leaves nothing waiting.
  claim if succeeds and @moves.size < 48 {
    @river.piers == old @river.piers + previewed_piers(old self, move)
  }

  claim if succeeds and @moves.size == 48 {
    every half in @river.halves { not @river.is_waiting(half) }
  }

  // A move adds its own street or house, or clears its own plot. Then each house trades over the
  // streets as they stand.
  claim if succeeds { @streets == old @streets + new_streets(move) }
  claim if succeeds {
    @houses.size == kept_houses(old self, move).size + new_houses(move).size
  }

  claim if succeeds {
    every i, house in kept_houses(old self, move) + new_houses(move) {
      trade.has_traded(house, @houses[i], @streets, @river.bridges)
    }
  }

  // No house that's left standing loses a feature, or gains two at once.
  claim if succeeds {
    every i, house in kept_houses(old self, move) {
      0 <= @houses[i].borrowed() - house.borrowed() <= 1
    }
  }

  claim spares_commissions(old self, move, self)

  // Nobody builds over what's there, clears an empty plot, or moves after the end.
  claim if succeeds {
    old @is_free(move.plot) == (move.work != :clear) and not old @is_over()
  }

  if @refusal(move) is some(refusal) { fail refusal }
  @carry_out(move)
}

fn Game.carry_out(edit self, move: Move) {
  proved require if move.work == :clear {
    not @land.first_houses.has(move.plot)
  } else {
    @allows(move)
  }

  if @half_of(move) is some(half) { @river.add(half) }
  match move.work {
    :house => @houses.push(House { plot: move.plot })
    :street | :half_bridge(_) => @streets.push(move.plot)
    :clear => @houses.retain(house => house.plot != move.plot)
  }

  @moves.push(move)
  @houses = trade.after_trading(@houses, @streets, @river.bridges)
  if @is_over() { @river.stop_waiting() }
}

// The game as it would be after a move, or none if that's refused.
pub fn Game.after(self, move: Move) -> Game? {
  claim (result is not none) == @allows(move)
  claim if result is some(later) { later.moves == @moves + [move] }
  claim if result is some(later) { later.commissions() == @commissions() }
  claim if result is some(later) { spares_commissions(self, move, later) }

  var next = self
  next.play(move) catch _ { return none }
  next
}

spec fn new_streets(move: Move) -> [Plot] {
  if move.work is :house | :clear { [] } else { [move.plot] }
}

spec fn kept_houses(game: Game, move: Move) -> [House] {
  if move.work == :clear {
    game.houses.filter(house => house.plot != move.plot)
  } else {
    game.houses
  }
}

spec fn new_houses(move: Move) -> [House] {
  if move.work == :house { [House { plot: move.plot, goods: 0 }] } else { [] }
}

spec fn new_halves(game: Game, move: Move) -> [Half] {
  if game.half_of(move) is some(half) { [half] } else { [] }
}

spec fn previewed_bridges(game: Game, move: Move) -> [Bridge] {
  half = game.half_of(move) else return []
  if game.river.preview(half) is :joins(bridge) { [bridge] } else { [] }
}

spec fn previewed_piers(game: Game, move: Move) -> [Half] {
  half = game.half_of(move) else return []
  if game.river.preview(half) is :misses(other) { [other, half] } else { [] }
}
