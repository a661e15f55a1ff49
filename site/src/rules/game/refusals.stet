// Which moves are allowed, and why the others aren't.
part of game

pub type Refusal =
  | game_over
  | no_moves_left
  | out_of_turn
  | taken
  | no_street
  | no_approach
  | bad_aim
  | no_house
  | first_house
  | needed_for(Commission)

// Why a town has to sit this move out, if it has to.
fn Game.turn_refusal(self, bank: Bank) -> Refusal? {
  if @moves_left(bank) <= 0 { return :no_moves_left }
  if @turn() == bank.opposite() { return :out_of_turn }
  none
}

// Why a house can't go on this plot, if it can't.
pub fn Game.house_refusal(self, plot: Plot) -> Refusal? {
  if @is_over() { return :game_over }
  if not @is_free(plot) { return :taken }
  @turn_refusal(plot.bank)
}

// A street needs all that a house does, and another street to grow from.
pub fn Game.street_refusal(self, plot: Plot) -> Refusal? {
  if @house_refusal(plot) is some(refusal) { return refusal }
  if not @streets.any(street => street.touches(plot)) { return :no_street }
  if not plot.is_quay() { return none }
  if not survey.approaches(plot).any(from => @streets.has(from)) { return :no_approach }
  if @aims(plot).is_empty() { :bad_aim } else { none }
}

// Why there's no clearing this plot, if there isn't.
pub fn Game.clearing_refusal(self, plot: Plot) -> Refusal? {
  if @is_over() { return :game_over }
  if not @houses.any(house => house.plot == plot) { return :no_house }
  if @land.first_houses.has(plot) { return :first_house }
  if @turn_refusal(plot.bank) is some(refusal) { return refusal }

  // A commission that was lost could be met again, and would then pay twice.
  later = @if_cleared(plot)
  :needed_for(try @met().first_where(it => not progress.toward(it, later).is_met()))
}

// The game after clearing a plot and trading, whatever that does to the commissions.
fn Game.if_cleared(self, plot: Plot) -> Game {
  proved require not @land.first_houses.has(plot)

  var later = self
  later.carry_out(Move { plot, work: :clear })
  later
}

// The half bridges that could start from this quay now, from upstream to downstream.
pub fn Game.aims(self, quay: Plot) -> List<Half> {
  claim every half in result {
    half.quay == quay and quay.is_quay() and survey.is_surveyed(half, @land)
  }

  // It offers each swing of each street that arrives, unless the river has no room for it.
  claim every half: Half {
    result.has(half)
      == (@river.preview(half) != :blocked and survey.is_aim(half, quay, @streets, @land))
  }

  halves = survey.aims(quay, @streets, @land)
  halves.filter(half => @river.preview(half) != :blocked).sorted_by(half => half.tip)
}

// The rules for a move, put as a player would put them.
spec fn Game.allows(self, move: Move) -> Bool {
  plot = move.plot
  is_empty = not @streets.has(plot)
    and not @land.groves.has(plot)
    and every house in @houses { house.plot != plot }
  has_a_move = @moves.size < 48 and @moves.count(made => made.plot.bank == plot.bank) < 24
  is_its_turn = @company == :alone or (plot.bank == :west) == (@moves.size % 6 < 3)
  has_a_move and is_its_turn and match move.work {
    :house => is_empty
    :street => is_empty and plot.column > 0 and any street in @streets { street.touches(plot) }
    :half_bridge(heading) => is_empty and any aim in @aims(plot) { aim.heading == heading }
    :clear => not @land.first_houses.has(plot)
      and (any house in @houses { house.plot == plot })
      and keeps_commissions(self, @if_cleared(plot))
  }
}

pub fn Game.refusal(self, move: Move) -> Refusal? {
  claim (result is none) == @allows(move)

  if move.work == :house { return @house_refusal(move.plot) }
  if move.work == :clear { return @clearing_refusal(move.plot) }
  if @street_refusal(move.plot) is some(refusal) { return refusal }
  is_aimed_well = if move.work == :street {
    not move.plot.is_quay()
  } else {
    @half_of(move) is not none
  }

  if is_aimed_well { none } else { :bad_aim }
}

// The half bridge that a move would start.
pub fn Game.half_of(self, move: Move) -> Half? {
  claim if result is some(half) { half.quay == move.plot and @river.preview(half) != :blocked }

  @aims(move.plot).first_where(half => move.work == :half_bridge(half.heading))
}
