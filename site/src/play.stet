// What the player is doing to the game: the tool, the cursor, the aim and the moves.
import widgets/toasts
import ./rules/commissions { Commission }
import ./rules/game { Company, Game, Refusal }
import ./rules/grid { Plot }
import ./rules/joint { Half }
import ./rules/land { RiverNumber }
import ./rules/moves { Move, Work }
import ./rules/prospects
import ./rules/record
import ./rules/trade { Standing }
import ./save

pub table Tool | label: Str {
  street       | "Street"
  house        | "House"
  clear        | "Clear"
}

pub live saved = save.kept_game(on.leave: drop_aim_and_refusal())
pub live current = @saved.current

pub var tool = Tool.street

// The plot that's under the pointer or has the focus.
pub var cursor: Plot? = none

// Why the last click did nothing. It's forgotten when the cursor moves on.
pub var refused: Refusal? = none

// The half bridge that's being aimed. Nothing is built or spent until it's confirmed.
pub var aim: Half? = none

pub live aims = if @aim is some(half) { @current.aims(half.quay) } else { List<Half>() }

pub live hints = if @aim is some(half) {
  prospects.if_built(@current, half)
} else {
  prospects.for_waiting_halves(@current)
}

pub live standings = @current.standings()
pub live open_plots = grid.all_plots.filter(plot => refusal_at(plot) is none)

// How the house under the cursor is doing, or how one would do if it were built there.
pub live inspected = if @aim is none and @cursor is some(plot) { standing_at(plot) } else { none }

// The commissions that the aimed half, or else the tool's move under the cursor, would meet.
pub live would_meet = if planned_move() is some(move) {
  @current.newly_met_by(move)
} else {
  List<Commission>()
}

fn planned_move() -> Move? {
  if @aim is some(half) { move_for(half) } else { move_at(try @cursor) }
}

fn standing_at(plot: Plot) -> Standing? {
  planned = if @tool == :house { @current.after(move_at(plot)) } else { none }
  (planned?.standings() else @standings).first_where(it => it.house.plot == plot)
}

fn refusal_at(plot: Plot) -> Refusal? {
  match @tool {
    :street => @current.street_refusal(plot)
    :house => @current.house_refusal(plot)
    :clear => @current.clearing_refusal(plot)
  }
}

table work_of(used: Tool) -> Work {
  :street => :street
  :house  => :house
  :clear  => :clear
}

fn move_at(plot: Plot) -> Move { Move { plot, work: work_of(@tool) } }

fn move_for(half: Half) -> Move { Move { plot: half.quay, work: :half_bridge(half.heading) } }

pub fn pick_tool(picked: Tool) {
  drop_aim_and_refusal()
  @tool = picked
}

pub fn point_at(plot: Plot?) {
  if plot != @cursor { @refused = none }
  @cursor = plot
}

pub fn choose(plot: Plot) {
  @cursor = plot

  // While a half is being aimed, a click on the land only puts it away.
  if @aim is some(half) {
    if half.quay != plot { stop_aiming() }
    return
  }

  @refused = refusal_at(plot)
  if @refused is not none { return }
  if @tool == :street and plot.is_quay() { start_aiming(plot) } else { make(move_at(plot)) }
}

fn start_aiming(quay: Plot) {
  choices = @current.aims(quay)
  @aim = choices.get(@current.river.first_aim(choices))
}

pub fn stop_aiming() { @aim = none }

pub fn take_aim(half: Half) {
  if @aims.has(half) { @aim = half }
}

// The aim that's some steps downstream of the present one, if there is one.
pub fn aim_after(steps: Int) -> Half? { @aims.get(try @aims.find(try @aim) + steps) }

pub fn swing(steps: Int) {
  if aim_after(steps) is some(half) { @aim = half }
}

pub fn build_half() {
  if @aim is some(half) { make(move_for(half)) }
}

fn make(move: Move) {
  next = @current.after(move) else return
  newly_met = @current.newly_met_by(move)
  if not @saved.switch_to(next) { return }
  for commission in newly_met {
    toasts.show("{commission.title} is met: {commissions.reward} points!", kind: :success)
  }
}

pub fn undo() {
  if not @current.moves.is_empty() {
    _ = @saved.switch_to(record.rewound(@current, @current.moves.size - 1))
  }
}

pub fn start(number: RiverNumber, company: Company, has_commissions: Bool) {
  @tool = :street
  _ = @saved.switch_to(Game(number, company, has_commissions: has_commissions))
}

// These are about one tool in the game as it stood, so they go when either changes.
fn drop_aim_and_refusal() {
  @aim = none
  @refused = none
}
