// The game that's being played, and what the player is doing to it.
import ./rules/game { Game, Refusal }
import ./rules/grid { Plot }
import ./rules/moves { Move }

pub table Tool | label: Str {
  street       | "Street"
  house        | "House"
}

pub var current = Game(1, :alone)
pub var tool = Tool.street

// The plot that's under the pointer or has the focus.
pub var cursor: Plot? = none

// Why the last click did nothing. It's forgotten when the cursor moves on.
pub var refused: Refusal? = none

pub live standings = @current.standings()
pub live open_plots = grid.all_plots.filter(plot => refusal_at(plot) is none)

fn refusal_at(plot: Plot) -> Refusal? {
  if @tool == :house { @current.house_refusal(plot) } else { @current.street_refusal(plot) }
}

pub fn move_at(plot: Plot) -> Move {
  Move { plot, work: if @tool == :house { :house } else { :street } }
}

pub fn pick_tool(picked: Tool) {
  @tool = picked
  @refused = none
}

pub fn point_at(plot: Plot?) {
  if plot != @cursor { @refused = none }
  @cursor = plot
}

pub fn choose(plot: Plot) {
  @cursor = plot
  @refused = refusal_at(plot)
  if @refused is none { make(move_at(plot)) }
}

fn make(move: Move) {
  @current.play(move) catch refusal { @refused = refusal }
}
