// Watching a finished game grow again from its first move.
import ./play
import ./rules/record

// How many moves are on show, while the time-lapse runs.
var frame: Int? = none

pub live is_running = @frame is not none and play.current.is_over()

// The game that the map and the scores show.
pub live shown = if @is_running and @frame is some(count) {
  record.rewound(play.current, count)
} else {
  play.current
}

pub action start() {
  restart if running

  for count in 0..play.current.moves.size {
    @frame = count
    await sleep(300ms)
  }

  @frame = none
}

// Undo, or a new game, ends the show.
task stop_for_another_game {
  restart on play.current

  stop()
}

pub fn stop() {
  start.stop()
  @frame = none
}
