// Playing by keyboard.
import widgets/shortcuts { Command }
import ./map/viewport
import ./play
import ./rules/grid { Plot }

pub type Shortcut = street | house | clear | undo | cancel

pub const commands: List<Command<Shortcut>> = [
  Command { id: :street, label: "Lay streets", keys: "s" },
  Command { id: :house, label: "Build houses", keys: "h" },
  Command { id: :clear, label: "Clear houses", keys: "c" },
  Command { id: :undo, label: "Undo a move", keys: "mod+z" },
  Command { id: :cancel, label: "Stop aiming", keys: "escape" },
]

var listener = shortcuts.Listener()

pub fn on_page(event: KeyEvent) {
  shortcut = @listener.press(event, commands) else return

  // A key that's held down would undo the whole game, and there's no Redo.
  if event.repeat { return }
  match shortcut {
    :street => play.pick_tool(:street)
    :house => play.pick_tool(:house)
    :clear => play.pick_tool(:clear)
    :undo => play.undo()
    :cancel => play.stop_aiming()
  }
}

pub fn id_of(plot: Plot) -> HtmlName { "plot-{plot.map_column()}-{plot.row}" }

// The arrows move between plots, or swing the half bridge that's being aimed.
pub fn on_plot(event: KeyEvent, plot: Plot) {
  if event.alt or event.ctrl or event.meta { return }
  if arrow(event.key) is some((right, down)) {
    event.prevent_default()
    if play.aim is none {
      Window.focus(id_of(plot.moved(right, down) else return))
    } else {
      play.swing(down)
    }
  } else if event.key is "Enter" | " " {
    event.prevent_default()

    // A key that's held down would build a half bridge before its preview was seen.
    if not event.repeat { act_on(plot) }
  }
}

// A key makes no move on one plot while the notebook describes another. It only brings the
// notebook, the map and the page back to the focused plot, and the next press acts there.
fn act_on(focused: Plot) {
  if play.aim is not none {
    play.build_half()
  } else if play.cursor is some(described) and described != focused {
    play.point_at(focused)
    viewport.follow_focus()
    Window.scroll_into_view(id_of(focused))
  } else {
    play.choose(focused)
  }
}

table arrow(key: Str) -> (Int, Int)? {
  "ArrowLeft"  => (-1, 0)
  "ArrowRight" => (1, 0)
  "ArrowUp"    => (0, -1)
  "ArrowDown"  => (0, 1)
  else         => none
}
