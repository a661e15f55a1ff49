// The layer of the map that takes clicks, and shows where the tool can be used.
import ../keys
import ../play
import ../rules/grid { Plot }
import ../words
import ./houses
import ./shapes

// The Tab key stops at one plot only, which is the last that had the focus.
var tab_stop = Plot { bank: :west, column: 2, row: 4 }

pub view Plots() {
  if play.tool != :house and play.aim is none {
    for plot in play.open_plots key plot.name() {
      <circle
        class="dot"
        class.clearing={play.tool == :clear}
        data-plot={plot.name()}
        r={if play.tool == :clear { 8 } else { 5 }}
        transform={shapes.on_plot(plot)}
      />
    }
  }

  planned = if play.aim is some(half) { some(half.quay) } else { play.cursor }

  if planned is some(plot) and play.open_plots.has(plot) { <Ghost plot={plot}/> }
  <g on.pointerleave={if not (event.touch or is_keyboard_pointing()) { play.point_at(none) }}>
    for plot in grid.all_plots key plot.name() { <Target plot={plot}/> }
  </g>
}

// The map slides under a resting mouse as it follows the focus, which mustn't take the cursor away.
fn is_keyboard_pointing() -> Bool { not Window.find(".current:focus-visible", "id").is_empty() }

view Target(plot: Plot) {
  <path
    id={keys.id_of(plot)}
    class="target"
    class.open={play.open_plots.has(plot)}
    class.current={play.cursor == plot}
    d={shapes.outline(plot)}
    role="button"
    aria-label="{plot.name()}, {words.contents(play.current, plot)}"
    on.pointermove={play.point_at(plot)}
    on.click={play.choose(plot)}
    tabindex={if plot == @tab_stop { 0 } else { -1 }}
    on.focus={
      @tab_stop = plot
      play.point_at(plot)
    }
    on.keydown={keys.on_plot(event, plot)}
  />
}

// A faint picture of what a click would build.
view Ghost(plot: Plot) {
  <g class="ghostly">
    if play.tool == :house {
      <g transform={shapes.on_plot(plot)}><houses.Building bank={plot.bank} borrowed={0}/></g>
    } else if play.tool == :street {
      joined = play.current.streets.filter(street => street.touches(plot))
      <path class="lane" d={joined.map(street => shapes.through([street, plot])).join("")}/>
    }
  </g>
}
