// Turning points into the text that SVG takes.
import ../rules/geometry { Point }
import ../rules/grid { Plot }

fn pair(point: Point) -> Text { "{point.x.round_to(1)} {point.y.round_to(1)}" }

pub fn moved_to(point: Point) -> Text { "translate({pair(point)})" }
pub fn on_plot(plot: Plot) -> Text { moved_to(geometry.center(plot)) }

pub fn line(points: [Point]) -> Text { "M" + points.map(pair).join("L") }
pub fn through(plots: [Plot]) -> Text { line(plots.map(geometry.center)) }
pub fn outline(plot: Plot) -> Text { line(geometry.corners(plot)) + "Z" }

// A number below `count` that looks random but stays with the plot, to vary what's drawn there.
pub fn variety(plot: Plot, count: Int) -> Int {
  (plot.map_column() * 31 + plot.row * plot.row * 7 + plot.row * plot.column * 5) % 23 % count
}

expect line([Point { x: 1.26, y: 2 }, Point { x: -3, y: 4 }]) == "M1.3 2L-3 4"
