// Where things are on the ground. Lengths are in decimeters, x runs east from midstream, and y runs
// downstream.
import ./grid { Bank, Plot }

pub const river_length = 690

// Half bridges stop this far short of midstream, which leaves room for a joint.
const joint_reach = 17.0

const square_side = 68.0
const first_square = Point { x: -135.0, y: 76.0 }

const hexagon_radius = 38.0
const first_hexagon = Point { x: 158.0, y: 58.0 }

// The two surveyors couldn't even agree on north, so the hexagons are turned by this many degrees.
const hexagon_skew = 5.0

pub data Point { x: F64 = 0.0, y: F64 = 0.0 }
pub Point is vector

pub fn Point.length(self) -> F64 { @x.hypot(@y) }
pub fn Point.degrees(self) -> F64 { @y.atan2(@x).to_degrees() }

// The point that's a share of the way from this one to the other.
pub fn Point.toward(self, other: Point, share: F64) -> Point { self + (other - self) * share }

pub fn Point.turned(self, degrees: F64) -> Point {
  (sine, cosine) = (degrees.to_radians().sin(), degrees.to_radians().cos())
  Point { x: @x * cosine - @y * sine, y: @x * sine + @y * cosine }
}

pub fn center(plot: Plot) -> Point {
  (column, row) = (F64(plot.column), F64(plot.row))
  if plot.bank == :west {
    return first_square + Point { x: -column, y: row } * square_side
  }

  stagger = F64(plot.column % 2) / 2.0
  offset = Point { x: 1.5 * column, y: F64(3).sqrt() * (row + stagger) } * hexagon_radius
  first_hexagon + offset.turned(hexagon_skew)
}

pub fn corners(plot: Plot) -> List<Point> {
  (count, first) = match plot.bank {
    :west => (4, Point { x: square_side, y: square_side } / 2.0)
    :east => (6, Point { x: hexagon_radius }.turned(hexagon_skew))
  }

  List.filled_by(count, i => center(plot) + first.turned(360.0 * F64(i) / F64(count)))
}

// The line on which a bank's half bridges end.
pub fn tip_x(bank: Bank) -> F64 {
  if bank == :west { -joint_reach } else { joint_reach }
}

// The direction of a step toward the water, in degrees downstream of straight across.
pub fn heading(from: Plot, quay: Plot) -> Int {
  step = center(quay) - center(from)
  Point { x: step.x.abs(), y: step.y }.degrees().round().to_int_clamped()
}

// How far downstream a half bridge ends, if it leaves this quay on this heading.
pub fn tip_y(quay: Plot, degrees: Int) -> Int {
  root = center(quay)
  reach = (tip_x(quay.bank) - root.x).abs()
  (root.y + reach * F64(degrees).to_radians().tan()).round().to_int_clamped()
}

// A length as people read it.
pub fn meters(decimeters: Int) -> Text { "{decimeters / 10}.{decimeters % 10} m" }
