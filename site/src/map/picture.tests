import test_tabs { BoundingBox, css }
import ../player { Device, open_game, plot, window }
import ../rules/geometry { Point }

with test_tabs

fn corners_of(box: BoundingBox) -> List<Point> {
  [box.x, box.x + box.width].flat_map(x => [box.y, box.y + box.height].map(y => Point { x, y }))
}

// A plot's corners on the screen, clockwise, given the box that it's drawn in.
fn outline_of(quay: Plot, box: BoundingBox) -> List<Point> {
  offsets = geometry.corners(quay).map(corner => corner - geometry.center(quay))
  half_width = offsets.map(offset => offset.x).max() else panic("a plot has corners")
  middle = Point { x: box.x + box.width / 2.0, y: box.y + box.height / 2.0 }
  offsets.map(offset => middle + offset * (box.width / 2.0 / half_width))
}

fn is_inside(point: Point, outline: [Point]) -> Bool {
  for i, from in outline {
    (along, out) = (outline[(i + 1) % outline.size] - from, point - from)
    if along.x * out.y - along.y * out.x <= 0.0 { return false }
  }

  true
}

test "on a phone, each quay's height is at least 9 pixels high, and inside its own plot" {
  tab = open_game("1.alone", device: Device { ..window(390, 800), pixel_ratio: each(1.0, 3.0) })
  quays = grid.all_plots.filter(it => it.is_quay())
  (heights, figures) = (tab.bounding_boxes(css(".height")), tab.bounding_boxes(css(".figure")))
  expect heights.size == 18 and figures.size == 18
  for i, quay in quays {
    outline = outline_of(quay, tab.bounding_box(plot(quay.name())))
    expect figures[i].height >= 9.0
    expect corners_of(heights[i]).all(corner => is_inside(corner, outline))
  }
}
