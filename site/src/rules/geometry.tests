import ./grid
import ./helpers { at }

test "plots touch just when their drawings share an edge" (bank: Bank) {
  outlines = grid.plots_of(bank).map(plot => (plot, corners(plot)))
  for (a, ours) in outlines {
    for (b, theirs) in outlines {
      shared = ours.count(corner => theirs.any(other => (corner - other).length() < 0.01))
      expect a.touches(b) == (shared == 2)
    }
  }
}

test "square streets head straight across, and hexagonal ones never do" {
  expect heading(at("D5"), at("E5")) == 0
  expect heading(at("G4"), at("F5")) == 25
  expect heading(at("G5"), at("F5")) == -35
}

test "a heading moves the tip along the river" {
  expect tip_y(at("E1"), 0) == 76
  expect tip_y(at("E1"), 45) == 76 + 118
  expect tip_y(at("F1"), -45) == 58 - 141
}
