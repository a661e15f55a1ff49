import ./helpers { at }

fn neighbors_of(name: Str) -> Text {
  at(name).neighbors().map(plot => plot.name()).sorted().join(" ")
}

test "a square has four neighbors, and a hexagon has six" {
  expect neighbors_of("C5") == "B5 C4 C6 D5"
  expect neighbors_of("G5") == "F5 F6 G4 G6 H5 H6"
  expect neighbors_of("H5") == "G4 G5 H4 H6 I4 I5"
}

test "no plot touches one across the water" {
  expect neighbors_of("E1") == "D1 E2"
  expect neighbors_of("F1") == "F2 G1"
}

test "every plot has a name of its own" (plot: Plot) { expect plot_named(plot.name()) == plot }

expect plot_named("K1") is none and plot_named("A0") is none
