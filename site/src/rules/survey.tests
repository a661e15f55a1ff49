import ./grid { Bank }
import ./helpers { at, fingerprint }

test "a half keeps to its street's line, or swings to either side" {
  expect fan(Land(1), at("D5"), at("E5")).map(half => (half.heading, half.tip))
    == [(-12, 323), (0, 348), (12, 373)]
  expect fan(Land(1), at("G4"), at("F5")).map(half => half.heading) == [13, 25, 37]
}

test "no half points off the map" { expect fan(Land(1), at("G1"), at("F1")).is_empty() }

fn every_half(ground: Land, bank: Bank) -> List<Half> {
  grid.plots_of(bank).flat_map(quay => approaches(quay).flat_map(from => fan(ground, from, quay)))
}

fn fingerprint_of_aims(bank: Bank) -> Text {
  halves = every_half(Land(1), bank)
  fingerprint(halves.map(it => "{it.quay.name()} {it.heading} {it.root} {it.tip}").join(", "))
}

// A saved move only holds its quay and its heading, so saves also depend on where each aim leads.
test fingerprint_of_aims {
  :west => "7720adac9b3f"
  :east => "86d04b09ba8f"
}
