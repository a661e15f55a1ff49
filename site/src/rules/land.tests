import ./helpers { fingerprint }

const rivers_with_a_felled_grove: List<RiverNumber> = [63, 158, 166, 406, 497, 507, 509, 664, 967]

test "a river's number decides its land" (number: RiverNumber) {
  expect Land(number) == Land(number)
  expect Land(number).groves != Land(number % river_count + 1).groves
}

test "wells, first houses and groves have plots of their own, away from the water" {
  for number in 1..=river_count {
    land = Land(number)
    used = land.wells + land.first_houses + land.groves
    felled = if rivers_with_a_felled_grove.has(number) { 1 } else { 0 }
    expect Set.of(used).size == 2 * (3 + 3 + 5) - felled
    expect not used.any(plot => plot.is_quay())
  }
}

test "neighboring quays are at most one terrace apart" (number: RiverNumber) {
  land = Land(number)
  quays = grid.all_plots.filter(plot => plot.is_quay())
  for a in quays {
    for b in quays.filter(other => a.touches(other)) {
      expect (Int(land.terrace(a)) - Int(land.terrace(b))).abs() <= 1
    }
  }
}

fn names(plots: [Plot]) -> Text { plots.map(plot => plot.name()).join(" ") }

fn without_groves(land: Land) -> Text {
  heights = grid.all_plots.map(plot => "{land.height(plot)}").join(" ")
  "{heights}, {names(land.wells)}, {names(land.first_houses)}"
}

// What stands for a river's groves in the fingerprints, if it has lost one. Rivers that lost theirs
// after the fingerprints were taken keep it here, so that the answers never have to change.
table groves_as_fingerprinted(number: RiverNumber) -> Str? {
  63                => "A6 D3 D4 B1 B3 G4 H1 I9 G9 G6"
  158               => "D3 D8 D5 D9 A4 J1 J5 J2 J4 I9"
  166               => "A4 D5 D4 D9 B7 I3 J9 J2 G5 J8"
  406               => "D9 D5 A1 A7 A3 G8 G6 G4 G2 J4"
  497               => "C1 D4 C9 A1 D2 I3 J8 J7 G5 G9"
  507               => "D6 A6 D5 A7 C6 J4 J5 J1 G7 G1"
  509 or 664 or 967 => ""
  else              => none
}

// All of these rivers' land, apart from the groves that the next test writes out.
fn fingerprint_of_rivers(first: RiverNumber, last: RiverNumber) -> Text {
  var described = ""
  for number in first..=last {
    land = Land(number)
    groves = groves_as_fingerprinted(number) else names(land.groves)
    described.add("{without_groves(land)}, {groves}\n")
  }

  fingerprint(described)
}

// Saves and links only hold a river's number. If this fails, some of them no longer open, or open
// as a different game, so mend the land and leave these answers alone.
test fingerprint_of_rivers {
  1, 99    => "6d60ccb71837"
  100, 199 => "2955c71eb7c5"
  200, 299 => "c8bae3423deb"
  300, 399 => "6cbaf807809d"
  400, 499 => "57fd0abacb61"
  500, 599 => "2d5f4ff77287"
  600, 699 => "a15ec6324ec0"
  700, 799 => "af200672e273"
  800, 899 => "c8367a5eaccd"
  900, 999 => "8fef3f4fdc52"
}

fn groves_of(number: RiverNumber) -> Text { names(Land(number).groves) }

test groves_of {
  63  => "A6 D3 B1 B3 G4 H1 I9 G9 G6"
  158 => "D3 D8 D9 A4 J1 J5 J2 J4 I9"
  166 => "A4 D4 D9 B7 I3 J9 J2 G5 J8"
  406 => "D9 A1 A7 A3 G8 G6 G4 G2 J4"
  497 => "C1 C9 A1 D2 I3 J8 J7 G5 G9"
  507 => "D6 A6 A7 C6 J4 J5 J1 G7 G1"
  509 => "A9 D8 A7 D3 D9 G3 J9 G6 J1"
  664 => "C4 A3 D6 D3 G5 J2 J9 H4 G4"
  967 => "D4 D7 B7 C6 G7 J6 G9 J4 G3"
}
