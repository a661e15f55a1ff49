test "a river's number decides its land" (number: RiverNumber) {
  expect Land(number) == Land(number)
  expect Land(number).groves != Land(number % river_count + 1).groves
}

test "wells, first houses and groves have plots of their own, away from the water" (
  number: RiverNumber,
) {
  land = Land(number)
  used = land.wells + land.first_houses + land.groves
  expect Set.of(used).size == 2 * (3 + 3 + 5)
  expect not used.any(plot => plot.is_quay())
}

test "neighboring quays are at most one terrace apart" (number: RiverNumber) {
  land = Land(number)
  quays = grid.all_plots.filter(plot => plot.is_quay())
  for a in quays {
    for b in quays.filter(other => a.touches(other)) {
      expect (Int(land.terrace(a)) - Int(land.terrace(b))).abs() <= 1
    }
  }
}
