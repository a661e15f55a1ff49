import ./grid { Bank, Plot }
import ./joint { Decimeters, Half }

pub fn at(name: Str) -> Plot { grid.plot_named(name) else panic("there's no such plot") }

// A level half bridge for tests of the river, which only care about its bank and its two ends.
pub fn half(bank: Bank, root: Decimeters, tip: Decimeters) -> Half {
  Half { quay: Plot { bank, column: 0, row: 0 }, root, tip, heading: 0, height: 10 }
}
