import ./grid { Bank, Plot }
import ./joint { Decimeters, Half, Joint }
import ./river { Bridge }

pub fn at(name: Str) -> Plot { grid.plot_named(name) else panic("there's no such plot") }

// A level half bridge for tests of the river, which only care about its bank and its two ends.
pub fn half(bank: Bank, root: Decimeters, tip: Decimeters) -> Half {
  Half { quay: Plot { bank, column: 0, row: 0 }, root, tip, heading: 0, height: 10 }
}

pub fn plots(names: Str) -> List<Plot> { names.words().list().map(name => at(name)) }

// A bridge for tests of routes, which only care about its quays and its joint.
pub fn bridge(west: Str, east: Str, joint: Joint) -> Bridge {
  Bridge {
    west: Half { ..half(:west, 0, 0), quay: at(west) },
    east: Half { ..half(:east, 0, 0), quay: at(east) },
    joint,
  }
}
