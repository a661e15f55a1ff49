// The lie of the land before anyone builds. The same river number always gives the same land,
// which saves and links depend on.
import random
import ./grid { Bank, Plot }

pub const river_count = 999
const groves_per_bank = 5
const well_rows: List<grid.Row> = [1, 4, 7]

pub type RiverNumber = Int where 1 <= it <= river_count, "Choose a river from 1 to 999."

// Each town cut its terraces to its own heights, in decimeters above the water.
pub table Terrace | west_height: Int | east_height: Int {
  low             | 10               | 13
  middle          | 20               | 21
  high            | 30               | 28
}

pub data Land {
  number: RiverNumber,
  terraces: Map<Plot, Terrace> = Map(),
  wells: List<Plot> = [],
  first_houses: List<Plot> = [],
  groves: List<Plot> = [],
}

pub fn Land.new(number: RiverNumber) -> Land {
  claim every well in result.wells { not well.is_quay() }

  var land = Land { number }, rng = random.new(number)
  for bank in Bank.all {
    land.cut_terraces(bank, edit rng)
    land.dig_wells(bank, edit rng)
    land.plant_groves(bank, edit rng)
  }

  land.groves.retain(grove => grove.name() != felled_grove(number))
  land
}

// On these rivers, the groves as planted leave no room for all three joints in one game. One is
// felled and not moved, since a saved game may have built on any plot that it could move to.
table felled_grove(number: RiverNumber) -> Str? {
  63 or 497                              => "D4"
  158 or 166 or 406 or 507 or 664 or 967 => "D5"
  509                                    => "G4"
  else                                   => none
}

pub fn Land.terrace(self, plot: Plot) -> Terrace {
  @terraces.get(plot) else panic("every plot is on a terrace")
}

pub fn Land.height(self, plot: Plot) -> Int {
  if plot.bank == :west { @terrace(plot).west_height } else { @terrace(plot).east_height }
}

// The bank rises and falls along the river, and each column shifts that wave a little.
fn Land.cut_terraces(edit self, bank: Bank, edit rng: random.Rng) {
  var wave = List<Terrace>()
  for terrace in [Terrace.low, :middle, :high, :middle] { wave.grow_by(2 + rng.below(2), terrace) }
  var shift = rng.below(wave.size)
  for column in 0..grid.columns {
    for row in 0..grid.rows {
      @terraces[Plot { bank, column, row }] = wave[(row + shift).floor_mod(wave.size)]
    }

    shift += rng.below(3) - 1
  }
}

// Streets start from wells, and each well has one house behind it.
fn Land.dig_wells(edit self, bank: Bank, edit rng: random.Rng) {
  for row in well_rows {
    column = if rng.chance(0.5) { 2 } else { 3 }
    @wells.push(Plot { bank, column, row })
    @first_houses.push(Plot { bank, column: column + 1, row })
  }
}

fn Land.plant_groves(edit self, bank: Bank, edit rng: random.Rng) {
  open = grid.plots_of(bank).filter(
    plot => not plot.is_quay() and not @wells.any(well => well == plot or well.touches(plot))
  )
  @groves.append(rng.sample(open, groves_per_bank))
}
