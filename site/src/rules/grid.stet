// The two grids: which plots there are, and which of them touch.

pub const columns = 5
pub const rows = 9

// The west bank is tiled with squares, and the east bank with hexagons.
pub table Bank | town: Str {
  west         | "Foursquare"
  east         | "Hexley"
}

pub fn Bank.opposite(self) -> Bank {
  if self == :west { :east } else { :west }
}

pub type Column = Int where 0 <= it < columns
pub type Row = Int where 0 <= it < rows

// On both banks, columns count inland from the water, and rows count downstream.
pub data Plot { bank: Bank, column: Column, row: Row }

pub const all_plots: List<Plot> = plots_of(:west) + plots_of(:east)

pub fn plots_of(bank: Bank) -> List<Plot> {
  var plots = List<Plot>()
  for row in 0..rows {
    for column in 0..columns { plots.push(Plot { bank, column, row }) }
  }

  plots
}

// A quay is a plot at the water's edge.
pub fn Plot.is_quay(self) -> Bool { @column == 0 }

// The plot's column when both banks are counted together, from the left of the map.
pub fn Plot.map_column(self) -> Int {
  if @bank == :west { columns - 1 - @column } else { columns + @column }
}

// The plot that's some columns to the right on the map and some rows down, on either bank.
pub fn Plot.moved(self, right: Int, down: Int) -> Plot? {
  all_plots.first_where(it => it.map_column() == @map_column() + right and it.row == @row + down)
}

// Plots are named as on a street map, from A1 to J9. The quays are in columns E and F.
pub fn Plot.name(self) -> Text { "{Char("ABCDEFGHIJ"[@map_column()])}{@row + 1}" }

pub fn plot_named(name: Str) -> Plot? { all_plots.first_where(plot => plot.name() == name) }

// Whether two plots share an edge.
pub fn Plot.touches(self, other: Plot) -> Bool {
  // Nobody walks on the water, or skips a plot.
  claim if result {
    @bank == other.bank and (@column - other.column).abs() <= 1 and (@row - other.row).abs() <= 1
  }

  if @bank != other.bank { return false }
  down = other.row - @row
  if @column == other.column { return down.abs() == 1 }
  if (other.column - @column).abs() != 1 { return false }

  // The odd columns of hexagons sit half a plot further downstream than the even ones.
  down == 0 or (@bank == :east and down == (if @column % 2 == 1 { 1 } else { -1 }))
}

pub proof fn touching_is_mutual(a: Plot, b: Plot) {
  claim a.touches(b) == b.touches(a)
  claim not a.touches(a)
}

pub fn Plot.neighbors(self) -> List<Plot> {
  claim every other: Plot { result.has(other) == @touches(other) } by { is_listed(other) }

  all_plots.filter(other => @touches(other))
}

fn place_of(plot: Plot) -> Int { (Int(plot.bank) * rows + plot.row) * columns + plot.column }

// The build works this out, since a proof can't look through so long a constant.
const is_in_order: Bool = all_plots.size == 2 * rows * columns
  and all_plots.map(place_of) == List.filled_by(all_plots.size, i => i)

proof fn is_listed(plot: Plot) {
  claim all_plots.has(plot)

  prove is_in_order
  prove place_of(all_plots[place_of(plot)]) == place_of(plot)
}
