// The ground is a grid of plots, which are numbered in rows from the top of the hill. Below the
// hill is a lane, and below that is the verge where herds wait to be hired.

pub const columns = 52
pub const hill_rows = 23
pub const lane_rows = 2
pub const rows = 29
pub const plot_count = columns * rows

pub type Plot = Int where 0 <= it < plot_count
pub type Zone = hill | lane | verge

pub fn column_of(plot: Plot) -> Int { plot % columns }

pub fn row_of(plot: Plot) -> Int { plot / columns }

// Past an edge, it's the nearest plot inside.
pub fn plot_at(column: Int, row: Int) -> Plot {
  claim if 0 <= column < columns { column_of(result) == column }
  claim if 0 <= row < rows { row_of(result) == row }

  row.clamp(0, rows - 1) * columns + column.clamp(0, columns - 1)
}

pub fn zone_of(plot: Plot) -> Zone {
  row = row_of(plot)
  if row < hill_rows { :hill } else if row < hill_rows + lane_rows { :lane } else { :verge }
}

// How many steps it is from one plot to another, if a step may be diagonal.
pub fn steps_between(a: Plot, b: Plot) -> Int {
  claim (result == 0) == (a == b)

  max((column_of(a) - column_of(b)).abs(), (row_of(a) - row_of(b)).abs())
}

// Every plot within this many steps, including the one in the middle.
pub fn plots_around(middle: Plot, steps: Int) -> List<Plot> {
  (column, row) = (column_of(middle), row_of(middle))
  var found = List<Plot>()
  for y in max(row - steps, 0)..min(row + steps + 1, rows) {
    for x in max(column - steps, 0)..min(column + steps + 1, columns) { found.push(plot_at(x, y)) }
  }

  found
}

expect plots_around(plot_at(0, 0), 1) == [0, 1, columns, columns + 1]
expect plots_around(plot_at(9, 9), 2).size == 25
expect steps_between(plot_at(columns - 1, 3), plot_at(0, 4)) == columns - 1
