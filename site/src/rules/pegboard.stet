// How a bead falls through the pegs and ramps.
import random { Rng }
import ./pile { Bin, bin_count }

pub const row_count = 16
pub const last_column = 2 * (bin_count - 1)

// Each row of pegs is offset from the one above, so positions are counted in half bins. The even
// columns are over the middles of the bins.
pub type Column = Int where 0 <= it <= last_column

// A ramp slopes down from over one bin to over another, and catches any bead in between. It's in an
// odd row, where a bead is always between two bins, so that no bead lands on its very tip.
pub data Ramp { row: Int, from: Bin, to: Bin } where row % 2 == 1 and row < row_count

pub fn Ramp.catches(self, row: Int, column: Int) -> Bool {
  row == @row and 2 * min(@from, @to) < column < 2 * max(@from, @to)
}

pub fn Ramp.mirrored(self) -> Ramp {
  Ramp { row: @row, from: bin_count - 1 - @from, to: bin_count - 1 - @to }
}

// The column in which a bead meets each row, and the bin where it ends up.
pub data Fall { columns: List<Column>, bin: Bin }

// The most that a peg's lean changes the chance of a bounce to the right.
const greatest_bias = 0.12

pub type Pegboard { pub readonly ramps: List<Ramp>, leans: List<F64> }

pub fn Pegboard.new(take ramps: List<Ramp>, edit rng: Rng) -> Pegboard {
  leans = List.filled_by(row_count * (last_column + 1), _ => 2.0 * rng.float() - 1.0)
  Pegboard { ramps, leans }
}

pub fn Pegboard.ramp_at(self, row: Int, column: Int) -> Ramp? {
  @ramps.first_where(ramp => ramp.catches(row, column))
}

pub fn Pegboard.has_peg(self, row: Int, column: Int) -> Bool {
  (row + column) % 2 == 0 and @ramp_at(row, column) is none
}

// How crooked a peg is, from -1 for one that favors the left to 1 for the right.
pub fn Pegboard.lean(self, row: Int, column: Int) -> F64 {
  @leans[row * (last_column + 1) + column]
}

pub fn Pegboard.drop_bead(self, edit rng: Rng) -> Fall {
  var column: Column = last_column / 2
  var columns = List<Column>()
  for row in 0..row_count {
    columns.push(column)
    column = @bounce(row, column, edit rng)
  }

  Fall { columns, bin: column / 2 }
}

fn Pegboard.bounce(self, row: Int, column: Column, edit rng: Rng) -> Column {
  if @ramp_at(row, column) is some(ramp) { return 2 * ramp.to }
  if column == 0 { return 1 }
  if column == last_column { return last_column - 1 }
  if rng.chance(0.5 + greatest_bias * @lean(row, column)) { column + 1 } else { column - 1 }
}
