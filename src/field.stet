// A quantity that varies over the sea, such as how fast the water spins. The sea is cut into square
// cells, and a field has a number at each of their corners.
import ./sea { Vec, vec }

pub const cell_size = 4.0
pub const columns = 40
pub const rows = 19

pub type Column = Int where 0 <= it < columns
pub type Row = Int where 0 <= it < rows
pub data Cell { column: Column, row: Row }

// A point outside the sea belongs to the nearest cell.
pub fn cell_at(point: Vec) -> Cell {
  // A point in the sea is in the 4 cm square of its cell.
  claim if 0.0 <= point.x < sea.width {
    F64(result.column) <= point.x / 4.0 < F64(result.column) + 1.0
  }

  claim if 0.0 <= point.y < sea.height { F64(result.row) <= point.y / 4.0 < F64(result.row) + 1.0 }

  Cell {
    column: (point.x / cell_size).floor().to_int_clamped(0, columns - 1),
    row: (point.y / cell_size).floor().to_int_clamped(0, rows - 1),
  }
}

pub fn corner_at(column: Int, row: Int) -> Vec { vec(F64(column), F64(row)) * cell_size }

pub fn Cell.middle(self) -> Vec { corner_at(@column, @row) + cell_size / 2 }

pub fn all_cells() -> List<Cell> {
  List.filled_by(columns * rows, index => Cell { column: index % columns, row: index / columns })
}

pub fn Cell.with_neighbors(self) -> List<Cell> {
  claim result.has(self)

  var cells = List<Cell>()
  for row in max(@row - 1, 0)..=min(@row + 1, rows - 1) {
    for column in max(@column - 1, 0)..=min(@column + 1, columns - 1) {
      cells.push(Cell { column, row })
    }
  }

  cells
}

pub type Field { values: [[F64; columns + 1]; rows + 1] }

pub fn Field.zero() -> Field { Field { values: [[0.0; columns + 1]; rows + 1] } }

pub fn Field.of(value_at: fn(Int, Int) -> F64) -> Field {
  var made = Field.zero()
  for row in 0..=rows {
    for column in 0..=columns { made.values[row][column] = value_at(column, row) }
  }

  made
}

pub fn Field.at(self, column: Int, row: Int) -> F64 { @values[row][column] }

pub fn Field.set(edit self, column: Int, row: Int, value: F64) { @values[row][column] = value }

// Returns a point's cell, and how far across that it is each way, from 0 to 1.
fn locate(point: Vec) -> (Cell, Vec) {
  cell = cell_at(point)
  across = (point - corner_at(cell.column, cell.row)) / cell_size
  (cell, across.map(share => share.clamp(0.0, 1.0)))
}

// Blends the four corners around a point.
pub fn Field.sample(self, point: Vec) -> F64 {
  (Cell { column, row }, across) = locate(point)
  below = @at(column, row) * (1.0 - across.x) + @at(column + 1, row) * across.x
  above = @at(column, row + 1) * (1.0 - across.x) + @at(column + 1, row + 1) * across.x
  below * (1.0 - across.y) + above * across.y
}

// Shares an amount among the four corners around a point.
pub fn Field.add(edit self, point: Vec, amount: F64) {
  (Cell { column, row }, across) = locate(point)
  @values[row][column] += amount * (1.0 - across.x) * (1.0 - across.y)
  @values[row][column + 1] += amount * across.x * (1.0 - across.y)
  @values[row + 1][column] += amount * (1.0 - across.x) * across.y
  @values[row + 1][column + 1] += amount * across.x * across.y
}

test "sampling a slope gives the slope, and the edge's value beyond the edge" {
  slope = Field.of((column, row) => F64(column + 10 * row))
  expect slope.sample(vec(6.0, 9.0)).is_near(1.5 + 22.5, 1e-9)
  expect slope.sample(vec(-50.0, 500.0)).is_near(190.0, 1e-9)
}

test "what's added is all there, mostly at the nearest corner" {
  var pile = Field.zero()
  pile.add(vec(5.0, 5.0), 16.0)
  expect [pile.at(1, 1), pile.at(2, 1), pile.at(1, 2), pile.at(2, 2)] == [9.0, 3.0, 3.0, 1.0]
}

expect corner_at(columns, rows) == vec(sea.width, sea.height)
