// The cells that every zoo is laid out on, and how they adjoin.

// A cell is two characters wide, so this fits an 80 by 24 terminal with a panel beside it.
pub const columns = 29
pub const rows = 17
pub const cell_count = columns * rows

// Cells are numbered row by row, from the top left.
pub type Cell = Int where 0 <= it < cell_count

// One yes or no for each cell.
pub type Layer = [Bool; cell_count]

pub fn column_of(cell: Cell) -> Int { cell % columns }
pub fn row_of(cell: Cell) -> Int { cell / columns }

pub fn cell_at(column: Int, row: Int) -> Cell {
  require 0 <= column < columns and 0 <= row < rows

  row * columns + column
}

// Returns the cell that's this far right of and below another, or none if it's off the grid.
pub fn offset(from: Cell, across: Int, down: Int) -> Cell? {
  (column, row) = (column_of(from) + across, row_of(from) + down)
  if 0 <= column < columns and 0 <= row < rows { cell_at(column, row) } else { none }
}

pub fn distance_squared(from: Cell, to: Cell) -> Int {
  (column_of(to) - column_of(from)).pow(2) + (row_of(to) - row_of(from)).pow(2)
}

// Whether somebody can get from one cell to the other in a second, by staying put or by taking one
// step up, down, left or right.
pub spec fn is_step(from: Int, to: Int) -> Bool {
  (from % columns - to % columns).abs() + (from / columns - to / columns).abs() <= 1
}

// Returns the cell itself and its four neighbors. At the edge of the grid, the cell stands in for
// the neighbor that's missing.
pub fn steps_from(cell: Cell) -> [Cell; 5] {
  claim every other in 0..cell_count { result.has(other) == is_step(cell, other) }

  [
    cell,
    if row_of(cell) > 0 { cell - columns } else { cell },
    if column_of(cell) < columns - 1 { cell + 1 } else { cell },
    if row_of(cell) < rows - 1 { cell + columns } else { cell },
    if column_of(cell) > 0 { cell - 1 } else { cell },
  ]
}

test "a step doesn't wrap around the edge of the grid" {
  expect not steps_from(cell_at(columns - 1, 3)).has(cell_at(0, 4))
  expect not steps_from(cell_at(0, 4)).has(cell_at(columns - 1, 3))
}
