// What can be seen from where.
import ./grid { Cell, column_of, row_of }
import ./zoo { Zoo }

// Whether `to` is in a circle of this radius around `from`. The radius is taken to the far side of
// a cell, which makes small circles rounder.
pub fn is_within(from: Cell, to: Cell, radius: Int) -> Bool {
  grid.distance_squared(from, to) <= radius * (radius + 1)
}

// Whether nothing blocks the cells after `from` on a straight line to `to`. Where the line runs
// exactly between two cells, it takes both to block it, so that no direction is favored.
fn is_line_clear(zoo: Zoo, from: Cell, to: Cell) -> Bool {
  across = column_of(to) - column_of(from)
  down = row_of(to) - row_of(from)
  length = max(across.abs(), down.abs())
  for step in 1..=length {
    is_blocked = [length - 1, length].all(half => {
      column = column_of(from) + (2 * across * step + half).floor_div(2 * length)
      row = row_of(from) + (2 * down * step + half).floor_div(2 * length)
      zoo.ground[grid.cell_at(column, row)].blocks_sight
    })

    if is_blocked { return false }
  }

  true
}

// Whether somebody who stands at `from` and can see this far sees `to`.
pub fn can_see(zoo: Zoo, from: Cell, to: Cell, radius: Int) -> Bool {
  is_within(from, to, radius) and is_line_clear(zoo, from, to)
}
