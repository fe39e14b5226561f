// What can be seen from where.
import ./grid { Cell, cell_count, column_of, columns, row_of }
import ./zoo { Zoo }

// The claims describe sight by geometry, and share no function with the code.
spec fn across(from: Int, to: Int) -> Int { to % columns - from % columns }
spec fn down(from: Int, to: Int) -> Int { to / columns - from / columns }
spec fn span(from: Int, to: Int) -> Int { max(across(from, to).abs(), down(from, to).abs()) }

// Whether the distance between the two is less than `radius` and a half.
pub spec fn is_in_range(from: Int, to: Int, radius: Int) -> Bool {
  4 * (across(from, to) * across(from, to) + down(from, to) * down(from, to))
    < (2 * radius + 1) * (2 * radius + 1)
}

// Whether `whole` is within a half of `top` divided by `bottom`.
spec fn is_nearest(whole: Int, top: Int, bottom: Int) -> Bool {
  -bottom <= 2 * (whole * bottom - top) <= bottom
}

// Whether the straight line is in this cell, or on its edge, after `step` of its columns or rows.
spec fn is_on_line(cell: Int, from: Int, to: Int, step: Int) -> Bool {
  is_nearest(across(from, cell), across(from, to) * step, span(from, to))
    and is_nearest(down(from, cell), down(from, to) * step, span(from, to))
}

spec fn gets_past(zoo: Zoo, from: Int, to: Int, step: Int) -> Bool {
  any cell in 0..cell_count {
    is_on_line(cell, from, to, step) and zoo.ground[cell] is :path | :gateway | :pond
  }
}

pub spec fn is_in_view(zoo: Zoo, from: Int, to: Int, radius: Int) -> Bool {
  is_in_range(from, to, radius)
    and every step in 1..=span(from, to) { gets_past(zoo, from, to, step) }
}

// Whether `to` is in a circle of this radius around `from`. The radius is taken to the far side of
// a cell, which makes small circles rounder.
pub fn is_within(from: Cell, to: Cell, radius: Int) -> Bool {
  claim result == is_in_range(from, to, radius)

  grid.distance_squared(from, to) <= radius * (radius + 1)
}

// Returns the whole numbers that are nearest to a fraction. They only differ if it's a tie.
fn nearest(top: Int, bottom: Int) -> (Int, Int) {
  require bottom > 0

  claim every whole: Int {
    is_nearest(whole, top, bottom) == (whole == result.0 or whole == result.1)
  }

  ((2 * top + bottom - 1).floor_div(2 * bottom), (2 * top + bottom).floor_div(2 * bottom))
}

proof fn no_tie(low: Int, high: Int, distance: Int, step: Int, length: Int) {
  require length > 0
  require is_nearest(low, distance * step, length) and is_nearest(high, distance * step, length)

  claim if distance == length { low == step and high == step }
  claim if distance == -length { low == -step and high == -step }
}

// Where the line runs exactly between two cells, it takes both to block it, so that no direction is
// favored.
fn is_blocked_at(zoo: Zoo, from: Cell, to: Cell, step: Int, length: Int) -> Bool {
  proved require length == span(from, to) and 1 <= step <= length
  claim result == not gets_past(zoo, from, to, step)

  (left, right) = nearest((column_of(to) - column_of(from)) * step, length)
  (above, below) = nearest((row_of(to) - row_of(from)) * step, length)

  // The line moves a whole column or a whole row at each step, so only the other can be a tie.
  prove left == right or above == below by {
    no_tie(left, right, across(from, to), step, length)
    no_tie(above, below, down(from, to), step, length)
  }

  first = grid.cell_at(column_of(from) + left, row_of(from) + above)
  second = grid.cell_at(column_of(from) + right, row_of(from) + below)
  prove is_on_line(first, from, to, step) and is_on_line(second, from, to, step)

  zoo.ground[first].blocks_sight and zoo.ground[second].blocks_sight
}

// Whether nothing blocks the cells after `from` on a straight line to `to`.
fn is_line_clear(zoo: Zoo, from: Cell, to: Cell) -> Bool {
  claim result == every step in 1..=span(from, to) { gets_past(zoo, from, to, step) }

  length = max((column_of(to) - column_of(from)).abs(), (row_of(to) - row_of(from)).abs())
  for step in 1..=length {
    if is_blocked_at(zoo, from, to, step, length) { return false }
  }

  true
}

// Whether somebody who stands at `from` and can see this far sees `to`.
pub fn can_see(zoo: Zoo, from: Cell, to: Cell, radius: Int) -> Bool {
  claim result == is_in_view(zoo, from, to, radius)

  is_within(from, to, radius) and is_line_clear(zoo, from, to)
}
