import ./grid { cell_at, cell_count }
import ./levels

test "sight reaches exactly as far as its radius" {
  zoo = Zoo.new("@@          ")
  expect can_see(zoo, 0, 0, 3) and can_see(zoo, 0, 3, 3) and not can_see(zoo, 0, 4, 3)
}

test "hedges and pens block the view, and ponds and gateways don't" {
  (between, is_seen) = each(("##", false), (",,", false), ("~~", true), ("[]", true))
  expect can_see(Zoo.new("@@{between}  "), 0, 2, 3) == is_seen
}

test "nobody sees far around a corner" {
  zoo = Zoo.new("@@      \n######  \n######  ")
  expect can_see(zoo, 0, cell_at(3, 0), 9) and not can_see(zoo, 0, cell_at(3, 1), 9)
}

// Otherwise the keeper could swap places with a patrol, and pass through it.
test "everybody sees the cells that they could step to" {
  zoo = Zoo.new(levels.all[each(0..levels.all.size)].drawing)
  for from in 0..cell_count {
    for to in grid.steps_from(from) { expect zoo.is_wall(to) or can_see(zoo, from, to, 1) }
  }
}

test "a nook looks the same whether it opens upward or downward" {
  (drawing, from, to) =
    each(("@@    \n####  ", 0, cell_at(2, 1)), ("####  \n@@    ", cell_at(0, 1), 2))
  expect can_see(Zoo.new(drawing), from, to, 3) and can_see(Zoo.new(drawing), to, from, 3)
}

// Whether a bird that keeps heading toward `to` can get there without crossing a hedge or a pen.
fn has_open_air(zoo: Zoo, from: Cell, to: Cell) -> Bool {
  if zoo.ground[from] is :hedge | :pen { return false }
  if from == to { return true }
  grid.steps_from(from).any(next => {
    grid.distance_squared(next, to) < grid.distance_squared(from, to)
      and has_open_air(zoo, next, to)
  })
}

// A line can pass between two hedges that only touch at a corner, so a zoo mustn't have such a gap.
test "in every zoo, sight goes both ways, and never through a hedge or a pen" {
  zoo = Zoo.new(levels.all[each(0..levels.all.size)].drawing)
  for from in 0..cell_count {
    if zoo.is_wall(from) { continue }
    for to in 0..cell_count {
      if can_see(zoo, from, to, 12) {
        expect can_see(zoo, to, from, 12) and has_open_air(zoo, from, to)
      }
    }
  }
}

// A lookout's view from the @, with a dot in each cell that's seen and a # in the others.
test "a hedge casts a shadow, and a pond doesn't" {
  zoo = Zoo.new("""
    @@    ~~        ##
                    ##
        ##          ##
                    ##
                    ##
                    ##
                    ##
                    ##
    """)
  seen = List.filled_by(8, row => {
    List
      .filled_by(8, column => if can_see(zoo, 0, cell_at(column, row), 6) { "." } else { "#" })
      .join("")
  })

  expect seen == [
    ".......#",
    ".......#",
    "..#....#",
    "...#..##",
    "....####",
    "....####",
    "...#####",
    "########",
  ]
}
