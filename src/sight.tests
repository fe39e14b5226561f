import ./grid { cell_at, cell_count }
import ./levels

test "sight reaches exactly as far as its radius" {
  zoo = Zoo.new("@@          ")
  expect can_see(zoo, 0, 0, 3) and can_see(zoo, 0, 3, 3) and not can_see(zoo, 0, 4, 3)
}

test "hedges and pens block the view, and ponds and gateways don't" {
  (between, is_seen) = each(("##", false), (",,", false), ("~~", true), ("[]", true))
  expect can_see(Zoo.new("@@{between}  "), 0, 2, 3) == is_seen
}

test "nobody sees far around a corner" {
  zoo = Zoo.new("@@      \n######  \n######  ")
  expect can_see(zoo, 0, cell_at(3, 0), 9) and not can_see(zoo, 0, cell_at(3, 1), 9)
}

// Otherwise the keeper could swap places with a patrol, and pass through it.
test "everybody sees the cells that they could step to" {
  zoo = Zoo.new(levels.all[each(0..levels.all.size)].drawing)
  for from in 0..cell_count {
    for to in grid.steps_from(from) { expect zoo.is_wall(to) or can_see(zoo, from, to, 1) }
  }
}

test "a nook looks the same whether it opens upward or downward" {
  (drawing, from, to) =
    each(("@@    \n####  ", 0, cell_at(2, 1)), ("####  \n@@    ", cell_at(0, 1), 2))
  expect can_see(Zoo.new(drawing), from, to, 3) and can_see(Zoo.new(drawing), to, from, 3)
}
