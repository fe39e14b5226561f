// The striped area: every place that the keeper could have reached unseen.
import ./grid { Layer, cell_count, is_step }
import ./zoo { Zoo, is_open }

// She has had a head start, so at first she could be anywhere that isn't watched.
pub fn at_start(zoo: Zoo, closed: Layer, watched: Layer) -> Layer {
  claim every cell in 0..cell_count {
    result[cell] == (is_open(zoo, closed, cell) and not watched[cell])
  }

  var striped = [false; cell_count]
  for cell in 0..cell_count {
    striped[cell] = zoo.admits(closed, cell) and not watched[cell]
  }

  striped
}

// Whether `after` is exactly the open, unwatched cells that are within a step of `before`.
pub spec fn is_spread(
  before: Layer,
  after: Layer,
  zoo: Zoo,
  closed: Layer,
  watched: Layer,
) -> Bool {
  every cell in 0..cell_count {
    after[cell] == (is_open(zoo, closed, cell) and not watched[cell] and is_beside(before, cell))
  }
}

spec fn is_beside(area: Layer, cell: Int) -> Bool {
  any from in 0..cell_count { area[from] and is_step(from, cell) }
}

fn touches(area: Layer, cell: grid.Cell) -> Bool {
  claim result == is_beside(area, cell)

  grid.steps_from(cell).any(from => area[from])
}

// Returns the striped area one second later, given the gates and the watch at that time.
pub fn spread(before: Layer, zoo: Zoo, closed: Layer, watched: Layer) -> Layer {
  claim is_spread(before, result, zoo, closed, watched)

  var after = [false; cell_count]
  for cell in 0..cell_count {
    after[cell] = zoo.admits(closed, cell) and not watched[cell] and touches(before, cell)
  }

  after
}
