// The shortest ways through a zoo.
import ./grid { Cell, Layer, cell_count }
import ./zoo { Zoo }

const all_open: Layer = [false; cell_count]

// Returns how many steps each cell is from `origin`, or none for one that can't be reached.
pub fn distances(zoo: Zoo, origin: Cell, closed: Layer = all_open) -> [Int?; cell_count] {
  var found: [Int?; cell_count] = [none; cell_count]
  var frontier = Deque<(Cell, Int)>()
  frontier.push_back((origin, 0))
  while frontier.pop_front() is some((cell, distance)) {
    if not zoo.admits(closed, cell) or found[cell] is not none { continue }
    found[cell] = distance
    for next in grid.steps_from(cell) { frontier.push_back((next, distance + 1)) }
  }

  found
}

// Returns the cells of a shortest walk, after `from` and up to `to`, for somebody who can open the
// gates. There has to be a way.
pub fn walk(zoo: Zoo, from: Cell, to: Cell) -> List<Cell> {
  remaining = distances(zoo, to)
  length = remaining[from] else panic("every path in a zoo is connected")
  var cells = List<Cell>(), at = from
  for left in reverse 0..length {
    at = grid.steps_from(at).first_where(next => remaining[next] == left)
      else panic("one neighbor is always a step closer")
    cells.push(at)
  }

  cells
}

// Returns one lap of a loop through these stops, which starts after the first and ends on it.
pub fn lap(zoo: Zoo, stops: [Cell]) -> List<Cell> {
  var cells = List<Cell>()
  for index, stop in stops {
    cells.append(walk(zoo, stop, stops[(index + 1) % stops.size]))
  }

  cells
}
