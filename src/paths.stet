// The shortest ways through a zoo.
import ./grid { Cell, Layer, cell_count, is_step }
import ./zoo { Zoo, is_open }

const all_open: Layer = [false; cell_count]

pub const longest_wait = 60
pub type Wait = Int where 0 <= it <= longest_wait

// A place on a patrol's loop, and how many seconds they stay on after they reach it.
pub data Stop { cell: Cell, wait: Wait = 0 }

// Whether somebody at `from` can be on these cells in turn, a second apart.
pub spec fn is_walk(from: Cell, cells: [Cell]) -> Bool {
  every i in 0..cells.size {
    is_step(if i == 0 { from } else { cells[i - 1] }, cells[i])
  }
}

pub spec fn end_of_walk(from: Cell, cells: [Cell]) -> Cell {
  if cells.size == 0 { from } else { cells[cells.size - 1] }
}

pub spec fn avoids_walls(zoo: Zoo, cells: [Cell]) -> Bool {
  every cell in cells { zoo.ground[cell] is :path | :gateway }
}

// Where somebody who starts at `from` is after this many seconds.
spec fn place_after(from: Cell, cells: [Cell], seconds: Int) -> Cell {
  if 1 <= seconds <= cells.size { cells[seconds - 1] } else { from }
}

// Whether they keep moving until they first reach the stop, and then stay for exactly its wait.
pub spec fn is_leg(from: Cell, stop: Stop, cells: [Cell]) -> Bool {
  arrival = cells.size - stop.wait
  arrival >= 0 and every second in 0..=cells.size {
    place = place_after(from, cells, second)
    (place == stop.cell) == (second >= arrival)
      and (second >= arrival or place != place_after(from, cells, second + 1))
  }
}

// Whether these cells are the first `count` legs of a loop, from each stop to the next.
pub spec fn are_legs(stops: [Stop], count: Int, cells: [Cell]) -> Bool {
  decreases max(count, 0)

  if not 1 <= count <= stops.size { return count == 0 and cells.size == 0 }
  any start in 0..=cells.size {
    are_legs(stops, count - 1, cells[..start])
      and is_leg(stops[count - 1].cell, stops[count % stops.size], cells[start..])
  }
}

spec fn are_plausible(found: [Int?; cell_count], zoo: Zoo, origin: Cell, closed: Layer) -> Bool {
  every cell in 0..cell_count {
    if found[cell] is some(steps) {
      is_open(zoo, closed, cell) and steps >= 0 and (steps > 0 or cell == origin)
    }
  }
}

// Returns how many steps each cell is from `origin`, or none for one that can't be reached.
pub fn distances(zoo: Zoo, origin: Cell, closed: Layer = all_open) -> [Int?; cell_count] {
  claim are_plausible(result, zoo, origin, closed)

  var found: [Int?; cell_count] = [none; cell_count]
  var frontier = Deque<(Cell, Int)>()
  frontier.push_back((origin, 0))
  while frontier.pop_front() is some((cell, distance)) {
    invariant frontier.all(((place, steps)) => steps > 0 or (steps == 0 and place == origin))

    if not zoo.admits(closed, cell) or found[cell] is not none { continue }
    found[cell] = distance
    for next in grid.steps_from(cell) { frontier.push_back((next, distance + 1)) }
  }

  found
}

// Returns the cells of a shortest walk, after `from` and up to `to`, for somebody who can open the
// gates. There has to be a way.
pub fn walk(zoo: Zoo, from: Cell, to: Cell) -> List<Cell> {
  claim is_walk(from, result) and end_of_walk(from, result) == to and avoids_walls(zoo, result)
  claim is_leg(from, Stop { cell: to }, result)

  remaining = distances(zoo, to)
  length = remaining[from] else panic("every path in a zoo is connected")
  var cells = List<Cell>(), at = from
  for left in reverse 0..length {
    invariant remaining[at] == left and end_of_walk(from, cells) == at
    invariant every second in 0..=cells.size {
      remaining[place_after(from, cells, second)] == length - second
    }

    at = grid.steps_from(at).first_where(next => remaining[next] == left)
      else panic("one neighbor is always a step closer")
    cells.push(at)
  }

  cells
}

// Returns where somebody is in each second of walking to a stop and waiting there.
pub fn leg(zoo: Zoo, from: Cell, stop: Stop) -> List<Cell> {
  claim is_walk(from, result) and end_of_walk(from, result) == stop.cell
  claim avoids_walls(zoo, result) and is_leg(from, stop, result)

  walk(zoo, from, stop.cell) + List.filled(stop.wait, stop.cell)
}

// Returns one lap of a loop through these stops, which starts after the wait at the first and ends
// with it. One stop doesn't make a loop.
pub fn lap(zoo: Zoo, stops: [Stop]) -> List<Cell> {
  claim avoids_walls(zoo, result)
  claim if stops.size > 0 {
    is_walk(stops[0].cell, result) and end_of_walk(stops[0].cell, result) == stops[0].cell
  }

  claim every stop in stops { stop.cell == stops[0].cell or result.has(stop.cell) }
  claim if stops.size > 1 { are_legs(stops, stops.size, result) } else { result.is_empty() }

  if stops.size <= 1 { return [] }

  var cells = List<Cell>()
  for index, stop in stops {
    invariant is_walk(stops[0].cell, cells)
      and end_of_walk(stops[0].cell, cells)
        == stops[if index < stops.size { index } else { 0 }].cell
    invariant are_legs(stops, index, cells)

    spec before = cells
    cells.append(leg(zoo, stop.cell, stops[(index + 1) % stops.size]))
    prove is_leg(stop.cell, stops[(index + 1) % stops.size], cells[before.size..])
  }

  cells
}
