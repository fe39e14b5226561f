import ./grid { cell_at }
import ./helpers { stops_at }
import ./levels

const ring = """
  @@[]  ##  ##
    ~~  ####
        ####
  """

test "a walk takes the shorter way around, even through a gateway" {
  zoo = Zoo.new(ring)
  expect walk(zoo, 0, cell_at(2, 1)) == [1, 2, cell_at(2, 1)]
  expect walk(zoo, 0, 0).is_empty()
}

test "walls, and paths that are walled off, have no distance" {
  found = distances(Zoo.new(ring), 0)
  expect found[cell_at(2, 2)] == 4 and found[cell_at(1, 1)] is none and found[4] is none
}

test "a lap visits each stop in turn, and ends where it began" {
  zoo = Zoo.new(ring)
  expect lap(zoo, stops_at([0, 2])) == [1, 2, 1, 0]

  around = lap(zoo, stops_at([0, 2, cell_at(2, 2), cell_at(0, 2)]))
  expect around.size == 8 and Set.of(around).size == 8 and around.last() == 0
}

test "a closed gate makes the way longer" {
  var closed = all_open
  closed[1] = true
  expect distances(Zoo.new(ring), 0, closed)[2] == 6
}

// A plain model: a puddle that grows by one cell in each direction at a time.
fn flood(zoo: Zoo, origin: Cell) -> Map<Int, Int> {
  var reached = Map<Int, Int>(), edge: List<Int> = [origin], steps = 0
  while not edge.is_empty() {
    for cell in edge { reached[cell] = steps }
    beside = Set.of(edge.flat_map(cell => [cell - 29, cell - 1, cell + 1, cell + 29]))
    edge = beside.keys().filter(cell => not reached.has(cell) and not zoo.is_wall(cell))
    steps += 1
  }

  reached
}

test "in each zoo, a walk is as short as it can be" (level: u8, start: u16, end: u16) {
  zoo = Zoo.new(levels.all[level % levels.all.size].drawing)
  open = flood(zoo, zoo.entrance).keys()
  (from, to) = (open[start % open.size], open[end % open.size])
  (expected, found) = (flood(zoo, from), distances(zoo, from))
  for cell in 0..cell_count { expect found[cell] == expected.get(cell) }
  expect walk(zoo, from, to).size == expected.get(to)
}
