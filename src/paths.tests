import ./grid { cell_at }

const ring = """
  @@[]  ##  ##
    ~~  ####
        ####
  """

test "a walk takes the shorter way around, even through a gateway" {
  zoo = Zoo.new(ring)
  expect walk(zoo, 0, cell_at(2, 1)) == [1, 2, cell_at(2, 1)]
  expect walk(zoo, 0, 0).is_empty()
}

test "walls, and paths that are walled off, have no distance" {
  found = distances(Zoo.new(ring), 0)
  expect found[cell_at(2, 2)] == 4 and found[cell_at(1, 1)] is none and found[4] is none
}

test "a lap visits each stop in turn, and ends where it began" {
  zoo = Zoo.new(ring)
  expect lap(zoo, [0, 2]) == [1, 2, 1, 0]

  around = lap(zoo, [0, 2, cell_at(2, 2), cell_at(0, 2)])
  expect around.size == 8 and Set.of(around).size == 8 and around.last() == 0
}

test "a closed gate makes the way longer" {
  var closed = all_open
  closed[1] = true
  expect distances(Zoo.new(ring), 0, closed)[2] == 6
}
