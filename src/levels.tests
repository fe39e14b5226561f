import ./drill { Drill }
import ./grid { cell_at, cell_count }
import ./helpers { stops_at }
import ./paths
import ./scene { Scene }
import ./zoo { Zoo }

test "every zoo fills the grid, and has what the rest of the program takes for granted" {
  for level in all {
    expect level.drawing.lines().map(line => line.size) == List.filled(grid.rows, grid.columns * 2)

    zoo = Zoo.new(level.drawing)
    distances = paths.distances(zoo, zoo.entrance)
    expect zoo.ground.count(ground => ground is :gateway) > level.padlocks
    for cell in 0..cell_count {
      expect zoo.is_wall(cell) or distances[cell] is not none
      if zoo.ground[cell] is :gateway {
        expect grid.steps_from(cell).count(next => zoo.ground[next] is :path) == 2
      }
    }
  }
}

// Somebody is sent to a column and a row, and everybody else waits for them. Or a gate is toggled.
type Move = send(Size, Int, Int) | gate(Int, Int)

// These were found by a search, and don't need all of the staff or padlocks.
const sweeps: List<List<Move>> = [
  [
    :send(2, 12, 8),
    :gate(18, 14),
    :send(0, 4, 11),
    :send(0, 24, 3),
    :send(0, 22, 8),
    :send(0, 16, 14),
  ],
  [
    :send(3, 11, 7),
    :send(0, 3, 15),
    :send(0, 6, 6),
    :send(3, 14, 9),
    :send(1, 21, 13),
    :gate(4, 7),
    :send(0, 24, 8),
    :send(1, 25, 14),
    :send(1, 23, 1),
    :send(0, 18, 3),
    :send(1, 8, 4),
    :send(0, 1, 5),
    :send(0, 10, 11),
    :send(0, 18, 11),
  ],
  [
    :send(3, 22, 11),
    :send(2, 11, 5),
    :send(0, 6, 11),
    :send(1, 27, 7),
    :send(1, 26, 5),
    :gate(26, 12),
    :gate(22, 15),
    :send(3, 22, 9),
    :send(3, 18, 5),
    :send(3, 22, 3),
    :send(1, 27, 1),
    :send(3, 1, 1),
    :send(2, 3, 6),
    :send(3, 6, 15),
    :send(0, 2, 13),
    :send(1, 27, 13),
    :send(0, 24, 13),
  ],
]

// This has no keeper, so finding her early doesn't cut the sweep short.
fn after_move(take scene: Scene, zoo: Zoo, move: Move) -> Scene {
  var closed = copy scene.closed
  match move {
    :gate(column, row) => {
      gate = cell_at(column, row)
      expect zoo.ground[gate] is :gateway
      closed[gate] = not closed[gate]
    }
    :send(who, column, row) => match scene.team[who].role {
      :patrol => scene.team[who].patrol(zoo, stops_at([cell_at(column, row)]))
      :lookout => scene.team[who].post(zoo, cell_at(column, row))
    }
  }

  loop {
    scene = scene.next(zoo, closed)
    if scene.team.all(member => member.ahead.is_empty()) { return scene }
  }
}

test "every zoo can be swept clean in half of the time allowed" {
  expect sweeps.size == all.size
  for index, level in all {
    start = Drill.new(level, 0)
    var scene = start.scene
    for move in sweeps[index] {
      scene = after_move(scene, start.zoo, move)
      expect scene.closed.count(is_closed => is_closed) <= level.padlocks
    }

    expect scene.striped_count() == 0 and scene.second <= level.seconds / 2
  }
}
