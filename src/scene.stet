// One second of a drill as the player knows it. The keeper isn't in it.
import ./grid { Cell, Layer, cell_count }
import ./paths
import ./staff { Member }
import ./stripes
import ./zoo { Zoo }

pub data Scene {
  second: Int,
  team: List<Member>,
  closed: Layer,
  watched: Layer,
  striped: Layer,
  // The latest second in which each cell wasn't striped, or none if it always has been.
  last_clear: [Int?; cell_count],
}

pub fn Scene.new(zoo: Zoo, take team: List<Member>) -> Scene {
  closed = [false; cell_count]
  watched = staff.watched_by(team, zoo)
  striped = stripes.at_start(zoo, closed, watched)
  last_clear = stamp_clear([none; cell_count], striped, 0)
  Scene { second: 0, team, closed, watched, striped, last_clear }
}

// Returns the scene a second later, when the staff have moved and these gates are closed.
pub fn Scene.next(self, zoo: Zoo, closed: Layer) -> Scene {
  claim result.second == @second + 1 and result.closed == closed
  claim every cell in 0..cell_count {
    result.watched[cell] == result.team.any(member => member.sees(zoo, cell))
  }

  claim stripes.is_spread(@striped, result.striped, zoo, closed, result.watched)
  claim result.team.size == @team.size
  claim every i in 0..@team.size { staff.has_advanced(@team[i], result.team[i]) }

  var team = copy @team
  for edit member in team { member.advance() }

  second = @second + 1
  watched = staff.watched_by(team, zoo)
  striped = stripes.spread(@striped, zoo, closed, watched)
  last_clear = stamp_clear(@last_clear, striped, second)
  Scene { second, team, closed, watched, striped, last_clear }
}

fn stamp_clear(before: [Int?; cell_count], striped: Layer, second: Int) -> [Int?; cell_count] {
  var after = before
  for cell in 0..cell_count {
    if not striped[cell] { after[cell] = second }
  }

  after
}

pub fn Scene.striped_count(self) -> Size { @striped.count(is_striped => is_striped) }

pub fn Scene.striped_cells(self) -> List<Cell> {
  claim every cell in result { @striped[cell] }
  claim every cell in 0..cell_count {
    if @striped[cell] { result.has(cell) }
  }

  var cells = List<Cell>()
  for cell in 0..cell_count {
    if @striped[cell] { cells.push(cell) }
  }

  cells
}

test "the stripes flow back in behind a patrol" {
  zoo = Zoo.new("          @@" + "  ".repeat(10))
  var member = Member.new(:patrol, 5)
  member.patrol(zoo, [paths.Stop { cell: 15 }])

  var scene = Scene.new(zoo, [member])
  expect scene.striped_cells() == [0, 1, 9, 10, 11, 12, 13, 14, 15]
  for _ in 0..5 { scene = scene.next(zoo, scene.closed) }
  expect scene.striped_cells() == [0, 1, 2, 3, 4, 5, 6, 14, 15] and scene.striped_count() == 9
  expect scene.last_clear[0] is none and scene.last_clear[3] == 1 and scene.last_clear[7] == 5
}
