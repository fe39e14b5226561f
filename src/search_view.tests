import ./grid { cell_at }
import ./levels
import ./player { Player, drill_keys, first_hint }

// Returns what the left half of a path or a gateway may show, when no loop is being drawn.
fn fitting_glyphs(search: Search, cell: Cell) -> List<Char> {
  (drill, scene) = (search.drill, search.drill.scene)
  chosen = scene.team[search.orders.selected]
  people = scene.team.filter(member => member.at == cell)
  if not people.is_empty() {
    return people.map(member => if member.role is :patrol { 'P' } else { 'L' })
  }

  if drill.zoo.ground[cell] is :gateway {
    return if drill.padlocked[cell] { ['X'] } else { ['['] }
  }

  if chosen.ahead.has(cell) or chosen.lap.has(cell) { return ['•'] }
  if scene.striped[cell] { [board.stripe] } else if scene.watched[cell] { ['·'] } else { [' '] }
}

fn check_map(player: Player) {
  search = player.search()
  lines = player.screen.lines()[1..=grid.rows].map(line => line.char_list())
  for cell in 0..grid.cell_count {
    if search.drill.zoo.is_wall(cell) { continue }
    expect fitting_glyphs(search, cell).has(lines[grid.row_of(cell)][grid.column_of(cell) * 2])
  }
}

test "the map shows the staff, the chosen route, the padlocks and what's watched or bare" {
  var player = Player()
  player.press_at([(8, 8), (14, 5), (20, 8)], "g")
  check_map(player)
  player.press_at([(14, 10), (9, 8), (14, 6), (19, 8), (19, 8)], "\r")
  player.press("3")
  player.press_at([(14, 14)], "\r")
  for _ in 0..40 {
    player.press(".\t")
    check_map(player)
  }

  // The loop around the pond is sealed off, so some of it is neither striped nor watched.
  scene = player.search().drill.scene
  expect [cell_at(9, 8), cell_at(19, 8)].any(
    cell => not scene.striped[cell] and not scene.watched[cell]
  )
}

test "the loop that's being drawn is dotted as far as the cursor, unless that's in a wall" {
  var player = Player(1)
  player.press_at([(14, 13)], "\r")
  player.press_at([(14, 10)], "")
  expect player.cells_with(0, ['+']) == [cell_at(14, 13)]
  expect player.cells_with(0, ['•']) == [10, 11, 12].map(row => cell_at(14, row))
  player.press_at([(14, 9)], "")
  expect player.cells_with(0, ['•']).is_empty()

  player.press("\x7f\x7f")
  expect player.cells_with(0, ['+']).is_empty() and player.message() == [first_hint, ""]
}

test "a gate that's about to swing has half of each shape" {
  var player = Player(1)
  for (key, left, right, spare) in [
    ("", '[', ']', 3),
    ("g", 'X', ']', 2),
    (".", 'X', 'X', 2),
    ("g", '[', 'X', 3),
    (".", '[', ']', 3),
  ] {
    player.press_at([(10, 14)], key)
    expect player.glyphs_at(10, 14) == [left, right] and player.sees("Spare padlocks: {spare}")
    expect player.sees("Striped cells: 99")
  }
}

test "a stop with a wait is a W, even on stripes or a gate, and the cursor shows its length" {
  var player = Player()
  player.press_at([(8, 8), (14, 2)], "\r+++")
  player.press_at([(4, 4)], "\r")
  player.press_at([(14, 2)], "-")
  expect player.cells_with(0, ['W']) == [cell_at(14, 2), cell_at(8, 8)]
  expect player.cells_with(0, ['+']) == [cell_at(4, 4)]
  expect player.sees("Wait here: 2 s") and player.count_matches_stripes()
  player.press_at([(8, 8)], "")
  expect player.sees("Wait here: 3 s")
}

test "the chart in a drill has a bar for the count at each of its seconds so far" {
  var player = Player()
  player.press_at([(2, 12), (2, 4), (14, 2), (14, 2)], "\r")
  player.press(".".repeat(60))
  drill = player.search().drill
  counts = timeline.seconds(480, 60).map(second => drill.striped_count_at(second))
  var expected = tui.Frame.new((80, 24))
  timeline.draw(edit expected, counts)
  expect player.screen.lines()[grid.rows + 1] == expected.text().lines()[grid.rows + 1]
}

test "until the drill is over, the screen is the same wherever she hides" {
  var first = Player(0), second = Player(each(1..4))
  for keys in ["", "k\rK\r\r", "hgg", "3kkk\r", ".....", "....."] {
    first.press(keys)
    second.press(keys)
    expect first.runs == second.runs and first.cells_with(0, ['Z']).is_empty()
  }
}

test "whatever is pressed in any zoo, the text and the colors are the same wherever she hides" (
  seeds: (Int, Int),
  level: u8,
  choices: [u8; 20],
) {
  set_time_limit(120s)
  var first = Player(seeds.0, level % levels.all.size)
  var second = Player(seeds.1, level % levels.all.size)
  expect first.runs == second.runs
  for choice in choices {
    first.press(drill_keys[choice % drill_keys.size])
    second.press(drill_keys[choice % drill_keys.size])
    if not first.is_searching() or not second.is_searching() { return }
    expect first.runs == second.runs
  }
}

test "to the last second of each zoo, the screen is the same for keepers who go different ways" {
  set_time_limit(120s)
  level = each(0..levels.all.size)
  var first = Player(0, level), second = Player(1, level)
  for keys in ["k\rK\r\rgg"] + List.filled(levels.all[level].seconds - 1, "."[..]) {
    first.press(keys)
    second.press(keys)
    expect first.is_searching() and first.runs == second.runs
  }

  first.press(".")
  second.press(".")
  expect first.replay().film.map(shot => shot.keeper_at)
    != second.replay().film.map(shot => shot.keeper_at)
}
