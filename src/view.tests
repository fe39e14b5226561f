import extra/tui
import ./board
import ./grid { Cell, cell_at }
import ./levels
import ./player { Player, drill_keys, end, home }
import ./search { Search }
import ./timeline

test "the clock waits while the terminal is too small" {
  var player = Player()
  player.press(" ")
  player.session.resize(each((79, 24), (80, 23)))
  player.wait(2s)
  expect player.sees("at least 80 by 24") and not player.sees("Striped")

  player.session.resize((120, 40))
  player.look()
  expect player.sees("0:00 of") and player.count_matches_stripes()
}

// What different terminals send for Backspace, Enter, Up, Shift-Up, Home and End.
const spellings: List<List<Text>> = [
  ["\x7f", "\x08"],
  ["\r", "\x1bOM"],
  ["\x1b[A", "\x1bOA"],
  ["\x1b[1;2A", "\x1b[a"],
  [home, "\x1bOH", "\x1b[1~", "\x1b[7~"],
  [end, "\x1bOF", "\x1b[4~", "\x1b[8~"],
]

test "a key does the same in the drill, the look ahead and the replay, however the terminal spells it" {
  key = spellings[each(0..spellings.size)]
  var start = Player()
  start.press(each("k\rk", "pL", "...Xh"))
  pages = key.map(spelling => {
    var player = copy start
    player.press(spelling)
    player.runs
  })

  expect pages.all(drawn => drawn == pages[0])
}

test "a stop with a wait is a W, even on stripes or a gate, and the cursor shows its length" {
  var player = Player()
  player.press_at([(8, 8), (14, 2)], "\r+++")
  player.press_at([(4, 4)], "\r")
  player.press_at([(14, 2)], "-")
  expect player.cells_with(0, ['W']) == [cell_at(14, 2), cell_at(8, 8)]
  expect player.cells_with(0, ['+']) == [cell_at(4, 4)]
  expect player.sees("Wait here: 2 s") and player.count_matches_stripes()
  player.press_at([(8, 8)], "")
  expect player.sees("Wait here: 3 s")
}

test "whatever is pressed, the count is the number of striped cells on the screen" (
  seed: Int,
  level: u8,
  choices: [u8; 20],
) {
  set_time_limit(120s)
  keys = drill_keys[..] + ["X", "m", "p"]
  var player = Player(seed, level % levels.all.size)
  for choice in choices {
    player.press(keys[choice % keys.size])
    expect player.count_matches_stripes() and player.stripes_are_in_place()
  }
}

// The proofs don't rule out a panic, so this tries every key that each screen listens for.
test "no mix of keys, waits and resizes panics or miscounts, on any screen" (
  seed: Int,
  level: u8,
  choices: [u8; 40],
) {
  set_time_limit(120s)
  var player = Player(seed, level % levels.all.size)
  for choice in choices {
    if choice % 8 == 7 { player.wait(500ms) }
    if choice % 32 == 31 {
      player.session.resize((1, 1))
      player.wait(200ms)
      player.session.resize((80, 24))
      player.look()
    }

    events = player.session.active_events().filter(event => event is not :key(:char('q'), _))
    player.session.send_event(events[choice % events.size])
    player.look()
    if player.app.screen is not :choosing_zoo {
      expect player.count_matches_stripes() and player.stripes_are_in_place()
    }
  }
}

// Returns what the left half of a path or a gateway may show, when no loop is being drawn.
fn fitting_glyphs(search: Search, cell: Cell) -> List<Char> {
  (drill, scene) = (search.drill, search.drill.scene)
  chosen = scene.team[search.orders.selected]
  people = scene.team.filter(member => member.at == cell)
  if not people.is_empty() {
    return people.map(member => if member.role is :patrol { 'P' } else { 'L' })
  }

  if drill.zoo.ground[cell] is :gateway {
    return if drill.padlocked[cell] { ['X'] } else { ['['] }
  }

  if chosen.ahead.has(cell) or chosen.lap.has(cell) { return ['•'] }
  if scene.striped[cell] { [board.stripe] } else if scene.watched[cell] { ['·'] } else { [' '] }
}

fn check_map(player: Player) {
  search = player.search()
  lines = player.screen.lines()[1..=grid.rows].map(line => line.char_list())
  for cell in 0..grid.cell_count {
    if search.drill.zoo.is_wall(cell) { continue }
    expect fitting_glyphs(search, cell).has(lines[grid.row_of(cell)][grid.column_of(cell) * 2])
  }
}

test "the map shows the staff, the chosen route, the padlocks and what's watched or bare" {
  var player = Player()
  player.press_at([(8, 8), (14, 5), (20, 8)], "g")
  check_map(player)
  player.press_at([(14, 10), (9, 8), (14, 6), (19, 8), (19, 8)], "\r")
  player.press("3")
  player.press_at([(14, 14)], "\r")
  for _ in 0..40 {
    player.press(".\t")
    check_map(player)
  }

  // The loop around the pond is sealed off, so some of it is neither striped nor watched.
  scene = player.search().drill.scene
  expect [cell_at(9, 8), cell_at(19, 8)].any(
    cell => not scene.striped[cell] and not scene.watched[cell]
  )
}

test "until the drill is over, the screen is the same wherever she hides" {
  var first = Player(0), second = Player(each(1..4))
  for keys in ["", "k\rK\r\r", "hgg", "3kkk\r", ".....", "....."] {
    first.press(keys)
    second.press(keys)
    expect first.runs == second.runs and first.cells_with(0, ['Z']).is_empty()
  }
}

test "whatever is pressed in any zoo, the text and the colors are the same wherever she hides" (
  seeds: (Int, Int),
  level: u8,
  choices: [u8; 20],
) {
  set_time_limit(120s)
  var first = Player(seeds.0, level % levels.all.size)
  var second = Player(seeds.1, level % levels.all.size)
  expect first.runs == second.runs
  for choice in choices {
    first.press(drill_keys[choice % drill_keys.size])
    second.press(drill_keys[choice % drill_keys.size])
    if not first.is_searching() or not second.is_searching() { return }
    expect first.runs == second.runs
  }
}

test "to the last second of each zoo, the screen is the same for keepers who go different ways" {
  set_time_limit(120s)
  level = each(0..levels.all.size)
  var first = Player(0, level), second = Player(1, level)
  for keys in ["k\rK\r\rgg"] + List.filled(levels.all[level].seconds - 1, "."[..]) {
    first.press(keys)
    second.press(keys)
    expect first.is_searching() and first.runs == second.runs
  }

  first.press(".")
  second.press(".")
  expect first.replay().film.map(shot => shot.keeper_at)
    != second.replay().film.map(shot => shot.keeper_at)
}

test "the chart in a drill has a bar for the count at each of its seconds so far" {
  var player = Player()
  player.press_at([(2, 12), (2, 4), (14, 2), (14, 2)], "\r")
  player.press(".".repeat(60))
  drill = player.search().drill
  counts = timeline.seconds(480, 60).map(second => drill.striped_count_at(second))
  var expected = tui.Frame.new((80, 24))
  timeline.draw(edit expected, counts)
  expect player.screen.lines()[grid.rows + 1] == expected.text().lines()[grid.rows + 1]
}

test "z leads from the replay to the list of zoos" {
  (keys, animal) = each(("", "GOATS"), ("j", "LIONS"), ("\x1b[A", "OTTERS"), ("jjj", "GOATS"))
  var player = Player()
  player.press("Xz")
  expect player.sees("Once a year") and player.sees("2 patrols, 1 lookout, 3 padlocks")
  player.press(keys + "\r")
  expect player.sees(animal) and player.count_matches_stripes()
}

test "the request for a larger terminal is whole on a narrow one" {
  player = Player(size: (30, 10))
  expect player.screen.words().list().join(" ")
    == "Please make the terminal at least 80 by 24, or press q to quit."
}
