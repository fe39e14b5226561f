import ./grid { cell_at }
import ./levels
import ./player { Player, drawing_sweep, end, home }
import ./search { clear_refusal }

// Presses n this many times, and returns the time in the title after each.
fn leaks_visited(edit player: Player, presses: Int) -> Text {
  var times = List<Text>()
  for _ in 0..presses {
    player.press("n")
    (_, some(status)) = player.screen.cut_text("Look ahead ") else panic("it has no title")
    times.push(status.cut(' ').0)
  }

  times.join(" ")
}

test "p looks ahead from the present second, and a gate that's about to swing counts" {
  var player = Player()
  player.press("p")
  expect player.sees("Look ahead 0:00 of 2:00") and player.sees("Striped cells: 99")
  expect player.sees("Not clean by 2:00. Fewest stripes: 99 at 0:00") and player.sees("No leaks.")

  player.press("p")
  player.press_at([(8, 8)], "gp")
  expect player.glyphs_at(8, 8) == ['[', board.stripe]
  player.press("l")
  expect player.glyphs_at(8, 8) == ['X', 'X'] and player.sees("Look ahead 0:01 of")
  expect player.sees("Not clean by 2:00. Fewest stripes: 98 at 0:01")
}

test "the look ahead has the drill's clock times, and seeks as the replay does" {
  set_time_limit(120s)
  var player = Player()
  player.press(".".repeat(420) + "p")
  expect player.sees("Not clean by 8:00. Fewest stripes: 99 at 7:00")
  for (keys, time) in [
    ("h", "7:00"),
    ("\x1b[Cl", "7:02"),
    ("\x1b[1;2CL", "7:22"),
    ("\x1b[Dh", "7:20"),
    ("\x1b[1;2D", "7:10"),
    ("HH", "7:00"),
    (end, "8:00"),
    ("lL", "8:00"),
    (home, "7:00"),
  ] {
    player.press(keys)
    expect player.sees("Look ahead {time} of 8:00")
  }
}

test "p stops the drill's clock, and Space plays the look ahead instead" {
  var player = Player()
  player.press("f ")
  player.wait(1s)
  player.press("p")
  player.wait(1s)
  expect player.sees("Look ahead 0:10 of 2:10")

  player.press(" ")
  player.wait(1200ms)
  player.press(" ")
  player.wait(1s)
  expect player.sees("Look ahead 0:20 of")

  player.press(" ")
  player.wait(20s)
  expect player.sees("Look ahead 2:10 of") and not player.look_ahead().playback.is_playing
  player.press(" ")
  expect player.sees("Look ahead 0:10 of") and player.look_ahead().playback.is_playing

  player.press(each("p", "\x1b"))
  player.wait(1s)
  expect player.sees("0:10 of 8:00 PAUSED") and player.search().is_fast
}

test "the look ahead draws all of the staff, and every patrol's route" {
  var player = drawing_sweep(wait: 10)
  player.press("p")
  look = player.look_ahead()
  for ahead in 10..=50 by 10 {
    player.press("L")
    team = look.scenes[ahead].team
    routes = Set.of(team[..2].flat_map(member => member.ahead + member.lap))
    dotted = routes.filter(
      cell => look.zoo.ground[cell] is :path and not team.any(member => member.at == cell)
    )
    expect Set.of(player.cells_with(0, ['•'])) == dotted
    for member in team {
      glyph = if member.role is :patrol { 'P' } else { 'L' }
      expect player.glyphs_at(grid.column_of(member.at), grid.row_of(member.at))[0] == glyph
    }
  }
}

test "the look ahead shows a leaky sweep's fewest stripes" {
  var player = drawing_sweep(wait: 0)
  player.press("\rp" + end)
  expect player.sees("Not clean by 2:00. Fewest stripes: 14 at 0:49")
  expect player.sees("Look ahead 2:00 of 2:00") and player.sees("Striped cells: 33")
}

test "a wait makes that sweep clean, for every seed, and the drill then finds her in time" {
  set_time_limit(120s)
  var player = drawing_sweep(wait: 10, seed: each(0..4))
  player.press("\rp" + end)
  expect player.sees("Clean at 0:59") and player.sees("Look ahead 0:59 of 0:59")
  expect player.sees("Striped cells: 0")
  at_top = player.look_ahead().scenes.filter(scene => scene.team[0].at == cell_at(14, 2))
  expect at_top.map(scene => scene.second) == List.filled_by(11, i => 41 + i)
  player.press("H")
  expect player.sees("P1 waiting")

  player.press("p" + ".".repeat(59))
  expect player.replay().outcome == :found
}

test "a half-drawn loop counts, orders do nothing there, and the drill is as it was left" {
  var player = drawing_sweep(wait: 10)
  before = copy player
  player.press("p" + end)
  expect player.sees("Clean at 0:59")

  shown = copy player.runs
  player.press("g\r.X+=-2\t\x7f\x08fjkJKrzmu")
  expect player.runs == shown

  player.press(each("p", "\x1b"))
  expect player.app == before.app and player.runs == before.runs
  expect player.sees("0:00 of 8:00 PAUSED") and player.sees("Striped cells: 99")
  expect player.search().orders.stops.map(stop => stop.wait) == [0, 0, 10, 0]
}

test "the look ahead says that a clean sweep counts a loop that isn't sent yet" {
  var player = drawing_sweep(wait: 10, seed: 1, unsent: 2)
  player.press("p")
  expect player.message() == [
    "Clean at 0:59 (P2's loop isn't sent yet)",
    "3 leaks. All this is if you send off P2's new loop now, and she stays hidden.",
  ]

  player.press("p\rp")
  expect player.message()
    == ["Clean at 0:59", "3 leaks. All this is if you give no more orders, and she stays hidden."]
}

test "the look ahead names a stray half-drawn loop that spoils a sweep" {
  var player = drawing_sweep(wait: 10, seed: 1, unsent: 2)
  player.press("\r1")
  player.press_at([(14, 11)], "\r\r\rup")
  expect player.message()[0]
    == "Not clean by 2:00. Fewest stripes: 43 at 0:55 (P1's loop isn't sent yet)"

  player.press("p\x1b")
  player.press("p")
  expect player.message()[0] == "Clean at 0:59"
}

test "n visits each leak in turn, and then the first again" {
  var player = drawing_sweep(wait: 0)
  player.press("\rp")
  expect player.sees("6 leaks")
    and leaks_visited(edit player, 7) == "0:14 0:24 0:35 0:42 1:22 1:30 0:14"

  player = drawing_sweep(wait: 10)
  player.press(each("\rp", "p"))
  expect player.sees("3 leaks") and leaks_visited(edit player, 4) == "0:14 0:24 0:35 0:14"
}

test "with no leaks, n says so beside the verdict, until the next seek" {
  var player = Player()
  player.press("pln")
  expect player.sees("There are no leaks") and player.sees("Not clean by 2:00")
  expect player.sees("Look ahead 0:01 of")
  player.press(each("l", " "))
  expect not player.sees("There are no leaks")
}

test "at a leak, the newly striped cells are marked, and still counted" {
  var player = drawing_sweep(wait: 0)
  player.press("\rp")
  expect player.cells_with(0, ['!']).is_empty()
  player.press("n")
  expect player.cells_with(0, ['!']) == [cell_at(4, 9), cell_at(24, 9)]
  expect player.sees("Striped cells: 70") and player.count_matches_stripes()
  player.press("nnn")
  expect player.cells_with(0, ['!']) == [cell_at(17, 2)]
  expect player.sees("Striped cells: 23") and player.count_matches_stripes()
}

test "the look ahead's chart runs from the present to its end, and marks the leaks" {
  var player = drawing_sweep(wait: 0)
  player.press("\r.....pl")
  scenes = player.look_ahead().scenes
  var expected = tui.Frame.new((80, 24))
  timeline.draw(edit expected, timeline.seconds(120, 120).map(i => scenes[i].striped_count()))
  for second in [14, 24, 35, 42, 82, 90] {
    timeline.point_at(edit expected, 120, second - 5, "!", page.plain)
  }

  timeline.point_at(edit expected, 120, 1, "^", page.plain)
  expect player.screen.lines()[18..20] == expected.text().lines()[18..20]
}

test "after any orders, doing just what the look ahead says leads to what it shows, until she's found" (
  seed: Int,
  level: u8,
  choices: [u8; 25],
) {
  set_time_limit(120s)
  var player = Player(seed, level % levels.all.size)
  player.press_drill_keys(choices)
  if not player.is_searching() { return }

  player.press("p")
  (look, said) = (player.look_ahead(), player.message()[1])
  player.press("p")
  orders = player.search().orders
  expect said.contains("if you give no more orders") == orders.stops.is_empty()
  if orders.stops.first() is some(stop) {
    expect said.contains("if you send off P{orders.selected + 1}'s new loop now")
    player.press_at([(grid.column_of(stop.cell), grid.row_of(stop.cell))], "\r")
  }

  var drill = player.search().drill
  for scene in look.scenes {
    expect Frozen.of(drill.scene) == scene
    if drill.outcome is not none { return }
    drill.advance()
  }
}

test "after any orders, the look ahead is the same wherever she hides, and changes nothing" (
  seeds: (Int, Int),
  level: u8,
  choices: [u8; 15],
) {
  set_time_limit(120s)
  var first = Player(seeds.0, level % levels.all.size)
  var second = Player(seeds.1, level % levels.all.size)
  first.press_drill_keys(choices)
  second.press_drill_keys(choices)
  if not first.is_searching() or not second.is_searching() { return }

  var before = copy first.app
  if edit before.screen is :searching(search) { clear_refusal(edit search) }  // p has a job.
  for keys in ["p", "n", "l", "n", "L", end] {
    first.press(keys)
    second.press(keys)
    expect first.runs == second.runs and first.cells_with(0, ['Z']).is_empty()
    expect first.count_matches_stripes() and first.stripes_are_in_place()
  }

  first.press("p")
  expect first.app == before
}

test "looking ahead every ten seconds leaves the replay as it would have been" {
  set_time_limit(120s)
  replays = ["", "p{end}p"].map(look => {
    var player = drawing_sweep(wait: 0, seed: 1)
    player.press("\r" + (look + ".".repeat(10)).repeat(6) + "X")
    player.replay()
  })

  expect replays[0] == replays[1] and replays[0].film.size == 61
}
