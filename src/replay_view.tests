import ./drill { Drill }
import ./grid { cell_at }
import ./helpers { corridor, drill_in, run_to_end, stops_at }
import ./player { Player, after_sweep, home }

const gate_at_15 = corridor(15) + "[]" + "  ".repeat(12)

fn replay_at_end(take drill: Drill) -> Replay {
  run_to_end(edit drill)
  Replay.of(drill) else panic("it's over")
}

// One patrol circles the alpacas until time runs out. She can easily get around it.
fn after_circling_alpacas() -> Player {
  var player = Player()
  player.press("k\rkkkkkkhh\rHH\rJJ\r\r f")
  player.wait(48s)
  player
}

test "calling it off reveals her, and r starts another drill" {
  var player = Player()
  player.press("X ")
  expect player.sees("You called it off at 0:00, with 99 cells still striped")
  expect player.sees("She never got through") and player.cells_with(0, ['Z']).size == 1
  player.press("r")
  expect player.sees("0:00 of 8:00 PAUSED") and player.cells_with(0, ['Z']).is_empty()
}

test "finding her with no stripes left is a clean sweep" {
  var drill = drill_in(corridor())
  drill.send_patrol(0, stops_at([19]))
  replay = replay_at_end(drill)
  expect verdict(replay) == "A CLEAN SWEEP! You found her at 0:16, with nowhere left to hide."
  expect commentary(replay).starts_with("She never got through")
}

test "the replay shows her and the count in each second" {
  var player = after_circling_alpacas()
  expect player.sees("Time ran out") and player.sees("Replay 8:00 of 8:00")
  player.press(home + "h")
  for shot in player.replay().film {
    expect player.cells_with(0, ['Z']) == [shot.keeper_at] and player.count_matches_stripes()
    expect player.sees("Replay {page.clock(shot.scene.second)} of")
    player.press("l")
  }
}

test "the replay's trail is where she has been, and each ! is where she has got through" {
  set_time_limit(120s)
  var player = after_circling_alpacas()
  replay = player.replay()
  player.press(home)
  for now in 0..replay.film.size by 10 {
    shot = replay.film[now]
    people = Set.of(shot.scene.team.map(member => member.at) + [shot.keeper_at])
    slipped = Set.of(
      replay.slips.filter(slip => slip.second < now).map(slip => replay.film[slip.second].keeper_at)
    )
    trodden = Set.of(
      replay.film[..now]
        .map(past => past.keeper_at)
        .filter(cell => replay.zoo.ground[cell] is :path)
    )
    expect player.cells_with(0, ['Z']) == [shot.keeper_at] and player.stripes_are_in_place()
    expect Set.of(player.cells_with(0, ['!'])) == slipped.difference(people)
    expect Set.of(player.cells_with(0, ['•', '●'])) == trodden.difference(slipped.union(people))
    player.press("L")
  }
}

test "the last twelve seconds of her trail are fresh" {
  var player = after_sweep(44)
  expect player.sees("FOUND HER at 0:44")
  player.press(home + "LL")
  expect player.sees("Replay 0:20 of") and player.cells_with(0, ['Z']) == [cell_at(16, 2)]
  expect player.cells_with(0, ['●']) == List.filled_by(12, i => cell_at(4 + i, 2))
  expect player.replay().film[20 - 13].keeper_at == cell_at(4, 3)
  expect player.glyphs_at(4, 3)[0] == '•'
}

test "the replay says whom she had spotted by the second that's showing" {
  var player = after_circling_alpacas()
  expect player.sees("P1 spotted by her")
  player.press(home)
  expect player.sees("P1 not spotted yet") and not player.sees("spotted by her")
}

test "a gate that she slipped through is shown closed when it's closed again" {
  var drill = drill_in(gate_at_15, seconds: 200)
  for seconds in [5, 190, 5] {
    _ = drill.toggle_gate(15)
    for _ in 0..seconds { drill.advance() }
  }

  var frame = Frame.new((80, 24))
  draw(edit frame, replay_at_end(drill))
  expect frame.text().lines()[page.board_top].char_list()[30..32] == ['!', 'X']
}

test "the replay's chart points at the slips, and at the second that's showing" {
  marks = after_circling_alpacas().screen.lines()[grid.rows + 2]
  expect marks.contains("!") and marks.find('^') == board.width - 1
}

test "the replay's chart has a ! for each slip, and its commentary names who looked away" {
  var player = after_circling_alpacas()
  replay = player.replay()
  var expected = tui.Frame.new((80, 24))
  for slip in replay.slips {
    timeline.point_at(edit expected, 480, slip.second, "!", page.plain)
  }

  timeline.point_at(edit expected, 480, 480, "^", page.plain)
  expect player.screen.lines()[grid.rows + 2] == expected.text().lines()[grid.rows + 2]

  // The others never leave the entrance, so they never look away.
  for slip in replay.slips {
    player.press("n")
    expect player.sees("ground that patrol 1 last watched at {page.clock(slip.held_at)}.")
  }
}

test "the mark under the chart is at a bar for the second that's showing" {
  var drill = drill_in(corridor())
  drill.send_patrol(0, stops_at([19]))
  var replay = replay_at_end(drill), frame = Frame.new((80, 24))
  replay.control(:seek(14))
  draw_timeline(edit frame, replay)
  [bars, marks] = frame.text().lines()[18..20] else panic("the chart has two rows")
  column = marks.find('^') else panic("there's no mark")

  // The count falls from 16 by one a second, so the lowest bar stands for 0:14 and 0:15.
  expect replay.film[14].scene.striped_count() == 2 and bars.char_list()[column] == '▁'
}

test "n visits each slip in turn" {
  var player = after_circling_alpacas()
  expect player.replay().slips.size > 1
  for slip in player.replay().slips {
    player.press("n")
    expect player.replay().playback.at == slip.second and player.sees("last watched at")
  }
}

test "playing stops at the moment that she got through, and m goes back to it" {
  var player = after_circling_alpacas()
  moment = player.replay().moment else panic("she didn't slip")
  expect player.sees("Your sweep let her through at {page.clock(moment.second)}.")
  player.press(" ")
  player.wait(60s)
  expect player.replay().playback.at == moment.second and player.sees("THE MOMENT: she steps onto")

  player.press(" ")
  player.wait(60s)
  expect player.sees("Replay 8:00") and not player.replay().playback.is_playing
  player.press("m")
  expect player.replay().playback.at == moment.second
}

test "a gate that was opened again gets the blame" {
  var drill = drill_in(gate_at_15, seconds: 200)
  _ = drill.toggle_gate(15)
  for _ in 0..5 { drill.advance() }
  _ = drill.toggle_gate(15)

  var replay = replay_at_end(drill)
  replay.seek_moment()
  expect replay.film[replay.playback.at].keeper_at == 15
  expect commentary(replay)
    == "THE MOMENT: she walks through a gate that you had closed until 0:05."
}

test "a lookout who left their post gets the blame" {
  var player = Player(1)
  player.press("3")
  player.press_at([(14, 2)], "\r" + ".".repeat(20))
  player.press_at([(14, 15)], "\r" + ".".repeat(100) + "Xm")
  expect player.sees("Replay 0:33 of 2:00") and player.cells_with(0, ['Z']) == [cell_at(13, 6)]
  expect player.message()[1]
    == "THE MOMENT: she steps onto ground that lookout 3 last watched at 0:24."
}

test "a slip just before she's found isn't the moment, though n goes to it" {
  set_time_limit(120s)
  var player = after_sweep(280, wait: 0, seed: 6)
  expect player.sees("A CLEAN SWEEP! You found her at 4:40")
  expect player.message()[1] == "Your sweep let her through at 3:46. Press m to see that moment."
  player.press("m")
  expect player.sees("Replay 3:46 of") and player.sees("THE MOMENT:")
  player.press("n")
  expect player.sees("Replay 4:33 of") and player.sees("A slip:")
}

test "if her only slip was just before she's found, there's no moment" {
  var player = after_sweep(44)
  expect player.sees("FOUND HER at 0:44")
  expect player.message()[1]
    == "She slipped onto searched ground at 0:36, but you found her soon after."
  expect player.screen.lines()[grid.rows + 2].contains("!")

  before = copy player.app
  player.press("m")
  expect player.app == before
  player.press("n")
  expect player.sees("Replay 0:36 of") and player.sees("A slip:")
  player.press(home + " ")
  player.wait(6s)
  expect player.sees("Replay 0:44 of")
}

test "every slip counts if she got away, and an earlier one counts if she's found" {
  var called_off = after_sweep(40)
  called_off.press("X")
  expect called_off.sees("Your sweep let her through at 0:36.")

  found = after_sweep(44, seed: 2)
  expect found.sees("FOUND HER at 0:44")
  expect found.replay().slips.map(slip => slip.second) == [25, 36]
  expect found.sees("Your sweep let her through at 0:25.")
}

test "each drill after the first uses the next seed" {
  var again = Player(7)
  again.press("Xr")
  expect again.search().drill == Player(8).search().drill
}

test "r drills again in the same zoo, paused, at the usual speed and with the first patrol chosen" {
  var player = Player(1, level: 1)
  expect player.sees("1-4 choose staff")
  player.press("4")
  expect player.message() == ["Lookout 4: move to a spot with a long view, and press Enter.", ""]

  player.press("f Xr")
  expect player.sees("Savanna Walk") and player.sees("0:00 of 10:00 PAUSED")
  expect player.sees("P1 standing <")
  player.press(" ")
  player.wait(2s)
  expect player.sees("0:05 of 10:00") and not player.sees("FAST")
}
