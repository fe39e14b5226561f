import extra/tui { Frame }
import ./drill { Drill }
import ./helpers { stops_at }
import ./levels { Level }

fn corridor(drawing: Str) -> Drill {
  Drill.new(Level { name: "Test", patrols: 1, lookouts: 0, padlocks: 1, seconds: 200, drawing }, 0)
}

fn replay_at_end(take drill: Drill) -> Replay {
  while drill.outcome is none { drill.advance() }
  Replay.of(drill) else panic("it's over")
}

test "finding her with no stripes left is a clean sweep" {
  var drill = corridor("@@" + "  ".repeat(19))
  drill.send_patrol(0, stops_at([19]))
  replay = replay_at_end(drill)
  expect verdict(replay) == "A CLEAN SWEEP! You found her at 0:16, with nowhere left to hide."
  expect commentary(replay).starts_with("She never got through")
}

test "a gate that was opened again gets the blame" {
  var drill = corridor("@@" + "  ".repeat(14) + "[]" + "  ".repeat(12))
  _ = drill.toggle_gate(15)
  for _ in 0..5 { drill.advance() }
  _ = drill.toggle_gate(15)

  var replay = replay_at_end(drill)
  replay.seek_worst_slip()
  expect replay.film[replay.second].keeper_at == 15
  expect commentary(replay)
    == "THE MOMENT: she walks through a gate that you had closed until 0:05."
}

test "the mark under the chart is at a bar for the second that's showing" {
  var drill = corridor("@@" + "  ".repeat(19))
  drill.send_patrol(0, stops_at([19]))
  var replay = replay_at_end(drill), frame = Frame.new((80, 24))
  replay.seek(14)
  draw_timeline(edit frame, replay)
  [bars, marks] = frame.text().lines()[18..20] else panic("the chart has two rows")
  column = marks.find('^') else panic("there's no mark")

  // The count falls from 16 by one a second, so the lowest bar stands for 0:14 and 0:15.
  expect replay.film[14].scene.striped_count() == 2 and bars.char_list()[column] == '▁'
}

test "a gate that she slipped through is shown closed when it's closed again" {
  var drill = corridor("@@" + "  ".repeat(14) + "[]" + "  ".repeat(12))
  for seconds in [5, 190, 5] {
    _ = drill.toggle_gate(15)
    for _ in 0..seconds { drill.advance() }
  }

  var frame = Frame.new((80, 24))
  draw(edit frame, replay_at_end(drill))
  expect frame.text().lines()[page.board_top].char_list()[30..32] == ['!', 'X']
}
