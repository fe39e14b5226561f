// What holds on every screen. Each screen's own tests are beside its view.
import ./levels
import ./player { Player, drill_keys, end, home }

// What different terminals send for Backspace, Enter, Up, Shift-Up, Home and End.
const spellings: List<List<Text>> = [
  ["\x7f", "\x08"],
  ["\r", "\x1bOM"],
  ["\x1b[A", "\x1bOA"],
  ["\x1b[1;2A", "\x1b[a"],
  [home, "\x1bOH", "\x1b[1~", "\x1b[7~"],
  [end, "\x1bOF", "\x1b[4~", "\x1b[8~"],
]

test "a key does the same in the drill, the look ahead and the replay, however the terminal spells it" {
  key = spellings[each(0..spellings.size)]
  var start = Player()
  start.press(each("k\rk", "pL", "...Xh"))
  pages = key.map(spelling => {
    var player = copy start
    player.press(spelling)
    player.runs
  })

  expect pages.all(drawn => drawn == pages[0])
}

test "the clock waits while the terminal is too small" {
  var player = Player()
  player.press(" ")
  player.session.resize(each((79, 24), (80, 23)))
  player.wait(2s)
  expect player.sees("at least 80 by 24") and not player.sees("Striped")

  player.session.resize((120, 40))
  player.look()
  expect player.sees("0:00 of") and player.count_matches_stripes()
}

test "the request for a larger terminal is whole on a narrow one" {
  player = Player(size: (30, 10))
  expect player.screen.words().list().join(" ")
    == "Please make the terminal at least 80 by 24, or press q to quit."
}

test "whatever is pressed, the count is the number of striped cells on the screen" (
  seed: Int,
  level: u8,
  choices: [u8; 20],
) {
  set_time_limit(120s)
  keys = drill_keys[..] + ["X", "m", "p"]
  var player = Player(seed, level % levels.all.size)
  for choice in choices {
    player.press(keys[choice % keys.size])
    expect player.count_matches_stripes() and player.stripes_are_in_place()
  }
}

// The proofs don't rule out a panic, so this tries every key that each screen listens for.
test "no mix of keys, waits and resizes panics or miscounts, on any screen" (
  seed: Int,
  level: u8,
  choices: [u8; 40],
) {
  set_time_limit(120s)
  var player = Player(seed, level % levels.all.size)
  for choice in choices {
    if choice % 8 == 7 { player.wait(500ms) }
    if choice % 32 == 31 {
      player.session.resize((1, 1))
      player.wait(200ms)
      player.session.resize((80, 24))
      player.look()
    }

    events = player.session.active_events().filter(event => event is not :key(:char('q'), _))
    player.session.send_event(events[choice % events.size])
    player.look()
    if player.app.screen is not :choosing_zoo {
      expect player.count_matches_stripes() and player.stripes_are_in_place()
    }
  }
}
