import ./levels
import ./page
import ./player { Player, end }

// This leaves 40 columns to each side of the page, and 8 rows above and below it.
const large_terminal = (160, 40)

// Presses keys on a large terminal, and expects nothing to show outside the middle 80 by 24.
fn press_and_check_margins(edit player: Player, keys: Str) {
  player.press(keys)
  for row, line in player.screen.lines() {
    if line.is_blank() { continue }
    expect 8 <= row < 32 and line.starts_with(" ".repeat(40))
    expect line.trim_end().char_count() <= 120
  }
}

test "nothing runs off the page in the list of zoos" {
  var player = Player.at_menu(size: large_terminal)
  for _ in levels.all { press_and_check_margins(edit player, "j") }
}

test "nothing runs off the page as orders are given and refused, or when it's called off" {
  var player = Player(level: each(0..levels.all.size), size: large_terminal)
  for keys in ["", "j\r", "kk\r", "K\r\r", "\t\r\r", "\t\r\r", "\t\r\r", "gg", ".", "f ", "X"] {
    press_and_check_margins(edit player, keys)
  }

  expect player.sees("You called it off")
}

test "nothing runs off the page as a wait is set or refused" {
  var player = Player(level: each(0..levels.all.size), size: large_terminal)
  for keys in ["+", "\r", "+".repeat(60), "\r", "\t\t\t+", "3+"] {
    press_and_check_margins(edit player, keys)
  }
}

test "nothing runs off the page as an order is undone, or there's none to undo" {
  var player = Player(level: each(0..levels.all.size), size: large_terminal)
  for keys in ["u", "k\r\r", "u", "u"] { press_and_check_margins(edit player, keys) }
}

test "nothing runs off the page in the look ahead, even with the longest times" {
  set_time_limit(120s)
  var player = Player(level: each(0..levels.all.size), size: large_terminal)
  seconds = levels.all[player.app.level].seconds
  for keys in ["pn", "p", "k\r++K\r\r", "p", "n", end, "p" + ".".repeat(seconds - 20), "pn", end] {
    press_and_check_margins(edit player, keys)
  }

  clock = page.clock(seconds)
  expect player.sees("Look ahead {clock} of {clock}")

  press_and_check_margins(edit player, "p\rp")
  expect player.sees("isn't sent yet") and player.sees("if you send off")
}

test "when the clock runs out, the replay has the whole time, and nothing runs off the page" {
  set_time_limit(120s)
  (level, title) = each((0, "8:00 of 8:00"), (1, "10:00 of 10:00"), (2, "10:00 of 10:00"))
  var player = Player(level: level, size: large_terminal)
  player.press("k\rK\r\r")
  press_and_check_margins(edit player, ".".repeat(levels.all[level].seconds - 1))
  press_and_check_margins(edit player, ".")
  expect player.sees("Time ran out") and player.sees("Replay {title}")
  for _ in player.replay().slips { press_and_check_margins(edit player, "n") }

  player.session.resize((80, 24))
  player.press(end)
  expect player.sees("Replay {title}")
}
