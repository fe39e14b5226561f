import ./player { Player, first_hint }

// For a test that expects a key to change nothing else.
pub fn clear_refusal(edit search: Search) { search.refusal = none }

test "a drill starts paused, with the zoo striped" {
  var player = Player()
  player.wait(1s)
  expect player.sees("GOATS") and player.sees("0:00 of 8:00 PAUSED")
  expect player.sees("\u{2571}\u{2571}\u{2571}\u{2571}") and player.count_matches_stripes()
}

test "Space runs the clock, f speeds it up, and a full stop runs one second" {
  var player = Player()
  player.press(" ")
  player.wait(2s)
  expect player.sees("0:05 of")

  player.press("f")
  player.wait(1s)
  expect player.sees("0:15 of 8:00 FAST")

  player.press(".")
  player.wait(1s)
  expect player.sees("0:16 of 8:00 PAUSED")
}

test "following the first zoo's tip finds her, wherever she hides" {
  set_time_limit(120s)
  var player = Player(each(0..4))
  player.press_at([(8, 8), (14, 5), (20, 8)], "g")
  player.press_at([(2, 12), (2, 4), (14, 2), (9, 8), (9, 8)], "\r")
  player.press("2")
  player.press_at([(26, 12), (26, 4), (14, 2), (19, 8), (19, 8)], "\r")
  player.press("f ")
  player.wait(12s)
  expect player.sees("FOUND HER at")
}

test "the first drill in README.md goes as it says" {
  var player = Player.at_menu(seed: 1)
  player.press("\r")
  expect player.sees("Petting Corner") and player.sees("Striped cells: 99")
  for keys in [
    "KKKKgjHJHgLLLg",
    "LJHHH\rkKk\rLKL\r",
    "++++++++++",
    "JJHJHl\r\r",
    "2jjjLLL\rHKHl\rLllK\r",
    "HHK\rJJLJLh\r\r",
    "p",
  ] {
    player.press(keys)
  }

  expect player.message()[0] == "Clean at 0:59"
  player.press("p ")
  player.wait(18s)
  expect player.message() == [
    "FOUND HER at 0:44, with 21 cells still striped.",
    "She slipped onto searched ground at 0:36, but you found her soon after.",
  ]
}

test "a refusal goes at the next key that has a job in the drill" {
  var player = Player(1)
  player.press("u")
  expect player.sees("There's no order to undo")
  (keys, time) =
    each((".", "0:01"), (" ", "0:00"), ("f", "0:00"), ("1", "0:00"), ("pp", "0:00"), ("qx", "0:00"))
  player.press(keys)
  expect player.message() == [first_hint, ""] and player.sees("{time} of 8:00")
}

test "a refusal outlasts the running clock and keys with no job, and gives way to another" {
  var player = Player(1)
  player.press(" u")
  player.wait(3s)
  player.press("4mnrz")
  expect player.sees("0:07 of") and player.sees("There's no order to undo")
  player.press("+")
  expect player.sees("Only a stop can have a wait")
}

test "after any key that the drill listens for, it's as if an earlier refusal had never been" {
  (keys, refused_key) = each(("", "u"), ("k\rk\r", "\t"), ("3kk\r f", "+"), ("j", "\r"))
  var start = Player()
  start.press(keys)
  var refused = copy start
  refused.press(refused_key)
  expect refused.message() != start.message()

  for key in start.session.active_events() {
    var with_refusal = copy refused, without = copy start
    with_refusal.send(key)
    without.send(key)
    expect with_refusal.message() == without.message() and with_refusal.app == without.app
  }
}
