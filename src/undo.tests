// Undoing an order with u. drill.tests and staff.tests try the rules behind it.
import ./grid { cell_at }
import ./helpers { stops_at }
import ./player { Player, drawing_sweep }

// Sends the first patrol round (14,13) with a wait of 2, (14,11) and (14,15).
fn on_short_loop() -> Player {
  var player = Player(1)
  player.press("kk\r++kk\rjjjj\r\r")
  player
}

test "closing a gate isn't an order, so u says that there's none to undo" {
  var player = Player(1)
  expect player.sees("u undo")
  player.press_at([(8, 8)], "gu")
  expect player.sees("There's no order to undo. This person hasn't had one in this drill.")
  player.press(".")
  expect player.glyphs_at(8, 8) == ['X', 'X'] and player.sees("Striped cells: 98")
}

test "posting a lookout at the entrance isn't a first order, but a patrol's same loop is a new one" {
  var player = on_short_loop()
  player.press("3\ru")
  expect player.sees("hasn't had one")
  player.press("1kk\r++kk\rjjjj\r\ru")
  expect player.sees("P1 on a loop") and not player.sees("no order to undo")
}

test "u brings back a clean sweep, once, and does nothing in the look ahead" {
  var player = drawing_sweep(wait: 10, seed: 1)
  player.press("\rp")
  expect player.sees("Clean at 0:59")
  player.press("p")
  player.press_at([(14, 11)], "\r\rp")
  expect player.sees("Not clean by 2:00. Fewest stripes: 43 at 0:55")

  looking = copy player.app
  player.press("u")
  expect player.app == looking
  player.press("pup")
  expect player.sees("Clean at 0:59")

  player.press("p")
  before = player.search()
  player.press("u")
  expect player.sees("There's no order to undo. This person's latest is already undone.")
  expect player.search().drill == before.drill
}

test "u does nothing in the replay, and the next drill has nothing to undo" {
  var player = on_short_loop()
  player.press("..X")
  before = copy player.app
  player.press("u")
  expect player.app == before
  player.press("ru")
  expect player.sees("hasn't had one")
}

test "u leaves a half-drawn loop, the cursor and everybody else's orders alone" {
  var player = Player(1)
  player.press_at([(4, 14)], "\r\r2")
  player.press_at([(24, 14)], "\r\r1")
  player.press_at([(14, 11)], "\ru")
  orders = player.search().orders
  expect orders.stops == stops_at([cell_at(14, 11)]) and orders.cursor == cell_at(14, 11)

  player.press("\x1b")
  player.press("...")
  expect player.sees("P1 standing") and player.glyphs_at(14, 15) == ['P', '1']
  expect player.glyphs_at(16, 14) == ['P', '2'] and player.sees("Striped cells: 98")
}

test "orders that are undone in the same second leave the replay as it would have been" {
  set_time_limit(120s)
  replays = ["", "1\r\r2\r\r3\r1u2u3u"].map(strays => {
    var player = drawing_sweep(wait: 10, seed: 1)
    player.press("\rf ")
    for second in 10..=40 by 10 {
      player.wait(1s)
      player.press(" ")
      expect player.sees("0:{second} of 8:00 PAUSED")
      player.press_at([(14, 11)], "{strays} ")
    }

    player.wait(1s)
    expect player.sees("FOUND HER at 0:44, with 21 cells still striped")
    player.replay()
  })

  expect replays[0] == replays[1]
}

test "u works while the clock runs, and a first order that's undone leads back to the entrance" {
  var player = Player()
  player.press("kkkk\r\r ")
  player.wait(4s)
  player.press("hu")
  expect player.sees("0:10 of") and player.sees("P1 on the way")
  expect player.cells_with(0, ['•']) == [12, 13, 14].map(row => cell_at(14, row))
  player.wait(1600ms)
  expect player.sees("0:14 of") and player.sees("P1 standing")
  expect player.glyphs_at(14, 15) == ['P', '1']
}

test "u gives a patrol back what was left of its wait" {
  var player = on_short_loop()
  player.press("...")
  player.press_at([(4, 14)], "")
  shown = copy player.runs
  player.press("\r\ru")
  expect player.runs == shown
  expect player.rows_walked(12) == "13w 13 12 11 12 13 14 15 14 13w 13w 13 12"
}

test "a patrol that was stopped on its loop goes on from there when that's undone" {
  var player = on_short_loop()
  player.press(".....")
  player.press_at([(14, 12)], "\r\r....u")
  expect player.sees("0:09 of")
  expect player.rows_walked(10) == "12 11 12 13 14 15 14 13w 13w 13 12"
}

test "u passes over a repeated post, and gives a lookout back what was left of the climb" {
  var player = Player(1)
  player.press("3")
  player.press_at([(14, 10)], "\r\ru")
  expect player.sees("L3 on watch")

  player.press_at([(14, 13)], "\r...")
  player.press_at([(4, 14)], "\ru.")
  expect player.sees("L3 climbing") and player.glyphs_at(14, 13) == ['L', '3']
  expect player.sees("0:04 of") and player.sees("Striped cells: 103")
  player.press(".")
  expect player.sees("L3 on watch") and player.sees("Striped cells: 101")
}

test "a lookout who passes over their post while walking back isn't said to be climbing" {
  var player = Player()
  player.press("3kk\rk\r...u")
  for (row, activity) in [
    (13, "on the way"),
    (14, "on the way"),
    (15, "on the way"),
    (14, "on the way"),
    (13, "climbing"),
    (13, "climbing"),
    (13, "climbing"),
    (13, "on watch"),
  ] {
    player.press(".")
    expect player.glyphs_at(14, row) == ['L', '3'] and player.sees("L3 {activity}")
  }
}

test "a lookout who's about to walk back from their post can be told to climb there" {
  var player = Player(1)
  player.press("3")
  player.press_at([(14, 10), (14, 2)], "\r")
  player.press(".....u")
  walking_back = player.search().drill.scene
  player.press_at([(14, 10)], "\r")

  var undone = copy player
  undone.press("u")
  expect undone.search().drill.scene == walking_back and not undone.sees("no order to undo")

  player.press(".")
  expect player.sees("0:06 of") and player.sees("L3 climbing")
  expect player.glyphs_at(14, 10) == ['L', '3']
  before = copy player.app
  player.press("\r")
  expect player.app == before
  player.press(".")
  expect player.sees("L3 climbing")
  player.press(".")
  expect player.sees("0:08 of") and player.sees("L3 on watch") and player.sees("Striped cells: 80")
}

test "a lookout's own post isn't an order if their walk back is quicker than a new climb" {
  var player = Player(1)
  player.press("3")
  player.press_at([(14, 10)], "\r........")
  player.press_at([(4, 14)], "\r..........u")
  before = player.search().drill
  player.press_at([(14, 10)], "\r")
  expect player.sees("0:18 of") and player.search().drill == before
  player.press("u")
  expect player.sees("already undone")
  player.press(".........")
  expect player.sees("L3 on the way")
  player.press(".")
  expect player.sees("0:28 of") and player.sees("L3 on watch")
  expect player.glyphs_at(14, 10) == ['L', '3']
}
