import ./grid { cell_at }
import ./helpers { stops_at }
import ./player { Player, drawing_sweep }

const send_or_drop = "Send this loop off with Enter on a stop, or drop it with Esc."

test "the cursor moves by arrows or letters, and stops at the edge" {
  var player = Player()
  player.press("k\x1b[A\x1b[Dh")
  expect player.search().orders.cursor == cell_at(12, 13)
  player.press("j".repeat(9) + "l".repeat(30))
  expect player.search().orders.cursor == cell_at(28, 16)
}

test "with Shift, the cursor runs to the next gate, corner or side path, and jumps walls" {
  var player = Player()
  player.press("kh")
  for (key, column, row) in [
    ("H", 10, 14),
    ("\x1b[1;2D", 4, 14),
    ("H", 4, 14),
    ("K", 4, 12),
    ("L", 14, 12),
    ("K", 14, 10),
    ("K", 14, 6),
  ] {
    player.press(key)
    expect player.search().orders.cursor == cell_at(column, row)
  }
}

test "Enter adds stops, and sends the patrol off when it's pressed on one again" {
  var player = Player()
  player.press("k\rkk\r")
  expect player.sees("P1 standing") and player.sees("Enter again")
  player.press("\r")
  expect player.sees("P1 on a loop")
  expect player.search().drill.scene.team[0].lap == [13, 12, 13, 14].map(row => cell_at(14, row))
}

test "Backspace takes back a stop, and Esc drops the loop" {
  var player = Player()
  player.press("k\rk\r\x7f")
  expect player.search().orders.stops == stops_at([cell_at(14, 14)])
  player.press("\x1b")
  expect player.search().orders.stops.is_empty()
}

test "Backspace works on a terminal that sends it as Ctrl-H" {
  var player = Player()
  player.press("k\rk\r\x08")
  expect player.search().orders.stops == stops_at([cell_at(14, 14)])
}

test "while a loop is half drawn, choosing anybody else is refused" {
  var player = drawing_sweep(wait: 10, seed: 1, unsent: 2)
  player.press(each("\t", "1", "3"))
  expect player.message() == [send_or_drop, ""] and player.sees("P2 standing <")
  expect player.search().orders.stops.size == 5
  player.press("\r\t")
  expect player.sees("L3 on watch <") and player.sees("P2 on a loop")
}

test "choosing the patrol whose loop is half drawn isn't refused, and keeps its stops" {
  var player = drawing_sweep(wait: 10, seed: 1, unsent: 2)
  before = copy player.app
  player.press(each("2", "\t2"))
  expect player.app == before and not player.sees(send_or_drop)
}

test "a lookout walks to the post, climbs and watches" {
  var player = Player()
  player.press("3kk\r")
  expect player.sees("L3 on the way <")
  player.press("..")
  expect player.sees("L3 climbing")
  player.press("...")
  expect player.sees("L3 on watch")
}

test "pressing Enter again while a lookout climbs doesn't start the climb again" {
  var player = Player()
  player.press("3kk\r....\r.")
  expect player.sees("L3 on watch")
}

test "nobody can be sent into a wall" {
  var player = Player()
  player.press(each("1", "3") + "j\r")
  expect player.sees("Nobody can stand there") and player.search().orders.stops.is_empty()
}

test "g jumps to the nearest gate, and then closes it while there are padlocks" {
  var player = Player()
  player.press("hg")
  expect player.search().orders.cursor == cell_at(10, 14) and player.sees("Spare padlocks: 3")
  player.press("gLLLLgKggKHgg")
  expect player.sees("Spare padlocks: 0") and player.sees("Every padlock is in use")
}

test "a patrol waits at a stop on each lap, and not as it passes over on the way back" {
  var player = Player()
  player.press("kk\r+=kk\rjjjj\r\r")
  expect player.rows_walked(15) == "15 14 13w 13w 13 12 11 12 13 14 15 14 13w 13w 13 12"
}

test "a patrol that's sent off from its first stop starts to wait at once" {
  var player = Player()
  player.press("\r++kk\r\r")
  expect player.rows_walked(9) == "15w 15w 15 14 13 14 15w 15w 15 14"
}

test "a patrol with one stop stands there once its wait is over" {
  var player = Player()
  player.press("k\r++\r")
  expect player.rows_walked(5) == "15 14w 14w 14 14 14" and player.sees("P1 standing")
}

test "a wait stays within 0 to 60, and is dropped with its stop" {
  var player = Player()
  player.press("k\r" + "+".repeat(61))
  expect player.sees("Wait here: 60 s")
  player.press("-")
  expect player.sees("Wait here: 59 s")
  player.press("\x7f\r")
  expect player.sees("Wait here: 0 s")
  player.press("-")
  expect player.sees("Wait here: 0 s") and player.search().refusal is none
}

test "off a stop, or for a lookout, the keys for a wait change nothing and say why" {
  (keys, why) = each(
    ("", "Only a stop can have a wait"),
    ("k\r++k", "Only a stop can have a wait"),
    ("k\r++k\r\r", "Only a stop can have a wait"),
    ("k\r\r3", "A lookout has no stops"),
  )
  var player = Player()
  player.press(keys)
  before = player.search()
  player.press(each("+", "=", "-"))
  expect player.sees(why) and not player.sees("Wait here")
  expect player.search().orders.stops == before.orders.stops
  expect player.search().drill == before.drill
}
