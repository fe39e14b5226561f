import ./drill { Drill }
import ./grid { Cell }
import ./levels
import ./paths { Stop }
import ./player { Player, drawing_sweep }
import ./search { Search }

const quit_question = "Press q again to quit, or any other key to stay."

// Returns what a player would be sorry to lose, in a drill or its look ahead.
fn work_of(player: Player) -> (Drill, List<Stop>, Size, Cell, Bool, Size?) {
  (search, showing): (Search, Size?) = match player.app.screen {
    :searching(current) => (current, none)
    :looking_ahead(kept, look) => (kept, some(look.playback.at))
    else => panic("no drill is under way")
  }

  orders = search.orders
  (search.drill, orders.stops, orders.selected, orders.cursor, search.is_fast, showing)
}

test "q pauses the drill or its look ahead and asks, and only a second q quits" {
  var player = drawing_sweep(wait: 10, seed: 1, unsent: 2)
  player.press(" q")
  player.wait(1s)
  expect not player.session.has_quit() and player.message() == [quit_question, ""]
  expect player.sees("0:00 of 8:00 PAUSED")

  player.press("\x1b")
  player.wait(1s)
  expect not player.sees(quit_question) and player.sees("0:00 of 8:00 PAUSED")
  expect player.search().orders.stops.size == 5

  player.press("p q")
  player.wait(1s)
  expect not player.session.has_quit() and player.message() == [quit_question, ""]
  expect player.sees("Look ahead 0:00 of")
  player.press("q")
  expect player.session.has_quit()
}

test "q quits at once in the list of zoos and the replay" {
  var player = Player.at_menu()
  player.press(each("", "\rX", "\rXz") + "q")
  expect player.session.has_quit()
}

test "q quits at once in a terminal that's too small, whether or not it has asked" {
  var player = Player()
  player.press(each("", "p") + each("", "q"))
  expect not player.session.has_quit()
  player.session.resize(each((79, 24), (80, 23), (1, 1), (0, 0)))
  player.press("q")
  expect player.session.has_quit()
}

test "in any drill or look ahead, no one key quits, and any other key after q only stays" (
  seed: Int,
  level: u8,
  choices: [u8; 8],
  is_looking: Bool,
  is_running: Bool,
  pick: u8,
) {
  set_time_limit(120s)
  var player = Player(seed, level % levels.all.size)
  player.press_drill_keys(choices)
  if not player.is_searching() { return }
  if is_looking { player.press("p") }
  if is_running { player.press(" ") }

  keys = player.session.active_events()
    + [:key(:char('Q'), :plain), :key(:char('q'), :alt), :key(:function(1), :plain)]
  key = keys[pick % keys.size]
  var strayed = copy player
  strayed.send(key)
  expect not strayed.session.has_quit()

  work = work_of(player)
  player.press("q")
  expect not player.session.has_quit() and player.sees(quit_question)
  player.send(key)
  expect player.session.has_quit() == (key is :key(:char('q'), :plain))
  if player.session.has_quit() { return }
  player.wait(500ms)
  expect work_of(player) == work and not player.sees(quit_question)
}

test "Ctrl-Z and Ctrl-L only take the question away" {
  var player = Player(1)
  before = copy player
  player.press("q")
  expect player.sees(quit_question)
  player.press(each("\x1a", "\x0c"))
  expect player.app == before.app and player.runs == before.runs
}

test "a paste or a resize doesn't answer the question" {
  var player = Player()
  player.press("q")
  player.send(:paste("q"))
  player.session.resize((79, 24))
  player.press("x")
  player.session.resize((80, 24))
  player.look()
  expect player.sees(quit_question) and not player.session.has_quit()
}
