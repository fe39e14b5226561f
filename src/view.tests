// A Session runs the view with no terminal.
import ./board

type Player { app: App, session: ui.Session, screen: Text = "" }

fn Player.new(seed: Int = 0) -> Player {
  var player = Player { app: App.new(seed), session: ui.Session.new((80, 24)) }
  player.look()
  player
}

fn Player.look(edit self) {
  edit app = @app
  frame = @session.render((edit provider) => with ui.View = edit provider { show(edit app) })
  @screen = frame.text()
}

fn Player.press(edit self, keys: Str) {
  @session.send_keys(keys)
  @look()
}

fn Player.wait(edit self, time: Duration) {
  for _ in 0..time.ms() / 100 {
    @session.advance(100ms)
    @look()
  }
}

fn Player.sees(self, text: Str) -> Bool { @screen.contains(text) }

// Reads the count and the stripes off the screen, as a player would.
fn Player.count_matches_stripes(self) -> Bool {
  var stripes = 0
  for line in @screen.lines() {
    for column, char in line.char_list() {
      if column % 2 == 1 and char == board.stripe { stripes += 1 }
    }
  }

  @screen.lines().any(line => line.trim_end().ends_with("Striped cells: {stripes}"))
}

test "a drill starts paused, with the zoo striped" {
  var player = Player()
  player.wait(1s)
  expect player.sees("GOATS") and player.sees("0:00 of 8:00 PAUSED")
  expect player.sees("\u{2571}\u{2571}\u{2571}\u{2571}") and player.count_matches_stripes()
}

test "Space runs the clock, f speeds it up, and a full stop runs one second" {
  var player = Player()
  player.press(" ")
  player.wait(2s)
  expect player.sees("0:05 of")

  player.press("f")
  player.wait(1s)
  expect player.sees("0:15 of 8:00 FAST")

  player.press(".")
  player.wait(1s)
  expect player.sees("0:16 of 8:00 PAUSED")
}

test "the clock waits while the terminal is too small" {
  var player = Player()
  player.press(" ")
  player.session.resize(each((79, 24), (80, 23)))
  player.wait(2s)
  expect player.sees("at least 80 by 24") and not player.sees("Striped")

  player.session.resize((120, 40))
  player.look()
  expect player.sees("0:00 of") and player.count_matches_stripes()
}
