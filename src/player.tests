// A player at the keyboard, for the tests of the screens. A Session runs the view with no terminal.
import extra/term_ui as ui
import extra/tui
import ./app { App }
import ./board
import ./grid { Cell, cell_at }
import ./look_ahead { LookAhead }
import ./page
import ./replay { Replay }
import ./scene { Scene }
import ./search { Search }
import ./view

pub const home = "\x1b[H"
pub const end = "\x1b[F"

pub const first_hint = "Patrol 1: move to the first stop of a new loop, and press Enter."

// These give orders and run the clock, and don't call the drill off.
pub const drill_keys = [
  "h", "j", "k", "l", "K", "H", "L", "J", "\r", "\r\r", "\t", "g", "gg", "\x7f", ".", ".....",
  "\r+++", "-", "u", "\x1b",
]

pub data Player { app: App, session: ui.Session, screen: Text = "", runs: List<List<tui.Run>> = [] }

pub fn Player.at_menu(seed: Int = 0, size: (Int, Int) = (80, 24)) -> Player {
  var player = Player { app: App.new(seed), session: ui.Session.new(size) }
  player.look()
  player
}

// Starts a drill, in the first zoo unless another is given.
pub fn Player.new(seed: Int = 0, level: Size = 0, size: (Int, Int) = (80, 24)) -> Player {
  var player = Player.at_menu(seed, size)
  player.press("j".repeat(level) + "\r")
  player
}

pub fn Player.look(edit self) {
  edit app = @app
  frame = @session.render((edit provider) => with ui.View = edit provider { view.show(edit app) })
  @screen = frame.text()
  @runs = frame.runs()
}

pub fn Player.press(edit self, keys: Str) {
  @session.send_keys(keys)
  @look()
}

pub fn Player.send(edit self, event: tui.Event) {
  @session.send_event(event)
  @look()
}

pub fn Player.press_at(edit self, places: [(Int, Int)], keys: Str) {
  for (column, row) in places {
    cursor = @search().orders.cursor
    (across, down) = (column - grid.column_of(cursor), row - grid.row_of(cursor))
    @press((if across < 0 { "h" } else { "l" }).repeat(across.abs()))
    @press((if down < 0 { "k" } else { "j" }).repeat(down.abs()) + keys)
  }
}

pub fn Player.press_drill_keys(edit self, choices: [u8]) {
  for choice in choices {
    if @is_searching() { @press(drill_keys[choice % drill_keys.size]) }
  }
}

pub fn Player.wait(edit self, time: Duration) {
  for _ in 0..time.ms() / 100 {
    @session.advance(100ms)
    @look()
  }
}

pub fn Player.is_searching(self) -> Bool { @app.screen is :searching(_) }

pub fn Player.search(self) -> Search {
  :searching(current) = @app.screen else panic("no drill is under way")
  current
}

pub fn Player.look_ahead(self) -> LookAhead {
  :looking_ahead(_, current) = @app.screen else panic("there's no look ahead")
  current
}

pub fn Player.replay(self) -> Replay {
  :replaying(current) = @app.screen else panic("there's no replay")
  current
}

pub fn Player.sees(self, text: Str) -> Bool { @screen.contains(text) }

// Returns the two lines between the chart and the keys.
pub fn Player.message(self) -> List<Text> {
  @screen.lines()[20..22].map(line => "{line.trim_end()}")
}

pub fn Player.glyphs_at(self, column: Int, row: Int) -> List<Char> {
  copy @screen.lines()[page.board_top + row].char_list()[column * 2..column * 2 + 2]
}

// Returns the cells of the map that have one of these characters in their left half (0) or right
// (1).
pub fn Player.cells_with(self, half: Int, chars: [Char]) -> List<Cell> {
  var cells = List<Cell>()
  for row, line in @screen.lines()[1..=grid.rows] {
    for column, char in line.char_list().first_items(board.width) {
      if column % 2 == half and chars.has(char) { cells.push(cell_at(column / 2, row)) }
    }
  }

  cells
}

// Reads the count and the stripes off the screen, as a player would.
pub fn Player.count_matches_stripes(self) -> Bool {
  var stripes = 0
  for line in @screen.lines() {
    for column, char in line.char_list() {
      if column % 2 == 1 and char == board.stripe { stripes += 1 }
    }
  }

  @screen.lines().any(line => line.trim_end().ends_with("Striped cells: {stripes}"))
}

// Whether the stripes are drawn in just the cells that are striped in the second that's showing.
pub fn Player.stripes_are_in_place(self) -> Bool {
  scene: Scene = match @app.screen {
    :searching(search) => search.drill.scene
    :looking_ahead(_, look) => look.scenes[look.playback.at]
    :replaying(replay) => replay.film[replay.playback.at].scene
    :choosing_zoo | :asking_to_quit(_) => panic("this isn't a screen with a map of its own")
  }

  @cells_with(1, [board.stripe]) == scene.striped_cells()
}

// Runs the drill, and returns the first patrol's row in each second, with a w if it's "waiting".
pub fn Player.rows_walked(edit self, seconds: Int) -> Text {
  var rows = List<Text>()
  for _ in 0..=seconds {
    at = @search().drill.scene.team[0].at
    expect grid.column_of(at) == 14
    rows.push("{grid.row_of(at)}{if @sees("P1 waiting") { "w" } else { "" }}")
    @press(".")
  }

  rows.join(" ")
}

// "The sweep" follows the first zoo's tip. It shuts in the pond, and sends P1 up the left and P2 up
// the right. It comes clean at 0:59 if P1 waits 10 seconds at the top, and leaks with no wait.
//
// This draws it, and stops short of the Enter that would send off the patrol numbered `unsent`.
pub fn drawing_sweep(wait: Size, seed: Int = 0, unsent: Int = 1) -> Player {
  var player = Player(seed)
  player.press_at([(8, 8), (14, 5), (20, 8)], "g")
  for patrol in if unsent == 1 { [2, 1] } else { [1, 2] } {
    player.press("{patrol}")
    if patrol == 1 {
      player.press_at([(2, 12), (2, 4), (14, 2)], "\r")
      player.press("+".repeat(wait))
      player.press_at([(9, 8)], "\r")
    } else {
      player.press_at([(26, 11), (21, 8), (26, 5), (14, 2), (19, 8)], "\r")
    }

    if patrol != unsent { player.press("\r") }
  }

  player
}

// Sends off the sweep, and runs it for this many seconds.
pub fn after_sweep(seconds: Size, wait: Size = 10, seed: Int = 1) -> Player {
  var player = drawing_sweep(wait, seed)
  player.press("\r" + ".".repeat(seconds))
  player
}
