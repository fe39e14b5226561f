// What the tests of several modules share. Those of the screens also have player.tests.
import ./drill { Drill }
import ./grid { Cell }
import ./levels { Level }
import ./paths { Stop }
import ./zoo { Zoo }

// Returns a stop with no wait at each of these cells.
pub fn stops_at(cells: [Cell]) -> List<Stop> { cells.map(cell => Stop { cell }) }

// Returns the drawing of a dead end in one row, with the entrance at cell 0.
pub fn corridor(cells: Size = 20) -> Text { "@@" + "  ".repeat(cells - 1) }

pub fn corridor_zoo() -> Zoo { Zoo.new(corridor()) }

// Starts a drill with one patrol and one padlock.
pub fn drill_in(drawing: Str, seconds: Size = 600) -> Drill {
  Drill.new(Level { name: "Test", patrols: 1, lookouts: 0, padlocks: 1, seconds, drawing }, 0)
}

pub fn run_to_end(edit drill: Drill) {
  while drill.outcome is none { drill.advance() }
}
