// The screen and the keys while a drill is under way.
import extra/term_ui as ui
import extra/tui { Frame }
import ./app { App }
import ./board { Mark }
import ./grid { Cell }
import ./page { panel_left, plain }

const legend = [
  ("//", board.striped_style, "she could be here"),
  ("//", board.leak_style, "just leaked back"),
  ("· ", board.watched_style, "watched"),
  ("[]", board.open_style, "open gate"),
  ("XX", board.closed_style, "closed gate"),
]

pub fn show(edit app: App) {
  if ui.is_pressed(:char(' ')) { app.toggle_pause() }
  if ui.is_pressed(:char('f')) { app.toggle_speed() }
  if ui.is_pressed(:char('.')) { app.step() }
  if not app.is_paused and ui.every("second", app.beat()) { app.advance() }

  page.show((edit frame) => draw(edit frame, app))
}

fn draw(edit frame: Frame, app: App) {
  drill = app.drill
  pace = if app.is_paused { "PAUSED" } else if app.is_fast { "FAST" } else { "" }
  clock = "{page.clock(drill.scene.second)} of {page.clock(drill.level.seconds)} {pace}"
  page.draw_title(edit frame, drill.level.name, clock)
  page.draw_count(edit frame, drill.scene)

  var marks = Map<Cell, Mark>()
  board.mark_team(edit marks, drill.scene)
  board.draw(
    edit frame,
    page.board_top,
    board.tiles(drill.zoo, drill.scene, drill.padlocked, marks),
  )

  draw_legend(edit frame)
  page.draw_keys(edit frame, 1, [
    ("Space", "run/pause"),
    (".", "step"),
    ("f", "fast"),
    ("q", "quit"),
  ])
}

fn draw_legend(edit frame: Frame) {
  top = page.board_top + grid.rows - legend.size
  for row, (sample, style, meaning) in legend {
    frame.put(panel_left, top + row, sample, style)
    frame.append(" {meaning}", plain)
  }
}
