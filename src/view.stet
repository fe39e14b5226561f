// What the screen shows, and what each key does.
import extra/term_ui as ui
import ./app { App }
import ./board

// This runs again after every key or timer, so change the state only inside a handler, such as
// `if ui.is_pressed(…)` or `if ui.every(…)`.
pub fn show(edit app: App) {
  ui.label("Zebra Suit Drill")
  ui.canvas((edit frame) => board.draw(edit frame, app.zoo))
  if ui.is_pressed(:char('q'), help: "quit") { ui.quit() }
  ui.key_help()
}
