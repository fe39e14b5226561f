// Quitting with q, and the question that it asks first if that would lose a drill.
import extra/term_ui as ui
import extra/tui { Frame }
import ./app { App }
import ./page

pub fn handle_keys(edit app: App) {
  if app.screen is :asking_to_quit(_) {
    // Any key but q and Ctrl-C only takes the question away.
    ui.intercept_keys(event => {
      if event is not :key(_, _) { return false }
      if event is :key(:char('q'), :plain) | :key(:char('c'), :ctrl) { return false }
      app.stay()
      true
    })
  }

  if ui.is_pressed(:char('q')) {
    match app.screen {
      :searching(_) | :looking_ahead(_, _) => app.ask_to_quit()
      :choosing_zoo | :replaying(_) | :asking_to_quit(_) => ui.quit()
    }
  }
}

// Puts the question in place of the message on a page that's already drawn.
pub fn draw_question(edit frame: Frame) {
  page.clear_message(edit frame)
  page.draw_message(edit frame, ["Press q again to quit, or any other key to stay."], page.bold)
}
