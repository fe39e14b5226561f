// Chooses what the screen shows.
import extra/term_ui as ui
import extra/tui { Frame }
import ./app { App, Screen }
import ./look_ahead_view
import ./menu_view
import ./page
import ./quit_view
import ./replay_view
import ./search_view

// This runs again after every key or timer, so change the state only inside a handler, such as
// `if ui.is_pressed(…)` or `if ui.every(…)`.
pub fn show(edit app: App) {
  ui.with_size((columns, rows) => {
    // Part of the map wouldn't match the count, so none is shown, and the clock waits.
    if columns < page.columns or rows < page.rows {
      if ui.is_pressed(:char('q')) { ui.quit() }
      ui.text(
        "Please make the terminal at least {page.columns} by {page.rows}, or press q to quit."
      )
    } else {
      handle_keys(edit app)
      page.show((edit frame) => draw(edit frame, app.screen, app.level))
    }
  })
}

fn handle_keys(edit app: App) {
  quit_view.handle_keys(edit app)
  match edit app.screen {
    :choosing_zoo => menu_view.handle_keys(edit app)
    :searching(search) => search_view.handle_keys(edit search)
    :looking_ahead(_, look) => look_ahead_view.handle_keys(edit look)
    :replaying(replay) => replay_view.handle_keys(edit replay)
    :asking_to_quit(_) => {}
  }

  app.replay_if_over()  // This needs no handler, since doing it twice changes nothing more.
  match app.screen {
    :choosing_zoo | :asking_to_quit(_) => {}
    :searching(_) => if ui.is_pressed(:char('p')) { app.open_look_ahead() }
    :looking_ahead(_, _) => if ui.is_pressed(:char('p')) or ui.is_pressed(:escape) {
      app.close_look_ahead()
    }
    :replaying(_) => {
      if ui.is_pressed(:char('r')) { app.start_drill() }
      if ui.is_pressed(:char('z')) { app.screen = :choosing_zoo }
    }
  }
}

fn draw(edit frame: Frame, screen: Screen, level: Size) {
  match screen {
    :choosing_zoo => menu_view.draw(edit frame, level)
    :searching(search) => search_view.draw(edit frame, search)
    :looking_ahead(_, look) => look_ahead_view.draw(edit frame, look)
    :replaying(replay) => replay_view.draw(edit frame, replay)
    :asking_to_quit(behind) => {
      draw(edit frame, behind, level)
      quit_view.draw_question(edit frame)
    }
  }
}
