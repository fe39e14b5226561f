// Chooses what the screen shows.
import extra/term_ui as ui
import ./app { App }
import ./look_ahead_view
import ./menu_view
import ./page
import ./replay_view
import ./search_view

// This runs again after every key or timer, so change the state only inside a handler, such as
// `if ui.is_pressed(…)` or `if ui.every(…)`.
pub fn show(edit app: App) {
  ui.with_size((columns, rows) => {
    // Part of the map wouldn't match the count, so none is shown, and the clock waits.
    if columns < page.columns or rows < page.rows {
      if ui.is_pressed(:char('q')) { ui.quit() }
      ui.text(
        "Please make the terminal at least {page.columns} by {page.rows}, or press q to quit."
      )
    } else {
      show_screen(edit app)
    }
  })
}

fn handle_quit_keys(edit app: App) {
  if app.is_asking_to_quit {
    // Any key but q and Ctrl-C only takes the question away.
    ui.intercept_keys(event => {
      if event is not :key(_, _) { return false }
      if event is :key(:char('q'), :plain) | :key(:char('c'), :ctrl) { return false }
      app.stay()
      true
    })
  }

  if ui.is_pressed(:char('q')) {
    if app.is_in_drill() and not app.is_asking_to_quit { app.ask_to_quit() } else { ui.quit() }
  }
}

fn show_screen(edit app: App) {
  handle_quit_keys(edit app)
  match edit app.screen {
    :choosing_zoo => menu_view.show(edit app)
    :searching(search) => search_view.show(edit search, app.is_asking_to_quit)
    :looking_ahead(_, look) => look_ahead_view.show(edit look, app.is_asking_to_quit)
    :replaying(replay) => replay_view.show(edit replay)
  }

  app.replay_if_over()  // This needs no handler, since doing it twice changes nothing more.
  match app.screen {
    :choosing_zoo => {}
    :searching(_) => if ui.is_pressed(:char('p')) { app.open_look_ahead() }
    :looking_ahead(_, _) => if ui.is_pressed(:char('p')) or ui.is_pressed(:escape) {
      app.close_look_ahead()
    }
    :replaying(_) => {
      if ui.is_pressed(:char('r')) { app.start_drill() }
      if ui.is_pressed(:char('z')) { app.screen = :choosing_zoo }
    }
  }
}
