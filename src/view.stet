// Chooses what the screen shows.
import extra/term_ui as ui
import ./app { App }
import ./look_ahead_view
import ./menu_view
import ./page
import ./replay_view
import ./search_view

// This runs again after every key or timer, so change the state only inside a handler, such as
// `if ui.is_pressed(…)` or `if ui.every(…)`.
pub fn show(edit app: App) {
  if ui.is_pressed(:char('q')) { ui.quit() }

  ui.with_size((columns, rows) => {
    // Part of the map wouldn't match the count, so none is shown, and the clock waits.
    if columns < page.columns or rows < page.rows {
      ui.text(
        "Please make the terminal at least {page.columns} by {page.rows}, or press q to quit."
      )
    } else {
      show_screen(edit app)
    }
  })
}

fn show_screen(edit app: App) {
  match edit app.screen {
    :choosing_zoo => menu_view.show(edit app)
    :searching(search) => search_view.show(edit search)
    :looking_ahead(_, look) => look_ahead_view.show(edit look)
    :replaying(replay) => replay_view.show(edit replay)
  }

  app.replay_if_over()  // This needs no handler, since doing it twice changes nothing more.
  match app.screen {
    :choosing_zoo => {}
    :searching(_) => if ui.is_pressed(:char('p')) { app.open_look_ahead() }
    :looking_ahead(_, _) => if ui.is_pressed(:char('p')) or ui.is_pressed(:escape) {
      app.close_look_ahead()
    }
    :replaying(_) => {
      if ui.is_pressed(:char('r')) { app.start_drill() }
      if ui.is_pressed(:char('z')) { app.screen = :choosing_zoo }
    }
  }
}
