// Chooses the screen, and gives it the keys and the clock.
import extra/term_ui as ui
import extra/tui { Frame }
import ./app { App }
import ./help_view
import ./paint
import ./port_view
import ./replay_view
import ./station
import ./station_view

const min_columns = 80
const min_rows = 24

// This runs again after every key or timer, so the state changes only inside a handler.
// A `warning` that isn't empty is shown over any screen.
pub fn show(edit app: App, warning: Str = "") {
  if ui.is_pressed(:char('q')) { ui.quit() }
  ui.with_size((columns, rows) => {
    // Time stands still while the player can't see.
    if columns < min_columns or rows < min_rows {
      return ui.text(
        "Please make the terminal at least {min_columns} by {min_rows}, or press q to quit."
      )
    }

    if ui.is_pressed(:char('?')) { app.shows_help = not app.shows_help }
    if app.shows_help {
      if ui.is_pressed(:escape) { app.shows_help = false }
    } else {
      handle_keys(edit app)
      if ui.every("beat", station.beat) { app.on_beat() }
    }

    ui.canvas((edit frame) => {
      draw(edit frame, app)
      if not warning.is_empty() {
        frame.put(0, frame.rows - 2, " {warning}".pad_end(frame.columns), paint.bold(paint.red))
      }
    })
  })
}

fn handle_keys(edit app: App) {
  match edit app.scene {
    :in_port(_) => port_view.handle_keys(edit app)
    :below(current) => station_view.handle_keys(edit current)
    :surfaced(replay) => {
      replay_view.handle_keys(edit replay)
      if ui.is_pressed(:enter) { app.return_to_port() }
    }
  }

  app.surface_if_over()
}

fn draw(edit frame: Frame, app: App) {
  paint.clear(edit frame)
  if app.shows_help { return help_view.draw(edit frame) }
  match app.scene {
    :in_port(notice) => port_view.draw(edit frame, app.season, notice)
    :below(current) => station_view.draw(edit frame, current)
    :surfaced(replay) => replay_view.draw(edit frame, replay)
  }
}
