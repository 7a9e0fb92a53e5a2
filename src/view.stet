// Chooses the screen, and gives it the keys and the clock.
import extra/term_ui as ui
import extra/tui { Color, Frame }
import ./app { App }
import ./help_view
import ./paint
import ./port_view
import ./replay_view
import ./station
import ./station_view

const min_columns = 80
const min_rows = 24

const quit_question = "Not saved. Quit anyway?"
const quit_keys = [("y", "quit anyway"), ("q", "try to save again"), ("n", "go back")]

// This runs again after every key or timer, so the state changes only inside a handler.
// A `warning` is shown over any screen. The keys for quitting are the caller's, since they save.
pub fn show(edit app: App, warning: Str? = none) {
  claim app.follows(old app)

  ui.with_size((columns, rows) => {
    // Time stands still while the player can't see.
    if columns < min_columns or rows < min_rows {
      if app.is_asking_to_quit { return ui.text("{quit_question} Press y or n.") }
      return ui.text(
        "Please make the terminal at least {min_columns} by {min_rows}, or press q to quit."
      )
    }

    if not app.is_asking_to_quit { handle_events(edit app) }
    ui.canvas((edit frame) => {
      draw(edit frame, app)
      draw_notices(edit frame, app, warning)
    })
  })
}

fn handle_events(edit app: App) {
  if ui.is_pressed(:char('?')) { app.shows_help = not app.shows_help }
  if app.shows_help {
    if ui.is_pressed(:escape) { app.shows_help = false }
  } else {
    handle_keys(edit app)
    if ui.every("beat", station.beat) { app.on_beat() }
  }
}

fn handle_keys(edit app: App) {
  claim app.follows(old app)

  match edit app.scene {
    :in_port(_) => port_view.handle_keys(edit app)
    :below(current) => station_view.handle_keys(edit current)
    :surfaced(replay) | :rewatching(replay) => {
      replay_view.handle_keys(edit replay)
      if replay.choice is none and ui.is_pressed(:enter) { app.return_to_port() }
    }
  }

  prove app.follows(old app)
  app.surface_if_over()
}

fn draw(edit frame: Frame, app: App) {
  paint.clear(edit frame)
  if app.shows_help { return help_view.draw(edit frame) }
  match app.scene {
    :in_port(notice) => port_view.draw(edit frame, app.season, notice)
    :below(current) => station_view.draw(edit frame, current)
    :surfaced(replay) => replay_view.draw(edit frame, replay, "collect and return to port")
    :rewatching(replay) => replay_view.draw(edit frame, replay, "return to port")
  }
}

// A question has the row above the keys, and a warning makes way for it.
fn draw_notices(edit frame: Frame, app: App, warning: Str?) {
  if app.is_asking_to_quit {
    replace_row(edit frame, frame.rows - 2, quit_question, paint.amber)
    replace_row(edit frame, frame.rows - 1, "", paint.plain)
    paint.key_row(edit frame, quit_keys)
  }

  text = warning else return
  is_asking = app.is_asking_to_quit or (app.scene is :below(current) and current.is_asking)
  replace_row(edit frame, frame.rows - if is_asking { 3 } else { 2 }, text, paint.red)
}

fn replace_row(edit frame: Frame, row: Int, text: Str, color: Color) {
  frame.put(0, row, " {text}".pad_end(frame.columns), paint.bold(color))
}
