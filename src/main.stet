// whales
//
// Runs the game on the terminal, and keeps the season saved as it changes.
import cli
import io
import screen_io { ScreenIo }
import settings
import terminal
import extra/term_ui as ui
import ./app { App }
import ./save_file { SaveFile }
import ./view

// Listening for Whales: command a research submarine, and find whales by ear.
data Options is cli.Cli {
  folder: cli.File?,  // keep the season in this folder
  seed: u32?,         // make a new season's oceans and whales repeatable
}

const save_interval = 2s

// How long the program has to finish after a signal such as SIGTERM.
const time_to_stop = 5s

type Failure { message: LogLine }

Failure is Shown {
  fn text(self) -> LogLine { @message }
}

type State {
  app: App,
  file: SaveFile,
  // This is shown from a save that fails until one works.
  warning: Text? = none,
  // `q` saves before it quits. After `y`, Ctrl-C or a signal, `play` still has to try.
  has_quit_by_q: Bool = false,
}

fn choose_folder(options: Options) -> Path {
  if options.folder is some(chosen) { return chosen.path() }
  settings.path("XDG_STATE_HOME/whales")
    else settings.path("HOME/.local/state/whales")
    else fail Failure { message: "HOME isn't set, so say where to save with --folder" }
}

fn State.save(edit self) {
  claim never uses files except [SaveFile.save]

  // It works only if the file has taken the play as it is now.
  claim if succeeds {
    last SaveFile.save(_, given) returned _ and identical(given, @app.save())
  }

  @file.save(@app.save())
}

// Returns whether it saved. Play goes on after a failure, and the save is tried again.
fn State.save_or_warn(edit self) -> Bool {
  @warning = none
  @save() catch e {
    @warning = "Not saved: {e}"
    return false
  }

  true
}

fn handle_quit_keys(edit state: State) {
  // It quits only with the play saved, or at a yes to its question.
  claim before ui.quit() {
    last State.save returned _
      or (ui.is_pressed(:char('y')) returned true and (old state).app.is_asking_to_quit)
  }

  if ui.is_pressed(:char('q')) {
    if state.save_or_warn() {
      state.has_quit_by_q = true
      ui.quit()
    } else {
      state.app.is_asking_to_quit = true
    }
  } else if state.app.is_asking_to_quit {
    if ui.is_pressed(:char('y')) { ui.quit() }
    if ui.is_pressed(:char('n')) or ui.is_pressed(:escape) { state.app.is_asking_to_quit = false }
  }
}

// This runs again after every key or timer, and only its last run is painted.
fn show(edit state: State) {
  claim never uses ui.quit except [handle_quit_keys]
  claim state.app.follows((old state).app)

  // However a trip ends, it's saved in that same run, or else there's a warning to paint.
  claim if (old state).app.scene is :below(_) and state.app.scene is :surfaced(_) {
    after view.show returned _ { State.save called }
      and (last State.save returned _
        or (state.warning is some(warning) and warning.starts_with("Not saved")))
  }

  handle_quit_keys(edit state)
  was_below = state.app.scene is :below(_)
  view.show(edit state.app, state.warning)

  // The replay gives the truth away, so a trip's end can't wait for the timer.
  has_surfaced = was_below and state.app.scene is :surfaced(_)
  if ui.every("save", save_interval) or has_surfaced { _ = state.save_or_warn() }
}

// Takes over the terminal, runs the view until it ends, and then puts the terminal back.
fn run_on_screen(edit state: State) -> ui.Ending {
  (ending, received) = terminal.full_screen(time_to_stop, screen => with ScreenIo = screen.io() {
    options = ui.Options { uses_mouse: false }
    ui.run(edit state, options, (edit draft, edit provider) => with ui.View = edit provider {
      show(edit draft)
    })
  }) catch e {
    fail Failure { message: "can't use the terminal: {e}" }
  }

  // If a signal stopped the program, it exits by that signal once main has returned.
  if received is some(signal) { Signals.exit_with_signal(signal) }
  ending
}

fn play(options: Options) -> ui.Ending {
  folder = choose_folder(options)
  _lock = save_file.lock_folder(folder)
  (file, resumed) = save_file.load(folder)
  var state = State { app: resumed else App(options.seed else u32(Random.below(1 << 32))), file }
  ending = run_on_screen(edit state)

  // After `q` has saved, another try could only fail when it's too late to ask.
  if state.has_quit_by_q and state.file.last_saved(state.app.save()) { return ending }
  state.save() catch e { fail Failure { message: "can't save the season: {e}" } }
  ending
}

fn main() -> u8 {
  options = cli.read<Options>("whales") catch e { return cli.report(e) }
  ending = play(options) catch e { return io.report(1, "whales: {e}") }
  match ending {
    :quit => 0
    :interrupted => 130  // as a shell reports Ctrl-C
  }
}
