// whales
//
// Runs the game on the terminal, and keeps the season saved as it changes.
import cli
import file_changes
import io
import json
import screen_io { ScreenIo }
import settings
import terminal
import extra/term_ui as ui
import ./app { App, Save }
import ./view

// Listening for Whales: command a research submarine, and find whales by ear.
data Options is cli.Cli {
  folder: cli.File?,  // keep the season in this folder
  seed: u32?,         // make a new season's oceans and whales repeatable
}

const save_interval = 2s

// How long the program has to finish after a signal such as SIGTERM.
const time_to_stop = 5s

type Failure { message: LogLine }

Failure is Shown {
  fn text(self) -> LogLine { @message }
}

const changed_elsewhere = Failure {
  message: "something else changed the save file. Move it away to save.",
}

// What the game may find in its file. Anything else there isn't its own to replace.
type OwnFile {
  // What it last read or wrote.
  contents: List<u8>? = none,
  // The play that those contents have, unless a write has failed since.
  saved: Save? = none,
  // What that write had, since one can fail after it has replaced the file.
  attempt: List<u8>? = none,
}
  claim @saved is none or @attempt is none

type State {
  app: App,
  own: OwnFile = OwnFile {},
  // Why the last save failed.
  warning: Text = "",
  // What `q` saved, if that's how the game ended.
  saved_by_quit: Save? = none,
}

fn choose_folder(options: Options) -> Path {
  if options.folder is some(chosen) { return chosen.path() }
  settings.path("XDG_STATE_HOME/whales")
    else settings.path("HOME/.local/state/whales")
    else fail Failure { message: "HOME isn't set, so say where to save with --folder" }
}

// A file that can't be understood is never replaced by a new season.
fn load(file: Path, seed: u32?) -> State {
  contents = io.read(file) catch io.Error { reason: :missing, .. } {
    return State { app: App(seed else u32(Random.below(1 << 32))) }
  }

  resumed = App.resume(json.decode_saved<Save>(contents)) catch e {
    reason: LogLine = match e {
      json.Error(problem) => "{problem}"
      app.NoSuchTrip(_) => "it has a trip after the last one"
    }

    fail Failure { message: "{file.display()} isn't a saved season, and was left alone: {reason}" }
  }

  State { own: OwnFile { contents, saved: resumed.save() }, app: resumed }
}

fn save_changes(file: Path, edit state: State) {
  claim never uses files except [
    io.stat,
    file_changes.snapshot,
    file_changes.Snapshot.replace_if_unchanged,
  ]

  // It replaces only a file that's missing, or was just found to be the game's own.
  claim before file_changes.Snapshot.replace_if_unchanged(replaced, _, _, _) {
    last file_changes.snapshot returned seen
      and seen.bytes == replaced.bytes
      and (seen.bytes is none
        or seen.bytes == (old state).own.contents
        or seen.bytes == (old state).own.attempt)
  }

  // It works only by writing the play, or by finding the bytes that are known to have it.
  claim if succeeds {
    (last file_changes.Snapshot.replace_if_unchanged(_, _, written, _) returned _
        and written == json.encode(state.app.save()).bytes
        and state.own.contents == written)
      or (last file_changes.snapshot returned seen
        and seen.bytes is not none
        and seen.bytes == (old state).own.contents
        and (old state).own.saved == state.app.save())
  }

  // A pipe in its place would never finish being read.
  if io.stat(file) is some(details) and details.kind is not :file { fail changed_elsewhere }

  current = state.app.save()
  found = file_changes.snapshot(file)
  edit own = state.own
  if found.bytes is some(held) {
    if held == own.attempt { own.contents = held }
    if held != own.contents { fail changed_elsewhere }
    if current == own.saved { return }
  }

  contents = json.encode(current).into_bytes()
  own = OwnFile { contents: own.contents, attempt: contents }
  found.replace_if_unchanged(file, contents) catch io.Error { reason: :changed, .. } {
    fail changed_elsewhere
  }

  own = OwnFile { contents, saved: current }
}

// Play goes on after a failure, and the save is tried again.
fn save_or_warn(file: Path, edit state: State) {
  state.warning = ""
  save_changes(file, edit state) catch e { state.warning = "Not saved: {e}" }
}

fn handle_quit_keys(file: Path, edit state: State) {
  // It quits only with the play saved, or at a yes to its question.
  claim before ui.quit() {
    last save_changes returned _
      or (ui.is_pressed(:char('y')) returned true and (old state).app.is_asking_to_quit)
  }

  if ui.is_pressed(:char('q')) {
    save_or_warn(file, edit state)
    if state.warning.is_empty() {
      state.saved_by_quit = state.app.save()
      ui.quit()
    } else {
      state.app.is_asking_to_quit = true
    }
  } else if state.app.is_asking_to_quit {
    // `play` tries the save once more.
    if ui.is_pressed(:char('y')) { ui.quit() }
    if ui.is_pressed(:char('n')) or ui.is_pressed(:escape) { state.app.is_asking_to_quit = false }
  }
}

// This runs again after every key or timer, and only its last run is painted.
fn show(file: Path, edit state: State) {
  claim never uses ui.quit except [handle_quit_keys]
  claim state.app.follows((old state).app)

  // However a trip ends, it's saved in that same run, or else there's a warning to paint.
  claim if (old state).app.scene is :below(_) and state.app.scene is :surfaced(_) {
    after view.show returned _ { save_changes called }
      and (last save_changes returned _ or state.warning.starts_with("Not saved"))
  }

  handle_quit_keys(file, edit state)
  was_below = state.app.scene is :below(_)
  view.show(edit state.app, state.warning)

  // The replay gives the truth away, so a trip's end can't wait for the timer.
  has_surfaced = was_below and state.app.scene is :surfaced(_)
  if ui.every("save", save_interval) or has_surfaced { save_or_warn(file, edit state) }
}

// Takes over the terminal, runs the view until it ends, and then puts the terminal back.
fn run_on_screen(file: Path, edit state: State) -> ui.Ending {
  (ending, received) = terminal.full_screen(time_to_stop, screen => with ScreenIo = screen.io() {
    options = ui.Options { uses_mouse: false }
    ui.run(edit state, options, (edit draft, edit provider) => with ui.View = edit provider {
      show(file, edit draft)
    })
  }) catch e {
    fail Failure { message: "can't use the terminal: {e}" }
  }

  // If a signal stopped the program, it exits by that signal once main has returned.
  if received is some(signal) { Signals.exit_with_signal(signal) }
  ending
}

fn play(options: Options) -> ui.Ending {
  folder = choose_folder(options)
  io.make_folders(folder)
  _lock = io.lock("{folder}/", 0s) catch io.Error { reason: :busy, .. } {
    fail Failure { message: "this season is already being played in another terminal" }
  }

  file: Path = "{folder}/season.json"
  var state = load(file, options.seed)
  ending = run_on_screen(file, edit state)

  // After `q` has saved, another try could only fail when it's too late to ask.
  if state.app.save() == state.saved_by_quit { return ending }
  save_changes(file, edit state) catch e { fail Failure { message: "can't save the season: {e}" } }
  ending
}

fn main() -> u8 {
  options = cli.read<Options>("whales") catch e { return cli.report(e) }
  ending = play(options) catch e { return io.report(1, "whales: {e}") }
  match ending {
    :quit => 0
    :interrupted => 130  // as a shell reports Ctrl-C
  }
}
