// Types into the built program, PROGRAM, on a terminal of its own, and checks what it draws.
import exec
import io
import net
import settings
import tasks
import extra/tui

// Plays the program's output on `screen`, which is a terminal emulator, until that shows `text`.
fn wait_for(terminal: net.Conn, edit screen: tui.Pane, text: Str) {
  while not screen.frame(0).text().contains(text) {
    output = tasks.limit_waits(10s, () => terminal.next()) catch _ { none }
    _ = screen.push(output else panic("it didn't show {text}, but {screen.frame(0).text()}"))
  }
}

// Starts the game, and for each step, types its keys and waits for its text. Then it quits.
fn play(columns: tui.Dimension, rows: tui.Dimension, steps: [(Str, Str)]) {
  program = settings.program("PROGRAM") else panic("PROGRAM isn't set")
  options = exec.Start {
    input: :terminal,
    output: :terminal,
    rows,
    columns,
    settings: [exec.EnvVar { name: "XDG_STATE_HOME", value: "state" }],
    input_permit: exec.any_input(),
  }

  :started(child) = exec.start(program, options) else panic("it didn't start")
  terminal = Exec.stream(child, :input) else panic("it has no terminal")
  var screen = tui.Pane.new(columns, rows, 0)
  for (keys, text) in steps {
    terminal.add(keys.bytes)
    wait_for(terminal, edit screen, text)
  }

  // Read to the end, since it can't end while the terminal's buffer is full.
  terminal.add("q".bytes)
  while tasks.limit_waits(10s, () => terminal.next()) is not none {}
  if not exec.wait_for_end(child) is :exited(0) { panic("it didn't end cleanly") }
}

// The most work that a save can ask for: the longest trip with the most sources, nearly over, and
// with a change of depth on every tick.
fn longest_save() -> Text {
  entries = List.filled_by(1430, tick => {
    depth = if tick / 30 % 2 == 0 { 420 } else { 20 }
    `{"tick":` + "{tick}" + `,"order":{"steer":{"knots":2,"depth":` + "{depth}" + "}}}"
  })

  `{"season":{"seed":1,"grants":[9000,0,0,0,0],"kit":{"battery":2}},`
    + `"journal":{"tick":1430,"entries":[`
    + entries.join(",")
    + "]}}"
}

fn main() {
  play(80, 24, [("", "BRIEFING"), ("\r", "Speed 4 kn"), ("w", "Speed 6 kn")])
  play(80, 24, [("", "PAUSED"), ("ey", "REPLAY"), ("\r", "▸2 Glass Canyon")])

  io.save("state/whales/season.json", longest_save())
  play(250, 70, [
    ("", "Battery 0:01"),
    ("v", "★ loudest"),
    ("v4", "of 4:00"),
    ("v" + "\x1b[C".repeat(48), "4:00 of 4:00"),
    ("\t\t\t\t", "8 m deep"),
    ("v\r", "THE SEASON IS OVER"),
  ])

  play(250, 70, [
    ("", "r last replay"),
    ("r", "of 4:00"),
    ("v" + "\x1b[C".repeat(48), "4:00 of 4:00"),
    ("v\r", "THE SEASON IS OVER"),
  ])
}
