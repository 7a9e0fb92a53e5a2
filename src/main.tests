// These tests run the real main on a simulated machine. Time is simulated too.
import json
import sim
import tasks
import unix
import extra/tui
import server/scenarios {
  HostProcess, becomes_true, read_file, run_command, start_command, write_file,
}
import ./app { Save }
import ./boat { Helm }
import ./kit
import ./readback
import ./station { Station }
import ./voyages { sail, sail_on }

const file = "game/season.json"

const question = "Not saved. Quit anyway?"
const changed = "Not saved: something else changed the save file. Move it away to save."

// Playing and watching

fn start() -> HostProcess { start_command("--folder game --seed 1", has_terminal: true) }

// Types the keys, and waits for the screen to show the text.
fn press(game: HostProcess, keys: Str, expected: Str) {
  game.type_text(keys)
  expect becomes_true(1s, () => screen(game).contains(expected))
}

fn quit(game: HostProcess) {
  game.type_text("q")
  expect game.wait_for_exit(1s) == 0 and has_left_the_screen(game)
}

type Exit = quit | interrupt | hangup | crash

fn screen(game: HostProcess) -> Text {
  var pane = tui.Pane.new(80, 24, 0)
  _ = pane.push(game.terminal_output().bytes)
  pane.frame(0).text()
}

fn has_left_the_screen(game: HostProcess) -> Bool { game.terminal_output().contains("\x1b[?1049l") }

fn has_shown_replay(game: HostProcess) -> Bool { game.terminal_output().contains("REPLAY") }

// Returns the screen as it was when the replay had first been painted.
fn first_replay_screen(game: HostProcess) -> Text {
  var pane = tui.Pane.new(80, 24, 0)
  for update in game.terminal_output().split_text("\x1b[?2026l") {
    _ = pane.push(update.bytes)
    if pane.frame(0).text().contains("REPLAY") { break }
  }

  pane.frame(0).text()
}

// Waits for a replay of 25 minutes to end, and returns all but its row of keys.
fn end_of_replay(game: HostProcess) -> List<Text> {
  expect becomes_true(3s, () => screen(game).contains("0:25 of 0:25"))
  screen(game).lines()[..23].map(line => copy line)
}

// Saves to start from, and the disk

const one_trip = `{"season":{"seed":1,"grants":[5000]}}`
const two_trips = `{"season":{"seed":3,"grants":[3000,3000]}}`
const other_season = `{"season":{"seed":9,"grants":[100]}}`

const earlier_save =
  `{"season":{"seed":1,"grants":[],"kit":{"hydrophones":0,"propeller":0,"battery":0}},`
    + `"journal":{"tick":30,"entries":[`
    + `{"tick":0,"order":{"mark":{"species":"humpback","pitch":300}}},`
    + `{"tick":30,"order":{"steer":{"course":15,"knots":4,"depth":60}}},`
    + `{"tick":30,"order":{"log":[{"species":"humpback","pitch":300},`
    + `{"tick":30,"position":{"east":-1485.8345080231736,"north":-506.47619814489565},`
    + `"velocity":{"east":-0.804405842861618,"north":12.828355482033656}}]}},`
    + `{"tick":30,"order":{"drop_old_bearings":{"species":"humpback","pitch":300}}},`
    + `{"tick":30,"order":"surface"}]}}`

// The save of a first trip that has run west until this time, with its first voice marked.
fn save_after(time: Duration) -> Text {
  trip = sail(:nursery_bank, 3, [(0m, Helm { course: 270 })], until: time)
  json.encode(Save { season: App(3).season, journal: trip.journal() })
}

fn read_save() -> Save {
  json.decode_saved<Save>(read_file(file) else panic("there's no save"))
}

fn fill_disk() { scenarios.main_host().edit_disk(disk => disk.free_bytes = 0) }

fn free_disk() {
  scenarios.main_host().edit_disk(disk => disk.free_bytes = 1 << 30)
}

// Starting

test "the game says so if there's no terminal" with scenarios {
  scenarios.run(main, autostart: false, () => {
    ran = run_command("--folder game")
    expect ran.exit_code == 1 and ran.stderr.contains("can't use the terminal")
  })
}

test "with no home and no --folder, the game asks where to save" with scenarios {
  scenarios.run(main, autostart: false, () => {
    ran = run_command("")
    expect ran.exit_code == 1
    expect ran.stderr == "whales: HOME isn't set, so say where to save with --folder\n"
  })
}

test "a second copy can't play the same season" with scenarios {
  scenarios.run(main, autostart: false, () => {
    first = start()
    press(first, "\rey\r", "▸2")
    second = start()
    expect second.wait_for_exit(1s) == 1
      and second.terminal_output().contains("already being played")
    quit(first)
    press(start(), "", "▸2")
  })
}

test "a file that isn't a fair season is left alone" with scenarios {
  contents = each(
    "shopping list",
    `{"season":{"seed":1,"grants":[100],"kit":{"battery":1}}}`,
    `{"season":{"seed":1,"grants":[0,0,0,0,0,0,0]}}`,
    `{"season":{"seed":1,"grants":[0,0,0,0,0,0]},"journal":{"tick":0,"entries":[]}}`,
    // The first has a last trip before any was paid, and the second one that's a tick short.
    `{"season":{"seed":1,"last_trip":{"kit":{},"journal":{"tick":1080,"entries":[]}}}}`,
    `{"season":{"seed":1,"grants":[0],"last_trip":{"kit":{},"journal":{"tick":1079,"entries":[]}}}}`,
  )

  scenarios.run(main, autostart: false, files: [(file, contents)], () => {
    game = start()
    expect game.wait_for_exit(1s) == 1 and game.terminal_output().contains("left alone")
    expect read_file(file) == contents
  })
}

// Saves from earlier versions

test "an earlier version's save, with every kind of order, is resumed and paid" with scenarios {
  scenarios.run(main, autostart: false, files: [(file, earlier_save)], () => {
    game = start()
    press(game, "", " km off")
    press(game, "\r", "▸2")
    press(game, "r", " km off")
    quit(game)
  })
}

test "a save from before DEPTHS has its page filled in, and q there keeps it" with scenarios {
  old_save = `{"season":{"seed":3,"grants":[0,0,0,0]},"journal":{"tick":90,"entries":[`
    + `{"tick":0,"order":{"steer":{"knots":2,"depth":420}}}]}}`
  scenarios.run(main, autostart: false, files: [(file, old_save)], () => {
    first = start()
    press(first, "v", "DEPTHS")
    before = screen(first)
    expect readback.depths_with(before, "★") == [80, 100, 340, 380]
    quit(first)

    second = start()
    press(second, "v", "DEPTHS")
    expect screen(second) == before
  })
}

test "a save from before r keeps its funds, and has no last replay until the next trip's"
    with scenarios {
  old_save =
    `{"season":{"seed":3,"grants":[3000,3000],"kit":{"hydrophones":0,"propeller":0,"battery":0}}}`
  scenarios.run(main, autostart: false, files: [(file, old_save)], () => {
    game = start()
    press(game, "", "$6,000 to spend")
    expect not screen(game).contains("r last replay")
    press(game, "r\rey\r", "r last replay")
    press(game, "r", "REPLAY")
    expect screen(game).contains("The Ice Edge")
  })
}

// Stopping, and coming back

test "a trip that's quit comes back paused, just as it was" with scenarios {
  scenarios.run(main, autostart: false, () => {
    first = start()
    press(first, "\rmdd4", "×300")
    _ = tasks.sleep(600ms)
    press(first, "2 ", "PAUSED")
    before = screen(first)
    quit(first)

    second = start()
    press(second, "", "PAUSED")
    expect screen(second) == before and before.contains("Guess")
  })
}

test "a new season that's quit before its first dive keeps its seed" with scenarios {
  scenarios.run(main, autostart: false, () => {
    first = start()
    press(first, "", "BRIEFING")
    quit(first)

    second = start_command("--folder game", has_terminal: true)
    press(second, "\r", "LISTENING")
    quit(second)
    expect read_save().season.seed == 1
  })
}

test "a signal saves the trip, and Ctrl-C isn't a success" with scenarios {
  scenarios.run(main, autostart: false, () => {
    first = start()
    press(first, "\r w", "4→6 kn")
    first.signal(each(:term, :hup))
    expect first.wait_for_exit(1s) is not none and has_left_the_screen(first)

    second = start()
    press(second, "", "4→6 kn")
    press(second, "w", "4→8 kn")
    second.type_text("\x03")
    expect second.wait_for_exit(1s) == 130
    press(start(), "", "4→8 kn")
  })
}

test "a kill during a trip loses no order that's over two seconds old" with scenarios {
  scenarios.run(main, autostart: false, () => {
    first = start()
    press(first, "\r ", "PAUSED")
    _ = tasks.sleep(each(0ms, 1s, 2100ms))
    press(first, "w", "4→6 kn")
    _ = tasks.sleep(2050ms)
    first.signal(:kill)
    _ = first.wait_for_exit(1s)
    press(start(), "", "4→6 kn")
  })
}

test "however the game ends, in any scene, the file has the season and its trip" with scenarios {
  (keys, shown, trips_paid, has_trip) = each(
    ("", "BRIEFING", 0, false),
    ("?", "HOW TO PLAY", 0, false),
    ("\r", "LISTENING", 0, true),
    ("\re", "Surface,", 0, true),
    ("\rey", "REPLAY", 0, true),
    ("\rey\r", "▸2", 1, false),
    ("\rey\rr", "Enter return to port", 1, false),
    ("\rey\r\r", "LISTENING", 1, true),
  )

  scenarios.run(main, autostart: false, () => {
    game = start()
    press(game, keys, shown)
    match each(Exit.all) {
      :quit => game.type_text("q")
      :interrupt => game.type_text("\x03")
      :hangup => game.signal(:hup)
      :crash => {
        _ = tasks.sleep(2050ms)
        game.signal(:kill)
      }
    }

    expect game.wait_for_exit(1s) is not none
    save = read_save()
    expect save.season.seed == 1 and save.season.grants.size == trips_paid
    expect (save.journal is not none) == has_trip
    expect (save.season.last_trip is not none) == (trips_paid > 0)
  })
}

test "the last replay is there another day, and a quit during it comes back to port"
    with scenarios {
  var station = Station(voyages.turn(20m))
  station.log_guess()
  var trip = station.trip
  sail_on(edit trip, until: 25m)
  saved = json.encode(Save { season: App(3).season, journal: trip.journal() })
  scenarios.run(main, autostart: false, files: [(file, saved)], () => {
    first = start()
    press(first, "ey", "REPLAY")
    seen = end_of_replay(first)
    expect screen(first).contains("17 m off")
    press(first, "\r", "r last replay")
    quit(first)

    for _ in 0..2 {
      later = start()
      press(later, "", "$1,500 to spend")
      press(later, "r", "REPLAY")
      expect first_replay_screen(later).contains("0:00 of 0:25") and end_of_replay(later) == seen
      quit(later)
    }
  })
}

// A trip's end, which is saved before its replay is seen

// A trip ends by surfacing, or by a flat battery. These are the time of its save, and the keys.
const endings: List<(Duration, Text)> = [(10m, "ey"), (179m, "4")]

// Kills the game the moment that its replay appears, or after two seconds.
fn kill_at_replay(game: HostProcess) {
  for _ in 0..2000 {
    if has_shown_replay(game) { break }
    _ = tasks.sleep(1ms)
  }

  game.signal(:kill)
  _ = game.wait_for_exit(1m)
}

fn has_saved_the_end() -> Bool {
  (App.resume(read_save()) catch _ { panic("it's a fair save") }).scene is :surfaced(_)
}

test "a kill during the replay neither loses the trip nor pays it twice" with scenarios {
  scenarios.run(main, autostart: false, () => {
    first = start()
    press(first, "\rey", "REPLAY")
    _ = tasks.sleep(3s)
    first.signal(:kill)
    _ = first.wait_for_exit(1s)

    second = start()
    press(second, "", "REPLAY")
    press(second, "\r", "▸2")
    quit(second)
    press(start(), "", "▸2")
  })
}

test "a kill as the replay appears comes back to the replay, which pays once" with scenarios {
  (time, keys) = each(endings)
  scenarios.run(main, autostart: false, files: [(file, save_after(time))], () => {
    first = start()
    press(first, "", "PAUSED")
    first.type_text(keys)
    kill_at_replay(first)
    expect has_shown_replay(first)

    second = start()
    press(second, "", "REPLAY")
    press(second, "\r", "▸2")
    quit(second)
    expect read_save().season.grants.size == 1 and read_save().journal is none
  })
}

test "whatever fails, a replay is first seen with its trip's end saved, or says it isn't"
    with scenarios {
  (time, keys) = each(endings)
  scenarios.run(main, autostart: false, files: [(file, save_after(time))], () => {
    game = start()
    press(game, "", "PAUSED")
    simulate(() => {
      game.type_text(keys)
      kill_at_replay(game)
    })

    if has_shown_replay(game) {
      first = first_replay_screen(game)
      expect first.contains(" 0:00 of ") and (has_saved_the_end() or first.contains("Not saved"))
    }
  })
}

test "a trip's first replay waits for a slow disk" with scenarios {
  (time, keys) = each(endings)
  scenarios.run(main, autostart: false, files: [(file, save_after(time))], () => {
    game = start()
    press(game, "", "PAUSED")
    scenarios.main_host().edit_disk(disk => _ = disk.stall("game"))
    game.type_text(keys)
    _ = tasks.sleep(5s)
    expect not has_shown_replay(game)

    scenarios.main_host().edit_disk(disk => _ = disk.stall(none))
    press(game, "", "REPLAY")
    expect has_saved_the_end() and not game.terminal_output().contains("Not saved")
  })
}

// A disk that fails

test "a full disk is reported, and the save is tried again" with scenarios {
  scenarios.run(main, autostart: false, () => {
    game = start()
    press(game, "", "BRIEFING")
    fill_disk()
    press(game, "\rey\r", "▸2")
    expect becomes_true(3s, () => screen(game).contains("Not saved"))

    free_disk()
    expect becomes_true(3s, () => not screen(game).contains("Not saved"))
    expect read_file(file) is not none
  })
}

test "whatever fails during a save, the season is the old one or the new one" with scenarios {
  scenarios.run(main, autostart: false, files: [(file, one_trip)], () => {
    simulate(() => {
      game = start()
      game.type_text("3qy")
      _ = game.wait_for_exit(1m)
    })

    season = read_save().season
    expect season.grants == [5000] and (season.funds(), season.kit.battery) is (5000, 0) | (3000, 1)
  })
}

test "a write that fails at any point isn't mistaken for something else's" with scenarios {
  scenarios.run(main, autostart: false, files: [(file, two_trips)], () => {
    game = start()
    press(game, "1", "Hydrophones upgraded")
    simulate(only: [:error], () => {
      game.type_text("q")
      _ = game.wait_for_exit(1m)
    })

    if game.exit_code() is not none { return }
    press(game, "n3", "Battery upgraded")
    quit(game)
    expect read_save().season.kit == kit.Kit { hydrophones: 1, battery: 1 }
  })
}

test "a signal at any point of a save still leaves the season saved" with scenarios {
  scenarios.run(main, autostart: false, files: [(file, two_trips)], () => {
    game = start()
    press(game, "1", "Hydrophones upgraded")
    operation = each(1..=20)
    (_, signaled) =
      sim.pause_at_file_operation(operation, 1s, () => tasks.sleep(3s), _ => game.signal(:term))
    if operation == 20 { expect signaled is none }  // So no operation is left out.
    if signaled is none { return }
    expect game.wait_for_exit(5s) is not none and read_save().season.kit.hydrophones == 1
    expect not game.terminal_output().contains("can't save")
  })
}

// The question before a quit that can't save

test "q doesn't ask on a full disk if there's nothing to lose" with scenarios {
  scenarios.run(main, autostart: false, files: [(file, save_after(10m))], () => {
    game = start()
    press(game, "", "PAUSED")
    fill_disk()
    quit(game)
  })
}

test "a quit that can't save says so, and keeps the last save" with scenarios {
  scenarios.run(main, autostart: false, files: [(file, earlier_save)], () => {
    game = start()
    press(game, "", "REPLAY")
    fill_disk()
    press(game, "\r", "▸2")
    press(game, "q", question)
    game.type_text("y")
    expect game.wait_for_exit(1s) == 1 and game.terminal_output().contains("can't save the season")
    expect read_file(file) == earlier_save
  })
}

test "q asks before it loses a finished trip, and quits once it can save" with scenarios {
  scenarios.run(main, autostart: false, files: [(file, save_after(10m))], () => {
    game = start()
    press(game, "", "Battery 2:50")
    fill_disk()
    press(game, "ey", "REPLAY")
    expect screen(game).contains("Not saved")
    press(game, "\rq", question)
    press(game, "n", "Enter dive")
    expect screen(game).contains("▸2 Glass Canyon") and not screen(game).contains(question)

    press(game, "q", question)
    free_disk()
    quit(game)
    press(start(), "", "▸2 Glass Canyon")
  })
}

test "q can be taken back at the question before surfacing, or insisted on" with scenarios {
  saved = save_after(10m)
  scenarios.run(main, autostart: false, files: [(file, saved)], () => {
    game = start()
    press(game, "", "Battery 2:50")
    fill_disk()
    press(game, " weq", question)
    _ = tasks.sleep(5s)
    expect screen(game).contains(question) and screen(game).contains("Battery 2:50")
    press(game, "\x1b", "Surface, and end this expedition?")
    expect screen(game).contains("Not saved") and not screen(game).contains(question)

    press(game, "q", question)
    game.type_text(each("y", "\x03"))
    expect game.wait_for_exit(1s) == 1 and game.terminal_output().contains("can't save the season")
    expect read_file(file) == saved
  })
}

test "Esc at the quit's question goes back to DEPTHS" with scenarios {
  scenarios.run(main, autostart: false, () => {
    game = start()
    press(game, "", "BRIEFING")
    fill_disk()
    press(game, "\rv", "DEPTHS")
    press(game, "q", "Quit anyway?")
    press(game, "\x1b", "choose a depth")
  })
}

type Answer = no | escape | retry | yes | yes_with_room

test "on any screen, a q that can't save stops the game until it's answered" with scenarios {
  (keys, columns, shown) = each(
    ("", 80, "BRIEFING"),
    ("?", 80, "HOW TO PLAY"),
    ("\r4", 80, "LISTENING"),
    ("\r4e", 80, "Surface,"),
    ("\r4ey", 80, "REPLAY"),
    ("\r4ey\rr", 80, "Enter return to port"),
    ("\r4", 60, "at least 80 by 24"),
    ("\rey\r".repeat(6)[..], 80, "THE SEASON IS OVER"),
  )

  scenarios.run(main, autostart: false, () => {
    game = start()
    press(game, "", "BRIEFING")
    fill_disk()
    press(game, keys, "")
    game.resize(columns, 24)
    press(game, "", shown)
    press(game, "q", question)

    // Neither time, nor another key, nor a second q that fails changes anything.
    asking = screen(game)
    game.type_text("\r?we1 \t\x1b[Cq")
    expect game.wait_for_exit(3s) is none and screen(game) == asking

    answer = each(Answer.all)
    if answer is :retry | :yes_with_room { free_disk() }
    match answer {
      :no | :escape => {
        game.type_text(if answer is :no { "n" } else { "\x1b" })
        expect game.wait_for_exit(1s) is none
        expect screen(game).contains(shown) and not screen(game).contains(question)
      }
      :retry | :yes_with_room => {
        game.type_text(if answer is :retry { "q" } else { "y" })
        expect game.wait_for_exit(1s) == 0 and read_save().season.seed == 1
      }
      :yes => {
        game.type_text("y")
        expect game.wait_for_exit(1s) == 1 and read_file(file) is none
        expect game.terminal_output().contains("can't save the season")
      }
    }
  })
}

test "Ctrl-C and signals don't ask, and don't wait for an answer" with scenarios {
  scenarios.run(main, autostart: false, () => {
    game = start()
    press(game, "", "BRIEFING")
    fill_disk()
    (keys, shown) = each(("\r", "LISTENING"), ("\rq", question))
    press(game, keys, shown)
    match each(none, some(unix.SignalKind.term), some(:hup)) {
      some(signal) => game.signal(signal)
      none => game.type_text("\x03")
    }

    expect game.wait_for_exit(1s) is not none and has_left_the_screen(game)
    expect game.terminal_output().contains(question) == (shown == question)
  })
}

test "whatever fails, q either saves the play or asks" with scenarios {
  scenarios.run(main, autostart: false, files: [(file, one_trip)], () => {
    game = start()
    press(game, "3", "Battery upgraded")
    simulate(only: [:error], () => {
      game.type_text("q")
      _ = game.wait_for_exit(1m)
    })

    if game.exit_code() is none {
      expect screen(game).contains(question)
    } else {
      expect game.exit_code() == 0 and read_save().season.kit.battery == 1
    }
  })
}

test "a beat that falls due while q is saving can't add play that's then lost" with scenarios {
  scenarios.run(main, autostart: false, () => {
    game = start()
    press(game, "\r4", "×300")
    scenarios.main_host().edit_disk(disk => _ = disk.stall("game"))
    game.type_text("q")
    _ = tasks.sleep(1s)
    simulate(only: [:error], () => {
      scenarios.main_host().edit_disk(disk => _ = disk.stall(none))
      _ = game.wait_for_exit(1s)
    })

    expect game.exit_code() == 0 or (game.exit_code() is none and screen(game).contains(question))
  })
}

// A file that something else deletes or replaces

test "a save that's deleted in port is written again, by q or by the next save" with scenarios {
  scenarios.run(main, autostart: false, files: [(file, two_trips)], () => {
    game = start()
    press(game, "", "$6,000 to spend")
    scenarios.remove_file(file)
    if each(true, false) { quit(game) } else { _ = tasks.sleep(2050ms) }
    expect read_save().season.grants == [3000, 3000]
    expect not game.terminal_output().contains("Not saved")
  })
}

test "q asks if the save's whole folder is gone" with scenarios {
  scenarios.run(main, autostart: false, files: [(file, two_trips)], () => {
    game = start()
    press(game, "", "$6,000 to spend")
    scenarios.remove_file(file)
    scenarios.main_host().edit_disk(disk => _ = disk.folders.swap_remove("game"))
    press(game, "q", question)
  })
}

test "something that isn't a file is left alone in the save's place" with scenarios {
  scenarios.run(main, autostart: false, files: [(file, two_trips)], () => {
    game = start()
    press(game, "", "$6,000 to spend")
    scenarios.remove_file(file)
    write_file("{file}/inside", other_season)
    press(game, "q", question)
    expect screen(game).contains(changed) and read_file("{file}/inside") == other_season
  })
}

// Starts on `two_trips`, puts another season in its place, and buys hydrophones.
fn start_and_replace() -> HostProcess {
  game = start()
  press(game, "", "$6,000 to spend")
  write_file(file, other_season)
  press(game, "1", "Hydrophones upgraded")
  expect becomes_true(2050ms, () => screen(game).contains(changed))
  game
}

test "a season that's restored during play is left alone, however the game ends" with scenarios {
  scenarios.run(main, autostart: false, files: [(file, two_trips)], () => {
    game = start_and_replace()
    press(game, "q", question)
    game.type_text(each("y", "\x03"))
    expect game.wait_for_exit(1s) == 1 and read_file(file) == other_season
  })
}

test "once a foreign file is moved away, the game's own season is saved" with scenarios {
  scenarios.run(main, autostart: false, files: [(file, two_trips)], () => {
    game = start_and_replace()
    scenarios.remove_file(file)
    expect becomes_true(2050ms, () => not screen(game).contains("Not saved"))
    expect read_save().season.grants == [3000, 3000] and read_save().season.kit.hydrophones == 1
  })
}

// The game looks again once its new file is on the disk. Only the rename comes after that.
test "a season that's restored while a save is being written is left alone" with scenarios {
  scenarios.run(main, autostart: false, files: [(file, two_trips)], () => {
    game = start()
    press(game, "1", "Hydrophones upgraded")
    (_, restored) = sim.pause_at_file_operation(
      each(1..=10),
      1s,
      () => press(game, "q", question),
      _ => write_file(file, other_season),
    )
    expect restored is not none and read_file(file) == other_season
    expect screen(game).contains(changed)
  })
}

// What can happen between two tries at saving. `put_back` is the last that the game read or wrote.
type Meddling = play | delete | other | empty | first_save | put_back | wait

// The file as the test last left it, what the game last read or wrote, and the orders given so far.
data Watch { left: Text?, own: Text, orders: Int = 0 }

fn Watch.look(edit self) {
  if read_file(file) is some(found) and found != @left { (@own, @left) = (copy found, found) }
}

fn Watch.put(edit self, contents: Text?) {
  if contents is some(text) { write_file(file, text) } else { scenarios.remove_file(file) }
  @left = contents
}

fn Watch.is_foreign(self) -> Bool { @left is not none and @left != @own }

// After a try at saving, a foreign file is as it was, and any other has all the play.
fn Watch.expect_tried(self) {
  if @is_foreign() {
    expect read_file(file) == @left
  } else {
    expect read_file(file) is not none and read_save().journal?.entries.size == @orders
  }
}

test "whatever is done to the file, each try saves the season or leaves a foreign file alone" (
  steps: [Meddling; 6],
  exit: Exit,
) with scenarios {
  first_save = `{"season":{"seed":3},"journal":{"tick":0,"entries":[]}}`
  scenarios.run(main, autostart: false, files: [(file, first_save)], () => {
    game = start()
    press(game, "", "PAUSED")
    var watch = Watch { left: first_save, own: first_save }
    for step in steps {
      match step {
        :play => {
          watch.orders += 1
          press(game, "d", "→{(15 * watch.orders).zero_pad(3)}°")
        }
        :delete => watch.put(none)
        :other => watch.put(other_season)
        :empty => watch.put("")
        :first_save => watch.put(first_save)
        :put_back => watch.put(copy watch.own)
        :wait => {
          _ = tasks.sleep(2050ms)
          watch.expect_tried()
          expect screen(game).contains(changed) == watch.is_foreign()
        }
      }

      watch.look()
    }

    match exit {
      :quit => if watch.is_foreign() { press(game, "q", question) } else { quit(game) }
      :interrupt => game.type_text("\x03")
      :hangup => game.signal(:hup)
      :crash => {
        _ = tasks.sleep(2050ms)
        game.signal(:kill)
      }
    }

    _ = game.wait_for_exit(1s)
    watch.expect_tried()
  })
}
