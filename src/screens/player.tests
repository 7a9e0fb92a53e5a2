// A player who presses keys and reads the screen, with no terminal.
import extra/term_ui as ui
import extra/tui { Frame }
import ../app { App, Save, restarted }
import ../geometry { ticks_per_minute }
import ../readback { Cell }
import ../replay { Replay }
import ../season
import ../sites { Site }
import ../station { Station }
import ../trip { Trip }
import ../view
import ../voyages

pub const up = "\x1b[A"
pub const down = "\x1b[B"
pub const left = "\x1b[D"
pub const right = "\x1b[C"

// At the fastest pace, the clock beats once in this much of a trip.
const fastest_beat = 30s

pub data Player { app: App, session: ui.Session }

// Ways to start

// This draws the view once, as the game does before its first key or beat.
pub fn Player.of(take app: App, size: (Int, Int) = (80, 24)) -> Player {
  var player = Player { app, session: ui.Session.new(size) }
  _ = player.screen()
  player
}

// Starts at the first dive of the season with seed 1.
pub fn Player.new(size: (Int, Int) = (80, 24)) -> Player {
  var game = App(1)
  game.dive()
  Player.of(game, size)
}

// Starts in port, after each expedition before this site has paid the grant.
pub fn Player.bound_for(site: Site, seed: u32, grant: season.Grant = 0) -> Player {
  Player.of(App.resume(Save { season: season.bound_for(site, seed, grant) }))
}

// Takes over a trip with its clock running. The season around it is a new one, with seed 1.
pub fn Player.aboard(trip: Trip, pressing: Str = "") -> Player {
  var game = App(1)
  game.scene = :below(Station(trip))
  var player = Player.of(game)
  _ = player.press(pressing)
  player
}

// Surfaces from a trip that's the next of this seed's season, and lets the replay play to its end.
pub fn Player.after_replay(trip: Trip, seed: u32) -> Player {
  paid = season.bound_for(trip.site, seed, grant: 0)
  var player = Player.of(App.resume(Save { season: paid, journal: trip.journal() }))
  _ = player.press("ey")
  _ = player.wait(trip.tick / ticks_per_minute + 1)
  player
}

// Keys and time. Each returns the screen that follows.

pub fn Player.press(edit self, keys: Str) -> Text {
  @session.send_keys(keys)
  @screen()
}

pub fn Player.escape(edit self) -> Text {
  @session.send_event(:key(:escape, :plain))
  @screen()
}

pub fn Player.wait(edit self, beats: Int) -> Text {
  for _ in 1..beats {
    @session.advance(station.beat)
    _ = @screen()
  }

  @session.advance(station.beat)
  @screen()
}

// Plays on until this time since the dive. The clock has to be at its fastest pace.
pub fn Player.until(edit self, time: Duration) -> Text {
  @wait((time - voyages.time_of(@trip())) / fastest_beat)
}

// Quits and starts again, and sets the fastest pace.
pub fn Player.restart(edit self) -> Text {
  @app = restarted(@app.save())
  @press("4")
}

// Stretches of play that several subjects share

// Marks the first voice, and runs across its bearing for a quarter of an hour.
pub fn Player.run_first_leg(edit self) -> Text {
  _ = @press("m4")
  @wait(30)
}

// Turns about, and runs back for as long.
pub fn Player.run_second_leg(edit self) -> Text {
  _ = @press(right.repeat(12))
  @wait(36)
}

// Makes "the turn" by its keys, at Nursery Bank with seed 3. It marks the first voice and runs
// west, presses these keys at 0:05, and turns south at 0:10.
pub fn Player.turning_after(keys: Str) -> Player {
  var player = Player.bound_for(:nursery_bank, seed: 3)
  _ = player.press("\rm4{left.repeat(6)}")
  _ = player.until(5m)
  _ = player.press(keys)
  _ = player.until(10m)
  _ = player.press(left.repeat(6))
  player
}

// Makes the turn, and plays on until 0:20.
pub fn Player.after_the_turn() -> Player {
  var player = Player.turning_after("")
  _ = player.until(20m)
  player
}

// Logs the guess after the turn, and charges at the whale until 0:25.
pub fn Player.after_a_charge() -> Player {
  var player = Player.after_the_turn()
  _ = player.press("l{right.repeat(8)}www")
  _ = player.until(25m)
  player
}

// Logs the guess after the turn, and surfaces at 0:25.
pub fn Player.at_nursery_replay() -> Player {
  var player = Player.after_the_turn()
  _ = player.press("l")
  _ = player.until(25m)
  _ = player.press("ey")
  player
}

// What the player sees, and the state behind it

pub fn Player.frame(edit self) -> Frame {
  @session.render((edit provider) => with ui.View = edit provider { view.show(edit @app) })
}

pub fn Player.screen(edit self) -> Text { @frame().text() }

// Returns all but the row of keys, with its colors, now and after each of these beats.
pub fn Player.watch(edit self, beats: Int) -> List<List<List<Cell>>> {
  var seen = List<List<List<Cell>>>()
  for beat in 0..=beats {
    if beat > 0 { @session.advance(station.beat) }
    seen.push(copy readback.cells(@frame())[..23])
  }

  seen
}

pub fn Player.trip(self) -> Trip {
  :below(current) = @app.scene else panic("there's no trip under way")
  current.trip
}

pub fn Player.replay(self) -> Replay {
  (:surfaced(replay) | :rewatching(replay)) = @app.scene else panic("there's no replay")
  replay
}

pub fn screen_of(trip: Trip) -> Text {
  var player = Player.aboard(trip)
  player.screen()
}

pub fn advice_on(screen: Str) -> Str { screen.lines()[22].trim() }

pub fn key_row(screen: Str) -> Str { screen.lines()[23].trim() }

// Reads the guess's speed off the screen, after the words that give its distance.
pub fn shown_knots(screen: Str, words: Str) -> F64 {
  rest = screen.cut_text("{words}, ").1?.cut_text(" at ").1 else panic("it doesn't say {words}")
  rest.cut(' ').0.to_float() else panic("it's no number")
}

// Reads the grid's step off the screen, in kilometers.
pub fn shown_grid(screen: Str) -> F64 {
  screen.cut_text("grid ").1?.cut_text(" km").0.to_float() else panic("the grid has no label")
}

// Reads the dollars that follow some words on the screen.
pub fn dollars_after(screen: Str, words: Str) -> Int {
  rest = screen.cut_text(words).1?.cut('$').1 else panic("there's no amount after {words}")
  rest.words().first()?.replace(",", "").to_int() else panic("it's no number")
}
