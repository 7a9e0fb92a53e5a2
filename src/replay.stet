// The playback of a finished trip, with the truth in it.
import ./depths_controls { DepthsControls }
import ./geometry { ticks_per_minute }
import ./sonar { Listener }
import ./sound { Field }
import ./soundings { Row }
import ./trip { Trip, Truth }
import ./pay

const ticks_per_beat = ticks_per_minute

// What's chosen on the DEPTHS page. `source` is a place in the report.
pub data Choice { cursor: Row, source: Size }

pub type Replay {
  pub readonly trip: Trip,
  pub readonly truths: List<Truth>,
  pub readonly tick: Size = 0,
  pub readonly is_playing: Bool = true,
  // This is none while DEPTHS is closed.
  pub readonly choice: Choice? = none,
}
  claim @trip.is_over

// Returns none if the trip isn't over.
pub fn Replay.of(finished: Trip) -> Replay? {
  Replay { trip: finished, truths: try finished.truth() }
}

pub fn Replay.on_beat(edit self) {
  if not @is_playing { return }
  @tick = min(@tick + ticks_per_beat, @trip.tick)
  @is_playing = @tick < @trip.tick
}

// Moves forward or back, and stops there.
pub fn Replay.skip(edit self, minutes: Int) {
  @tick = (@tick + minutes * ticks_per_minute).clamp(0, @trip.tick)
  @is_playing = false
}

// At the end, this plays it again.
pub fn Replay.toggle(edit self) {
  if @tick == @trip.tick { @tick = 0 }
  @is_playing = not @is_playing
}

pub fn Replay.open_depths(edit self) {
  @is_playing = false
  @choice = Choice { cursor: soundings.row_of(@trip.helms[@tick].depth), source: 0 }
}

pub Replay is DepthsControls {
  fn move_cursor(edit self, places: Int) {
    edit choice = @choice else return
    choice.cursor = soundings.moved(choice.cursor, places)
  }

  fn select_next(edit self, places: Int) {
    edit choice = @choice else return
    choice.source = (choice.source + places).floor_mod(@truths.size)
  }

  fn close_depths(edit self) { @choice = none }
}

// Why a source was or wasn't on the display.
pub table Hearing | text: Str {
  heard           | "heard"
  silent          | "silent"
  drowned         | "drowned"
  out_of_reach    | "out of reach"
}

// Returns how things stood with this source at the replay's time.
pub fn Replay.hearing(self, truth: Truth) -> Hearing {
  if @trip.logbook.traces.any(heard => heard.voice == truth.voice and heard.bearing.tick == @tick) {
    return :heard
  }

  call = truth.activity[@tick].call else return :silent
  stopped = Listener {
    tick: @tick,
    position: @trip.wake[@tick],
    noise: @trip.noise_at(0),
    blur: @trip.kit.blur(),
  }

  field = Field(@trip.ocean, @trip.helms[@tick].depth)
  if sonar.strength_of(call, stopped, field) >= 0.0 { :drowned } else { :out_of_reach }
}

pub fn Replay.earnings(self) -> Size {
  claim result == pay.earnings(@trip)

  pay.earnings(@trip) else panic("the trip is over")
}
