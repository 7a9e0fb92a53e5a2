// The commander's station during a trip: its controls, and what they do. It doesn't draw anything.
import ./boat { Nudge }
import ./trip { Trip }
import ./geometry

// The clock beats ten times in each real second.
pub const beat = 100ms

// `rate` is how many times faster than life it runs.
pub table Pace | rate: Int {
  slow         | 10
  steady       | 30
  fast         | 100
  fastest      | 300
}

// A beat adds the pace's rate to `progress`, and a tick takes this much off.
const progress_per_tick = 10 * geometry.seconds_per_tick

pub type Station {
  pub readonly trip: Trip,
  pub readonly pace: Pace = :steady,
  pub readonly is_paused: Bool = false,
  progress: Int = 0,
}

pub fn Station.new(take trip: Trip) -> Station { Station { trip } }

pub fn Station.on_beat(edit self) {
  if @is_paused { return }
  @progress += @pace.rate
  while @progress >= progress_per_tick {
    @progress -= progress_per_tick
    @trip.advance()
  }
}

pub fn Station.set_pace(edit self, pace: Pace) {
  @pace = pace
  @is_paused = false
}

pub fn Station.toggle_pause(edit self) { @is_paused = not @is_paused }

pub fn Station.nudge(edit self, nudge: Nudge) {
  @trip.obey(:steer(@trip.boat.ordered.nudged(nudge)))
}
