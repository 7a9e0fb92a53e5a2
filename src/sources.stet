// The things in the water that make sounds: whales, and a passing ship.
import math { tau }
import random { Rng }
import ./boat { Helm }
import ./geometry { Point, Track, knot, step, ticks_per_minute }

// `level` is in decibels, `pitch` is the lowest in hertz, and `dive` is how many meters it rises
// and sinks around its usual depth. `call` and `rest` are typical lengths in ticks.
pub table Species | title: Str | sound: Str | level: F64 | pitch: Int | knots: F64 | dive: F64
    | call: Int | rest: Int {
  humpback  | "humpback"     | "song"   | 147.0 | 300  | 2.0  | 15.0 | 24 | 8
  fin       | "fin whale"    | "pulses" | 149.0 | 20   | 3.4  | 20.0 | 3  | 3
  blue      | "blue whale"   | "moans"  | 151.0 | 12   | 3.0  | 30.0 | 6  | 9
  bowhead   | "bowhead"      | "wails"  | 145.0 | 150  | 1.8  | 20.0 | 12 | 10
  sperm     | "sperm whale"  | "clicks" | 147.0 | 2400 | 2.6  | 70.0 | 20 | 10
  beaked    | "beaked whale" | "chirps" | 142.0 | 9000 | 2.2  | 40.0 | 8  | 12
  freighter | "freighter"    | "engine" | 150.0 | 60   | 10.0 | 0.0  | 1  | 0
}

pub fn Species.is_whale(self) -> Bool { self is not :freighter }

// What a listener can tell from a sound alone. No two sources on one trip have the same voice.
pub data Voice { species: Species, pitch: Int }

// A whale is disturbed by a propeller that reaches it louder than this, in decibels, and by a boat
// under power that's closer than `personal_space`, in meters.
const tolerance = 18.0
const personal_space = 150.0

// It puts up with that for this many ticks, and then cries out and flees in silence.
const patience = 4
const cry_ticks = 6
const flight_ticks = 15 * ticks_per_minute
pub const flight_knots = 7.0
const cry_boost = 12.0

const dive_period = 25.0 * F64(ticks_per_minute)

pub fn is_disturbing(helm: Helm, propeller: F64, distance: F64, loss: F64) -> Bool {
  claim if helm.knots <= 2 { not result }
  claim if helm.knots > 2 and distance < 150.0 { result }

  not helm.is_drifting() and (propeller - loss > tolerance or distance < personal_space)
}

// One sound that's being made.
pub data Call { voice: Voice, position: Point, depth: F64, level: F64, is_alarm: Bool }

// `turn_at` is the tick at which a whale picks a new course of its own accord.
pub data Plan { voice: Voice, position: Point, course: F64, usual_depth: F64, turn_at: Int? = none }

pub type Source {
  pub readonly voice: Voice,
  pub readonly position: Point,
  pub readonly depth: F64,
  pub readonly was_disturbed: Bool = false,
  course: F64,
  knots: F64,
  usual_depth: F64,
  dive_phase: F64,
  turn_at: Int?,
  is_calling: Bool = true,
  // The ticks until it starts or stops calling.
  breath: Int,
  unease: Int = 0,
  flight_left: Int = 0,
  // Its own generator, so that what it does never depends on what the boat heard.
  rng: Rng,
}

pub fn Source.new(plan: Plan, seed: Int) -> Source {
  var rng = random.new(seed)
  species = plan.voice.species
  dive_phase = rng.float() * tau
  Source {
    voice: plan.voice,
    position: plan.position,
    depth: plan.usual_depth + species.dive * dive_phase.sin(),
    course: plan.course,
    knots: species.knots * (0.85 + 0.3 * rng.float()),
    usual_depth: plan.usual_depth,
    dive_phase,
    turn_at: plan.turn_at,
    breath: species.call,
    rng,
  }
}

pub fn Source.is_fleeing(self) -> Bool { @flight_left > 0 }

pub fn Source.velocity(self) -> Point {
  step(@course, knot * if @is_fleeing() { flight_knots } else { @knots })
}

pub fn Source.track(self, tick: Size) -> Track {
  Track { tick, position: @position, velocity: @velocity() }
}

// Returns the sound that it's making, or none if it's silent.
pub fn Source.call(self) -> Call? {
  claim if result is some(call) {
    call.voice == @voice and identical(call.position, @position) and identical(call.depth, @depth)
  }

  // A calm source sounds just while it's calling, at its species' level, which is what WATER shows.
  claim if not @is_fleeing() {
    (result is not none) == @is_calling
      and if result is some(call) { not call.is_alarm and call.level == @voice.species.level }
  }

  is_alarm = @flight_left > flight_ticks - cry_ticks
  if not is_alarm and (@is_fleeing() or not @is_calling) { return none }
  level = @voice.species.level + if is_alarm { cry_boost } else { 0.0 }
  Call { voice: @voice, position: @position, depth: @depth, level, is_alarm }
}

// Swims on to this tick.
pub fn Source.advance(edit self, tick: Int) {
  claim @was_disturbed == old @was_disturbed

  @position = @position.plus(@velocity())
  @depth = @usual_depth + @voice.species.dive * (@dive_phase + tau * F64(tick) / dive_period).sin()
  if @is_fleeing() { @flight_left -= 1 }
  if @turn_at == tick {
    side = if @rng.chance(0.5) { 1.0 } else { -1.0 }
    @course += side * (35.0 + 35.0 * @rng.float())
  }

  @breathe()
}

fn Source.breathe(edit self) {
  species = @voice.species
  @breath -= 1
  if @breath > 0 or species.rest == 0 { return }
  @is_calling = not @is_calling
  typical = if @is_calling { species.call } else { species.rest }
  @breath = @rng.between(typical - typical / 3, typical + typical / 3)
}

// Reacts to one tick of the boat's presence.
pub fn Source.notice(edit self, boat_position: Point, is_bothered: Bool) {
  claim if not is_bothered { @was_disturbed == old @was_disturbed }

  if not is_bothered or not @voice.species.is_whale() or @is_fleeing() {
    @unease = 0
    return
  }

  @unease += 1
  if @unease < patience { return }
  @was_disturbed = true
  @flight_left = flight_ticks
  @course = boat_position.bearing_to(@position)
}
