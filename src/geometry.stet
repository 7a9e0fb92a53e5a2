// Places and motion on the chart. Distances are in meters, angles are in degrees clockwise from
// north, and time is counted in ticks of ten seconds.

pub const seconds_per_tick = 10
pub const ticks_per_minute = 6

// One knot, in meters per tick.
pub const knot = 5.144

// A place, or the step from one place to another.
pub data Point { east: F64 = 0.0, north: F64 = 0.0 }

pub fn Point.plus(self, other: Point) -> Point {
  Point { east: @east + other.east, north: @north + other.north }
}

pub fn Point.minus(self, other: Point) -> Point {
  Point { east: @east - other.east, north: @north - other.north }
}

pub fn Point.times(self, factor: F64) -> Point {
  Point { east: @east * factor, north: @north * factor }
}

pub fn Point.dot(self, other: Point) -> F64 { @east * other.east + @north * other.north }

// This is positive if the other is to the left of this one.
pub fn Point.cross(self, other: Point) -> F64 { @east * other.north - @north * other.east }

pub fn Point.length(self) -> F64 { @dot(self).sqrt() }

pub fn Point.direction(self) -> F64 { @east.atan2(@north).to_degrees().floor_mod(360.0) }

pub fn Point.distance_to(self, other: Point) -> F64 { other.minus(self).length() }

pub fn Point.bearing_to(self, other: Point) -> F64 { other.minus(self).direction() }

// Returns a step of this length in this direction.
pub fn step(direction: F64, length: F64) -> Point {
  angle = direction.to_radians()
  Point { east: angle.sin() * length, north: angle.cos() * length }
}

// Returns the shorter turn from one direction to another, which is positive if it's to the right.
pub fn turn_between(from: F64, to: F64) -> F64 { (to - from + 180.0).floor_mod(360.0) - 180.0 }

// Straight, steady motion that passes through `position` at `tick`.
pub data Track { tick: Size, position: Point, velocity: Point }

pub fn Track.at(self, tick: Int) -> Point { @position.plus(@velocity.times(F64(tick - @tick))) }

pub fn Track.knots(self) -> F64 { @velocity.length() / knot }

// Returns how many ticks after this track's own it's closest to the other, and the gap just then.
// That's 0 ticks if they aren't closing.
pub fn Track.closest_approach(self, other: Track) -> (F64, F64) {
  offset = other.at(@tick).minus(@position)
  motion = other.velocity.minus(@velocity)
  closing = -offset.dot(motion)
  ticks = if closing > 0.0 { closing / motion.dot(motion) } else { 0.0 }
  (ticks, offset.plus(motion.times(ticks)).length())
}

test "bearings run clockwise from north" {
  direction = each(0.0, 45.0, 90.0, 200.0, 359.0)
  expect Point {}.bearing_to(step(direction, 100.0)).is_near(direction, 1e-9)
  expect step(90.0, 100.0).east == 100.0
}

test "a turn takes the short way around" {
  expect turn_between(350.0, 10.0) == 20.0 and turn_between(10.0, 350.0) == -20.0
}

test "a track runs both ways in time" {
  track = Track { tick: 10, position: Point {}, velocity: Point { east: 2.0 } }
  expect track.at(15).east == 10.0 and track.at(0).east == -20.0
}

test "two tracks are closest abeam, or right now if they aren't closing" {
  still = Track { tick: 0, position: Point {}, velocity: Point {} }
  passing = Track {
    tick: 0,
    position: Point { east: -40.0, north: 30.0 },
    velocity: Point { east: 2.0 },
  }

  expect still.closest_approach(passing) == (20.0, 30.0)
  expect still.closest_approach(Track { ..passing, velocity: Point {} }) == (0.0, 50.0)
}
