// The submarine: what the helm asks for, how the boat follows it, and the noise that it makes.
import ./geometry { Point, knot, step }

pub const top_speed = 12

// At this speed or less the boat is drifting, and runs on a motor that no animal minds.
pub const drift_speed = 2

pub const shallowest = 20
pub const deepest = 420

pub type Course = Int where 0 <= it < 360
pub type Knots = Int where 0 <= it <= top_speed
pub type Depth = Int where shallowest <= it <= deepest

// What one key asks for.
const course_notch = 15
const speed_notch = 2
const depth_notch = 20

// The most that each can change in a tick.
const turn_rate = 15
const speed_rate = 1
const dive_rate = 10

pub data Helm { course: Course = 0, knots: Knots = 4, depth: Depth = 60 }

pub type Nudge = left | right | faster | slower | up | down

// A nudge past a limit leaves the helm at that limit.
pub fn Helm.nudged(self, nudge: Nudge) -> Helm {
  match nudge {
    :left => Helm { ..self, course: (@course - course_notch).floor_mod(360) }
    :right => Helm { ..self, course: (@course + course_notch).floor_mod(360) }
    :faster => Helm { ..self, knots: min(@knots + speed_notch, top_speed) }
    :slower => Helm { ..self, knots: max(@knots - speed_notch, 0) }
    :up => Helm { ..self, depth: max(@depth - depth_notch, shallowest) }
    :down => Helm { ..self, depth: min(@depth + depth_notch, deepest) }
  }
}

pub fn Helm.velocity(self) -> Point { step(F64(@course), F64(@knots) * knot) }

pub fn Helm.is_drifting(self) -> Bool { @knots <= drift_speed }

// `actual` is what the boat is doing, which takes a while to catch up with `ordered`.
pub data Boat { position: Point = Point {}, actual: Helm = Helm {}, ordered: Helm = Helm {} }

pub fn Boat.advance(edit self) {
  turn = (@ordered.course - @actual.course + 180).floor_mod(360) - 180
  @actual = Helm {
    course: (@actual.course + turn.clamp(-turn_rate, turn_rate)).floor_mod(360),
    knots: toward(@actual.knots, @ordered.knots, speed_rate),
    depth: toward(@actual.depth, @ordered.depth, dive_rate),
  }

  @position = @position.plus(@actual.velocity())
}

fn toward(from: Int, to: Int, rate: Int) -> Int { from + (to - from).clamp(-rate, rate) }

// Returns the propeller's noise in decibels. `quieting` is what a better propeller takes off.
pub fn propeller_noise(knots: Knots, quieting: Int) -> F64 {
  48.0 + 4.0 * F64(knots) - F64(quieting)
}

pub proof fn running_faster_is_louder(slower: Knots, faster: Knots, quieting: u8) {
  require slower < faster

  claim propeller_noise(slower, quieting) < propeller_noise(faster, quieting)
}

test "the boat turns the short way, a little at a time" {
  var boat = Boat { ordered: Helm { course: 315 } }
  boat.advance()
  expect boat.actual.course == 345
}

test "six knots is a tenth of a sea mile in a minute" {
  helm = Helm { course: 90, knots: 6 }
  var boat = Boat { actual: helm, ordered: helm }
  for _ in 0..6 { boat.advance() }
  expect (boat.position.east - 185.2).abs() < 0.1
}

test "the boat settles on any order within seven minutes" (actual: Helm, ordered: Helm) {
  var boat = Boat { actual, ordered }
  for _ in 0..42 { boat.advance() }
  expect boat.actual == ordered
}

test "the helm stops at its limits" {
  helm = Helm { course: 0, knots: top_speed, depth: deepest }
  expect helm.nudged(:faster) == helm and helm.nudged(:down) == helm
  expect helm.nudged(:left).course == 345
}
