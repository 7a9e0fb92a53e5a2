// The water: its temperature at each depth, and the speed of sound that follows from that.

// The depth of the sea floor, in meters.
pub const floor_depth = 480

pub data Reading { depth: F64, celsius: F64 }

// The temperature runs in straight lines between the readings, which go from the surface down.
// `sea_noise` is the sound of the waves, in decibels.
pub data Ocean { readings: List<Reading>, sea_noise: F64 }

pub fn Ocean.celsius_at(self, depth: F64) -> F64 {
  var above = @readings[0]
  for below in @readings[1..] {
    if depth < below.depth {
      share = (depth - above.depth) / (below.depth - above.depth)
      return above.celsius + share * (below.celsius - above.celsius)
    }

    above = below
  }

  above.celsius
}

// Medwin's formula for ordinary seawater, in meters per second. Sound is faster in warmer water,
// and a little faster under pressure.
pub fn Ocean.sound_speed_at(self, depth: F64) -> F64 {
  celsius = @celsius_at(depth)
  1449.2 + 4.6 * celsius - 0.055 * celsius.powi(2) + 0.00029 * celsius.powi(3) + 0.016 * depth
}

// Makes an ocean from pairs of a depth and a temperature.
pub fn Ocean.new(profile: [(F64, F64)], sea_noise: F64) -> Ocean {
  Ocean { readings: profile.map(((depth, celsius)) => Reading { depth, celsius }), sea_noise }
}

test "the temperature runs straight between readings, and holds below the last" {
  ocean = Ocean([(0.0, 20.0), (100.0, 20.0), (200.0, 10.0)], 60.0)
  expect [0.0, 100.0, 150.0, 200.0, 480.0].map(depth => ocean.celsius_at(depth))
    == [20.0, 20.0, 15.0, 10.0, 10.0]
}

test "sound at the surface of a sea at 10 degrees travels at 1,490 meters a second" {
  expect (Ocean([(0.0, 10.0)], 60.0).sound_speed_at(0.0) - 1490.0).abs() < 0.1
}
