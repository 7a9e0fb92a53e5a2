import ./boat { Knots, propeller_noise, top_speed }
import ./geometry { step, turn_between }
import ./ocean { Ocean }

const layered = Ocean([(0.0, 20.0), (100.0, 20.0), (180.0, 11.0), (480.0, 6.0)], 62.0)

fn song(bearing: F64, range: F64) -> Call {
  voice = Voice { species: :humpback, pitch: 300 }
  Call { voice, position: step(bearing, range), depth: 40.0, level: 147.0, is_alarm: false }
}

fn heard(calls: [Call], depth: Int, knots: Knots) -> List<Trace> {
  noise = sound.together(layered.sea_noise, propeller_noise(knots, 0))
  listener = Listener { tick: 0, position: Point {}, noise, blur: 1.0 }
  var rng = random.new(1)
  listen(calls, listener, Field(layered, depth), edit rng)
}

test "silent water leaves no trace" { expect heard([], 60, 0).is_empty() }

test "a far song is heard in its own layer, and not under it" {
  expect heard([song(0.0, 8000.0)], 60, 4).size == 1
  expect heard([song(0.0, 8000.0)], 200, 4).is_empty()
}

test "top speed drowns a song that's only a kilometer away" {
  expect heard([song(0.0, 1000.0)], 60, top_speed).is_empty()
}

test "bearings scatter around the truth, as widely as they say" {
  traces = heard(List.filled(2000, song(359.0, 6000.0)), 60, 2)
  errors = traces.map(dot => turn_between(359.0, dot.bearing.degrees) / dot.bearing.spread)
  expect errors.size == 2000 and errors.all(error => error.abs() <= worst_error + 1e-9)
  expect (errors.sum() / 2000.0).abs() < 0.1
  expect 0.9 < errors.sum(error => error * error) / 2000.0 < 1.1
}

test "a fainter sound has a rougher bearing" {
  traces = heard([song(0.0, 1000.0), song(90.0, 8000.0)], 60, 2)
  expect traces[0].bearing.spread < traces[1].bearing.spread
}
