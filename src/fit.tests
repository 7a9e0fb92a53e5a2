import random
import ./geometry { knot, turn_between }

// Takes a bearing of the whale every other tick, while the boat runs 12 minutes on each course.
fn observe(whale: Track, courses: [F64], noise: F64, seed: Int) -> List<Bearing> {
  var rng = random.new(seed), from = Point {}, bearings = List<Bearing>()
  for tick in 0..72 * courses.size {
    from = from.plus(step(courses[tick / 72], 4.0 * knot))
    degrees = from.bearing_to(whale.at(tick)) + noise * rng.normal()
    if tick % 2 == 0 { bearings.push(Bearing { tick, from, degrees, spread: 1.0 }) }
  }

  bearings
}

fn solved(bearings: [Bearing]) -> Fit { solve(bearings) else panic("there are enough bearings") }

fn true_distance(whale: Track, bearings: [Bearing]) -> F64 {
  newest = bearings[bearings.size - 1]
  newest.from.distance_to(whale.at(newest.tick))
}

fn any_whale(seed: Int) -> Track {
  var rng = random.stream(seed, 1)
  position = step(360.0 * rng.float(), 500.0 + 9000.0 * rng.float())
  Track { tick: 0, position, velocity: step(360.0 * rng.float(), 4.0 * knot * rng.float()) }
}

const northern = Track {
  tick: 0,
  position: Point { north: 5000.0 },
  velocity: step(70.0, 3.0 * knot),
}

test "a handful of bearings gives no fit" {
  expect solve(observe(northern, [90.0], 0.0, 0)[..fewest_bearings - 1]) is none
}

test "on one straight run, every distance fits" (seed: u16) {
  fit = solved(observe(any_whale(seed), [90.0], 1.0, seed))
  expect fit.candidates.all(candidate => fit.is_plausible(candidate)) and not fit.is_firm()
}

test "a boat that lies still learns nothing of distance, even from one steady bearing" {
  fit = solved(List.filled_by(30, tick => Bearing {
    tick,
    from: Point {},
    degrees: 0.0,
    spread: 1.0,
  }))

  expect fit.span() == (0, rung_count - 1)
}

test "a turn finds the distance, the course and the speed" {
  bearings = observe(northern, [90.0, 270.0], 0.0, 0)
  fit = solved(bearings)
  guess = fit.candidates[fit.suggestion()]
  expect fit.is_firm() and not fit.is_strained()
  expect (guess.distance / true_distance(northern, bearings) - 1.0).abs() < 0.06
  expect turn_between(guess.track.velocity.direction(), 70.0).abs() < 10.0
  expect (guess.track.knots() - 3.0).abs() < 0.4
}

// Three standard deviations leave out about 3 cases in 1,000.
test "the true distance is almost always among those that are shown" {
  var misses = 0, firm = 0
  for seed in 0..300 {
    whale = any_whale(seed)
    bearings = observe(whale, [90.0, 90.0 + F64(seed % 13) * 15.0], 1.0, seed)
    fit = solved(bearings)
    (low, high) = fit.distance_bounds()
    if not low <= true_distance(whale, bearings) <= high { misses += 1 }
    if fit.is_firm() { firm += 1 }
  }

  expect misses <= 3
  expect firm > 60
}

test "each candidate's misfit is that of the track that's drawn for it" (seed: u16, rung: Rung) {
  bearings = observe(any_whale(seed), [0.0, 120.0], 1.0, seed)
  candidate = solved(bearings).candidates[rung]
  misfit = bearings.sum(bearing => {
    turn_between(bearing.from.bearing_to(candidate.track.at(bearing.tick)), bearing.degrees).powi(2)
  })

  expect (misfit / candidate.misfit - 1.0).abs() < 1e-4
}

test "bearings of a whale that turned are called strained" {
  before = observe(northern, [90.0, 270.0, 90.0], 1.0, 1)
  turned = Track { tick: 108, position: northern.at(108), velocity: step(270.0, 7.0 * knot) }
  after = observe(turned, [90.0, 270.0, 90.0], 1.0, 1)
  expect not solved(before).is_strained()
  expect solved(before[..54] + after[54..]).is_strained()
}

test "bearings that make no sense still give a finite answer" (directions: [u8; 8], runs: [i8; 8]) {
  fit = solved(List.filled_by(8, tick => {
    from = Point { east: F64(runs[tick]) }
    Bearing { tick, from, degrees: F64(directions[tick]) * 1.4, spread: 0.3 }
  }))

  expect fit.candidates.all(candidate => candidate.track.knots().is_finite())
  expect fit.is_plausible(fit.candidates[fit.suggestion()])
}
