import random
import ./boat { Boat, Helm }
import ./geometry { Track, knot, step, turn_between }
import ./kit { Kit }
import ./sites { Site }
import ./sources { Voice }
import ./trip { Trip }

// Takes a bearing of the whale every other tick, while the boat runs 12 minutes on each course.
fn observe(whale: Track, courses: [F64], noise: F64, seed: Int) -> List<Bearing> {
  var rng = random.new(seed), from = Point {}, bearings = List<Bearing>()
  for tick in 0..72 * courses.size {
    from = from.plus(step(courses[tick / 72], 4.0 * knot))
    degrees = from.bearing_to(whale.at(tick)) + noise * rng.normal()
    if tick % 2 == 0 { bearings.push(Bearing { tick, from, degrees, spread: 1.0 }) }
  }

  bearings
}

fn solved(bearings: [Bearing]) -> Fit { solve(bearings) else panic("there are enough bearings") }

fn true_distance(whale: Track, bearings: [Bearing]) -> F64 {
  newest = bearings[bearings.size - 1]
  newest.from.distance_to(whale.at(newest.tick))
}

fn any_whale(seed: Int) -> Track {
  var rng = random.stream(seed, 1)
  position = step(360.0 * rng.float(), 500.0 + 9000.0 * rng.float())
  Track { tick: 0, position, velocity: step(360.0 * rng.float(), 4.0 * knot * rng.float()) }
}

const northern = Track {
  tick: 0,
  position: Point { north: 5000.0 },
  velocity: step(70.0, 3.0 * knot),
}

test "a handful of bearings gives no fit" {
  expect solve(observe(northern, [90.0], 0.0, 0)[..fewest_bearings - 1]) is none
}

test "on one straight run, every distance fits" (seed: u16) {
  fit = solved(observe(any_whale(seed), [90.0], 1.0, seed))
  expect fit.offered_by_rung.all(candidate => fit.is_fitting(candidate))
    and not fit.has_narrow_range()
}

test "a boat that lies still learns nothing of distance, even from one steady bearing" {
  fit = solved(List.filled_by(30, tick => Bearing {
    tick,
    from: Point {},
    degrees: 0.0,
    spread: 1.0,
  }))

  expect fit.offered_by_rung.count(candidate => fit.is_fitting(candidate)) == rung_count
}

test "a turn finds the distance, the course and the speed" {
  bearings = observe(northern, [90.0, 270.0], 0.0, 0)
  fit = solved(bearings)
  guess = fit.offered_by_rung[fit.suggestion()]
  expect fit.has_narrow_range() and not fit.is_poor()
  expect (guess.distance / true_distance(northern, bearings) - 1.0).abs() < 0.06
  expect turn_between(guess.track.velocity.direction(), 70.0).abs() < 10.0
  expect (guess.track.knots() - 3.0).abs() < 0.4
}

// Three standard deviations leave out about 3 cases in 1,000.
test "the true distance is almost always among those that are shown" {
  var misses = 0, firm = 0
  for seed in 0..300 {
    whale = any_whale(seed)
    bearings = observe(whale, [90.0, 90.0 + F64(seed % 13) * 15.0], 1.0, seed)
    fit = solved(bearings)
    (low, high) = fit.distance_bounds()
    if not low <= true_distance(whale, bearings) <= high { misses += 1 }
    if fit.has_narrow_range() { firm += 1 }
  }

  expect misses <= 3
  expect firm > 60
}

test "each candidate's chi-square is that of the track that's drawn for it" (
  seed: u16,
  rung: Rung,
) {
  bearings = observe(any_whale(seed), [0.0, 120.0], 1.0, seed)
  candidate = solved(bearings).offered_by_rung[rung]
  chi_square = bearings.sum(bearing => {
    turn_between(bearing.from.bearing_to(candidate.track.at(bearing.tick)), bearing.degrees).powi(2)
  })

  expect (chi_square / candidate.chi_square - 1.0).abs() < 1e-4
}

test "bearings of a whale that turned are a poor fit" {
  before = observe(northern, [90.0, 270.0, 90.0], 1.0, 1)
  turned = Track { tick: 108, position: northern.at(108), velocity: step(270.0, 7.0 * knot) }
  after = observe(turned, [90.0, 270.0, 90.0], 1.0, 1)
  expect not solved(before).is_poor()
  expect solved(before[..54] + after[54..]).is_poor()
}

test "a fit turns poor at four standard deviations above what noise gives" {
  (deviations, is_poor) = each((3.9, false), (4.1, true))
  exact = observe(northern, [90.0, 270.0, 90.0], 0.0, 0)[..each(50, 72, 108)]
  spread = each(0.3, 1.2)

  // No track can follow errors that change sides at every bearing, so nearly all of them are left.
  count = F64(exact.size)
  error = spread * (1.0 + deviations * (2.0 / count).sqrt()).sqrt()
  jittered = List.filled_by(exact.size, index => {
    degrees = exact[index].degrees + if index % 2 == 0 { error } else { -error }
    Bearing { ..exact[index], degrees, spread }
  })

  expect solved(jittered).is_poor() == is_poor
}

test "bearings that make no sense still give a finite answer" (directions: [u8; 8], runs: [i8; 8]) {
  fit = solved(List.filled_by(8, tick => {
    from = Point { east: F64(runs[tick]) }
    Bearing { tick, from, degrees: F64(directions[tick]) * 1.4, spread: 0.3 }
  }))

  expect fit.offered_by_rung.all(candidate => candidate.track.knots().is_finite())
  expect fit.is_fitting(fit.offered_by_rung[fit.suggestion()])
}

// Returns a track's chi-square, without any of the aid's own arithmetic.
fn chi_square_of(track: Track, bearings: [Bearing]) -> F64 {
  bearings.sum(bearing => {
    error = turn_between(bearing.from.bearing_to(track.at(bearing.tick)), bearing.degrees)
    (error / bearing.spread).powi(2)
  })
}

// A boat wanders for up to 40 minutes, and hears a whale on and off. At some time, often the last,
// the whale is anything from 20 cm to 2,000 km away. The far ones are too fast to be real, but the
// aid can't know that.
fn encounter(seed: Int) -> (Track, List<Bearing>) {
  var rng = random.stream(seed, 2), boat = Boat {}, wake = List<Point>()
  ticks = rng.between(20, 240)
  for tick in 0..=ticks {
    if tick == 0 or rng.chance(2.0 / F64(ticks)) {
      boat.ordered = Helm { course: 15 * rng.below(24), knots: 2 * rng.below(4) }
    }

    boat.advance()
    wake.push(boat.position)
  }

  meeting = if rng.chance(0.3) { ticks } else { rng.below(ticks) }
  gap = 0.2 * 1e7.pow(rng.float())
  knots = (1.0 + 3.0 * rng.float()) * max(gap / 10_000.0, 1.0)
  whale = Track {
    tick: meeting,
    position: wake[meeting].plus(step(360.0 * rng.float(), gap)),
    velocity: step(360.0 * rng.float(), knots * knot),
  }

  spread = 0.15 + 1.2 * rng.float().powi(2)
  var bearings = List<Bearing>(), is_calling = true
  for tick, from in wake {
    if tick >= fewest_bearings and rng.chance(0.12) { is_calling = not is_calling }
    degrees = from.bearing_to(whale.at(tick)) + spread * rng.normal().clamp(-3.0, 3.0)
    if is_calling or tick == ticks { bearings.push(Bearing { tick, from, degrees, spread }) }
  }

  (whale, bearings)
}

test "a whale that holds its course is never a poor fit, however near or far" {
  set_time_limit(120s)
  (_, bearings) = encounter(each(0..200))
  expect not solved(bearings).is_poor()
}

// Returns the track that's this many times as far from a boat that runs along `run`.
fn scaled(track: Track, run: Track, factor: F64) -> Track {
  Track {
    tick: run.tick,
    position: run.position.plus(track.at(run.tick).minus(run.position).times(factor)),
    velocity: run.velocity.plus(track.velocity.minus(run.velocity).times(factor)),
  }
}

test "the range takes in every track that fits, however near or far" {
  set_time_limit(120s)
  (whale, bearings) = encounter(each(200..400))
  fit = solved(bearings)
  (low, high) = fit.distance_bounds()

  // The tracks that fit about as well as the whale's own are nearer and farther copies of it.
  (oldest, newest) = (bearings[0], bearings[bearings.size - 1])
  velocity = newest.from.minus(oldest.from).times(1.0 / F64(newest.tick - oldest.tick))
  run = Track { tick: newest.tick, position: newest.from, velocity }
  for power in -20..=20 {
    track = scaled(whale, run, 1.001.powi(power * power * power))
    if chi_square_of(track, bearings) <= fit.best_chi_square + fit.tolerance() {
      expect low <= true_distance(track, bearings) <= high
    }
  }
}

test "a firm guess explains the bearings as well as the whale's own track does" {
  set_time_limit(120s)
  var near = 0, far = 0
  for seed in 400..600 {
    (whale, bearings) = encounter(seed)
    fit = solved(bearings)
    if not fit.has_narrow_range() { continue }
    guess = fit.offered_by_rung[fit.suggestion()]
    expect chi_square_of(guess.track, bearings) <= chi_square_of(whale, bearings) + 0.5
    if true_distance(whale, bearings) < 150.0 { near += 1 } else { far += 1 }
  }

  expect near >= 10 and far >= 40
}

test "a track that's pinned down beyond the ladder is the guess" {
  whale = Track { ..northern, position: Point { north: 30_000.0 } }
  bearings =
    observe(whale, [90.0, 270.0], 0.0, 0).map(bearing => Bearing { ..bearing, spread: 0.1 })
  fit = solved(bearings)
  guess = fit.offered_by_rung[fit.suggestion()]
  expect not fit.is_poor() and not fit.has_narrow_range()
  expect (guess.distance / true_distance(whale, bearings) - 1.0).abs() < 0.01
}

test "each distance that fits is offered by the rung that's closest to it" {
  (_, bearings) = encounter(each(600..640))
  fit = solved(bearings)
  expect fit.best_chi_square
    == fit.best_by_distance.min_by(candidate => candidate.chi_square)?.chi_square
  steps = List.filled_by(rung_count, ladder.distance_of)
  for candidate in fit.best_by_distance.filter(candidate => fit.is_fitting(candidate)) {
    // The search halves its gaps, so a distance can be just as close to two rungs.
    gaps = steps.map(meters => (meters / candidate.distance).ln().abs())
    least = gaps.min_by(gap => gap) else panic("there are rungs")
    var is_offered = false
    for rung, gap in gaps {
      if gap <= least + 1e-12 and fit.is_fitting(fit.offered_by_rung[rung]) { is_offered = true }
    }

    expect is_offered
  }
}

// What the aid was given at one time on a real trip, with the source's true track at the oldest
// bearing and at the newest.
type Sample { bearings: List<Bearing>, first: Track, last: Track }

// A boat marks every voice, and takes a new helm every 15 minutes. Each contact that's been heard
// since is sampled just before that.
fn samples(site: Site, seed: Int) -> List<Sample> {
  var trip = Trip(site, seed, Kit { hydrophones: seed % 3 }), rng = random.stream(seed, 9)
  var taken = List<(Voice, List<Bearing>)>()
  while not trip.is_over {
    depth = [60, 100, 240, 320][rng.below(4)]
    trip.obey(:steer(Helm { course: 15 * rng.below(24), knots: 2 * rng.below(4), depth }))
    for _ in 0..90 {
      trip.advance()
      for voice in copy trip.logbook.voices {
        if trip.logbook.contact(voice) is none { trip.obey(:mark(voice)) }
      }
    }

    for voice in trip.logbook.voices {
      bearings = trip.logbook.collected(voice)
      if bearings.size >= fewest_bearings and bearings[bearings.size - 1].tick > trip.tick - 90 {
        taken.push((voice, bearings))
      }
    }
  }

  truths = trip.truth() else panic("it's over")
  taken.map(((voice, bearings)) => {
    path = (truths.first_where(truth => truth.voice == voice) else panic("it's there")).path
    Sample { first: path[bearings[0].tick], last: path[bearings[bearings.size - 1].tick], bearings }
  })
}

test "on real trips at every site, the aid agrees with the replay's truth" {
  set_time_limit(120s)
  var straight = 0, firm = 0, missed = 0, turned = 0, flagged = 0
  for site in Site.all {
    for sample in [1, 2, 3].flat_map(seed => samples(site, seed)) {
      bearings = sample.bearings
      fit = solved(bearings)
      if sample.first.velocity == sample.last.velocity {
        straight += 1
        true_chi_square = chi_square_of(sample.last, bearings)
        expect not fit.is_poor() and fit.best_chi_square <= true_chi_square + 0.5

        // The range may miss the whale only when noise has made its own track a bad match.
        (low, high) = fit.distance_bounds()
        if not low <= true_distance(sample.last, bearings) <= high {
          missed += 1
          expect true_chi_square > fit.best_chi_square + 9.0
        }

        if fit.has_narrow_range() {
          firm += 1
          expect chi_square_of(fit.offered_by_rung[fit.suggestion()].track, bearings)
            <= true_chi_square + 0.5
        }
      } else {
        // A turn may go unflagged only while some straight track really explains the bearings.
        turned += 1
        best = fit.best_by_distance.min_by(candidate => candidate.chi_square)
          else panic("some were tried")
        count = F64(bearings.size)
        deviations = (chi_square_of(best.track, bearings) - count) / (2.0 * count).sqrt()
        expect fit.is_poor() == (deviations > 4.0)
        if fit.is_poor() { flagged += 1 }
      }
    }
  }

  expect straight >= 350 and firm >= 150 and 100 * missed <= straight
  expect turned >= 40 and 2 * flagged > turned
}

// Returns the least chi-square that trial and error finds among the tracks at this distance that
// keep to this speed. It shares nothing with the aid's search.
fn least_chi_square_under(knots: F64, distance: F64, bearings: [Bearing]) -> F64 {
  (oldest, newest) = (bearings[0], bearings[bearings.size - 1])
  ticks = F64(newest.tick - oldest.tick)
  longest_run = knots * knot * ticks
  var rng = random.new(0), least = F64.infinity()
  for attempt in 0..4 {
    var start = oldest.from.plus(step(oldest.degrees, (distance + longest_run) * 0.2.powi(attempt)))
    var direction = newest.degrees, chi_square = F64.infinity()
    for _ in 0..100 {
      end = newest.from.plus(step(direction + 3.0 * jog(edit rng), distance))
      wanted = oldest.from.plus(
        step(
          oldest.from.bearing_to(start) + 3.0 * jog(edit rng),
          oldest.from.distance_to(start) * jog(edit rng).exp(),
        )
      )

      run = step(wanted.bearing_to(end), min(wanted.distance_to(end), longest_run))
      track = Track { tick: newest.tick, position: end, velocity: run.times(1.0 / ticks) }
      trial = chi_square_of(track, bearings)
      if trial < chi_square {
        chi_square = trial
        start = end.minus(run)
        direction = newest.from.bearing_to(end)
      }
    }

    least = min(least, chi_square)
  }

  least
}

// A random change, of any size from about 0.01 to 1.
fn jog(edit rng: random.Rng) -> F64 { 0.01.pow(rng.float()) * rng.normal() }

// Checks the tracks that are offered, and returns how many fast ones it tried to beat. That's slow,
// so it's done at every eleventh rung, which takes in both ends.
fn expect_modest_offers(bearings: [Bearing]) -> Int {
  fit = solve(bearings) else return 0
  worst = fit.best_chi_square + fit.tolerance()
  var searches = 0
  for rung, offer in fit.offered_by_rung {
    if not fit.is_fitting(offer) or fit.pinned_track() == offer { continue }
    expect chi_square_of(offer.track, bearings) <= worst + 1e-3
    expect (true_distance(offer.track, bearings) / offer.distance).is_near(1.0, 1e-6)
    if rung % 11 == 0 and offer.track.knots() > 20.0 {
      expect least_chi_square_under(offer.track.knots() / 2.0, offer.distance, bearings) > worst
      searches += 1
    }
  }

  searches
}

test "on real trips, no track over 20 knots is offered where one at half its speed fits" {
  set_time_limit(120s)
  var searches = 0
  for seed in 0..60 {
    var trip = Trip(Site.all[seed % 6], seed, Kit {}), rng = random.stream(seed, 9)
    voice = trip.logbook.voices.first() else continue
    trip.obey(:mark(voice))
    for minutes in [2, 3, 5, 10, 12, 15, 30] {
      if trip.tick is 0 | 60 { trip.obey(:steer(Helm { course: 15 * rng.below(24) })) }
      while trip.tick < 6 * minutes { trip.advance() }
      searches += expect_modest_offers(trip.logbook.collected(voice))
    }
  }

  expect searches >= 100
}

test "however near or far, no track over 20 knots is offered where one at half its speed fits" {
  set_time_limit(120s)
  var searches = 0
  for seed in 700..850 { searches += expect_modest_offers(encounter(seed).1) }
  expect searches >= 50
}

test "a track that's pinned down is the guess, however fast" {
  whale = Track { ..northern, velocity: step(100.0, 25.0 * knot) }
  fit = solved(observe(whale, [0.0, 180.0], 0.0, 0)
    .map(bearing => Bearing { ..bearing, spread: 0.05 }))
  guess = fit.offered_by_rung[fit.suggestion()]
  expect guess.chi_square == fit.best_chi_square and guess.track.knots().is_near(25.0, 1.0)
}
