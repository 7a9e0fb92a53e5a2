// The track-fitting aid. Its only input is a list of bearings.
//
// It tries a ladder of distances, and for each finds the straight, steady track that best matches
// the bearings. Every distance that matches nearly as well as the best is reported as plausible.
// Until the boat turns or changes speed that's all of them, since a near, slow whale and a far,
// fast one then give just the same bearings.
import math { pi, tau }
import ./geometry { Point, Track, step }
import ./sonar { Bearing }

// The ladder's distances, in meters. Each is about 5% more than the one before.
pub const rung_count = 100
const nearest = 150.0
const farthest = 22_000.0

pub type Rung = Int where 0 <= it < rung_count

// A track has four unknowns, so fewer bearings than this say next to nothing.
pub const fewest_bearings = 6

// A distance is plausible if its misfit is within this of the best, which is three standard
// deviations.
const usual_tolerance = 9.0

// The distance counts as found when the farthest plausible one is within this factor of the
// nearest.
const firm_ratio = 1.6

const max_refinements = 20

// `misfit` is the sum of the squared errors of the bearings, each measured in its own spread.
pub data Candidate { distance: F64, track: Track, misfit: F64 }

// There's a candidate for each rung, and their distances are from the place of the newest bearing.
pub type Fit {
  pub readonly candidates: List<Candidate>,
  pub readonly bearing_count: Size,
  pub readonly best_misfit: F64,
}

// Returns none if there are too few bearings. They have to be in order of time, one to a tick.
pub fn solve(bearings: [Bearing]) -> Fit? uses nothing {
  if bearings.size < fewest_bearings { return none }
  problem = Problem(bearings)

  // Each rung starts from its neighbor's answer. A search can stick in a poor hollow, so the ladder
  // is walked both ways.
  var estimates = List.filled(rung_count, problem.first_estimate())
  var estimate = estimates[0]
  for rung in reverse 0..rung_count {
    estimate = problem.refine(estimate, distance_of(rung))
    estimates[rung] = estimate
  }

  for rung in 1..rung_count {
    other = problem.refine(estimates[rung - 1], distance_of(rung))
    if other.misfit < estimates[rung].misfit { estimates[rung] = other }
  }

  candidates =
    List.filled_by(rung_count, rung => problem.candidate(estimates[rung], distance_of(rung)))
  best = candidates.min_by(candidate => candidate.misfit) else panic("the ladder has rungs")
  Fit { candidates, bearing_count: bearings.size, best_misfit: best.misfit }
}

pub fn distance_of(rung: Int) -> F64 {
  nearest * (farthest / nearest).pow(F64(rung) / F64(rung_count - 1))
}

// When even the best track matches badly, the aid is that much less sure of everything.
pub fn Fit.tolerance(self) -> F64 {
  usual_tolerance * max(@best_misfit / F64(@bearing_count), 1.0)
}

pub fn Fit.is_plausible(self, candidate: Candidate) -> Bool {
  candidate.misfit <= @best_misfit + @tolerance()
}

// Returns the nearest and the farthest plausible rungs.
pub fn Fit.span(self) -> (Int, Int) {
  // No distance that fits is left out.
  claim every rung, candidate in @candidates {
    if @is_plausible(candidate) { result.0 <= rung <= result.1 }
  }

  (
    @candidates.find_where(candidate => @is_plausible(candidate)) else panic("the best fits"),
    @candidates.find_last_where(candidate => @is_plausible(candidate)) else panic("the best fits"),
  )
}

// Returns the bounds of the plausible distances, which reach halfway to the next rungs.
pub fn Fit.distance_bounds(self) -> (F64, F64) {
  (first, last) = @span()
  half_rung = (distance_of(1) / distance_of(0)).sqrt()
  (distance_of(first) / half_rung, distance_of(last) * half_rung)
}

pub fn Fit.is_firm(self) -> Bool {
  (first, last) = @span()
  0 < first and last < rung_count - 1 and distance_of(last) / distance_of(first) <= firm_ratio
}

// Returns whether no straight track explains the bearings, as happens after a whale turns.
pub fn Fit.is_strained(self) -> Bool {
  count = F64(@bearing_count)
  @best_misfit > count + 4.0 * (2.0 * count).sqrt()
}

// Returns the middle plausible rung. The very best one would jump about while many fit equally.
pub fn Fit.suggestion(self) -> Rung {
  var plausible = List<Rung>()
  for rung, candidate in @candidates {
    if @is_plausible(candidate) { plausible.push(rung) }
  }

  plausible[plausible.size / 2]
}

// The search is done as seen from a boat that had made its whole run, `drift`, in a straight line,
// and in units of the distance that's being tried. Only the boat's `swerve` from that steady run
// depends on the distance, so with no swerve every rung gets the same misfit.
type Problem { sights: List<Sight>, newest: Bearing, ticks: F64, drift: Point }

// `time` runs from -1 at the oldest bearing to 0 at the newest, and `angle` is in radians.
type Sight { time: F64, swerve: Point, angle: F64, weight: F64 }

// The source lies at `angle` at time 0, and moves by `motion` in one unit of time.
type Estimate { angle: F64, motion: Point, misfit: F64 = F64.infinity() }

fn Problem.new(bearings: [Bearing]) -> Problem {
  oldest = bearings[0]
  newest = bearings[bearings.size - 1]
  ticks = F64(newest.tick - oldest.tick)
  drift = newest.from.minus(oldest.from)
  sights = bearings.map(bearing => {
    time = F64(bearing.tick - newest.tick) / ticks
    Sight {
      time,
      swerve: bearing.from.minus(newest.from).minus(drift.times(time)),
      angle: bearing.degrees.to_radians(),
      weight: 1.0 / bearing.spread.to_radians().powi(2),
    }
  })

  Problem { sights, newest, ticks, drift }
}

// A track that meets the oldest and the newest bearings at the same distance.
fn Problem.first_estimate(self) -> Estimate {
  start = step(@sights[0].angle.to_degrees(), 1.0)
  Estimate { angle: @newest.degrees.to_radians(), motion: step(@newest.degrees, 1.0).minus(start) }
}

fn Problem.candidate(self, estimate: Estimate, distance: F64) -> Candidate {
  track = Track {
    tick: @newest.tick,
    position: @newest.from.plus(step(estimate.angle.to_degrees(), distance)),
    velocity: estimate.motion.times(distance).plus(@drift).times(1.0 / @ticks),
  }

  Candidate { distance, track, misfit: estimate.misfit }
}

// Improves an estimate by the Levenberg-Marquardt method.
fn Problem.refine(self, start: Estimate, distance: F64) -> Estimate {
  var equations = @linearize(start, distance), damping = 1e-6
  var best = Estimate { ..start, misfit: equations.misfit }
  for _ in 0..max_refinements {
    [angle, east, north] = equations.correction(damping)
    trial = Estimate { angle: best.angle + angle, motion: best.motion.plus(Point { east, north }) }
    next = @linearize(trial, distance)
    gain = best.misfit - next.misfit
    if gain > 0.0 {
      best = Estimate { ..trial, misfit: next.misfit }
      equations = next
      damping /= 10.0
    } else {
      damping *= 100.0
    }

    if gain.abs() < 0.01 { break }
  }

  best
}

// The normal equations for a change to an estimate's angle and the two parts of its motion.
type Equations {
  matrix: [[F64; 3]; 3] = [[0.0; 3]; 3],
  pull: [F64; 3] = [0.0; 3],
  misfit: F64 = 0.0,
}

fn Problem.linearize(self, estimate: Estimate, distance: F64) -> Equations {
  toward = step(estimate.angle.to_degrees(), 1.0)
  var equations = Equations {}
  for sight in @sights {
    offset =
      toward.plus(estimate.motion.times(sight.time)).minus(sight.swerve.times(1.0 / distance))
    error = (sight.angle - offset.east.atan2(offset.north) + pi).floor_mod(tau) - pi

    // The small term keeps this finite for a track that runs right through the boat.
    scale = 1.0 / (offset.dot(offset) + 1e-12)
    slopes = [
      offset.dot(toward) * scale,
      offset.north * sight.time * scale,
      -offset.east * sight.time * scale,
    ]
    equations.misfit += sight.weight * error * error
    for row in 0..3 {
      equations.pull[row] += sight.weight * slopes[row] * error
      for column in 0..3 {
        equations.matrix[row][column] += sight.weight * slopes[row] * slopes[column]
      }
    }
  }

  equations
}

// Solves the equations by elimination. Damping makes the matrix positive definite, so no pivot
// is 0.
fn Equations.correction(self, damping: F64) -> [F64; 3] {
  var matrix = @matrix, pull = @pull
  for row in 0..3 { matrix[row][row] += damping * @matrix[row][row] + 1e-3 }
  for pivot in 0..3 {
    for row in 0..3 {
      if row == pivot { continue }
      factor = matrix[row][pivot] / matrix[pivot][pivot]
      for column in 0..3 { matrix[row][column] -= factor * matrix[pivot][column] }
      pull[row] -= factor * pull[pivot]
    }
  }

  [pull[0] / matrix[0][0], pull[1] / matrix[1][1], pull[2] / matrix[2][2]]
}
