// The numerical search behind the aid. At a given distance, it finds the straight, steady track
// that best matches some bearings. What counts as fitting them is for src/fit.stet to say.
//
// Good bearings can fix a distance far more finely than the ladder's rungs, so that no rung fits.
// So it also tries distances between the rungs, and past both ends.
import ./geometry { Point, Track, knot, step }
import ./ladder { distance_of, farthest, nearest, rung_count }
import ./sonar { Bearing }

// Past the ladder's ends the steps are longer. They reach from a centimeter to 360,000 km, and
// bearings can't tell those from no distance and an endless one.
const below_ladder = List.filled_by(24, index => nearest / 1.5.powi(24 - index))
const above_ladder = List.filled_by(7, index => farthest * 4.0.powi(index + 1))
const first_distances = below_ladder + List.filled_by(rung_count, distance_of) + above_ladder

// The most distances that are tried between those, which keeps the clock's pace.
const max_insertions = 100

// Each end of the distances that fit is found to within this factor.
const edge_ratio = 1.03

const max_refinements = 20

// A steady bearing could be from a whale that's closing, or drawing away, at any rate. So fresh
// starts take turns at putting it this many times as far at the oldest bearing as at the newest.
const start_ratios = [0.002, 0.016, 0.125, 1.0, 8.0, 64.0, 512.0]

// `chi_square` is the sum of the squared errors of the bearings, each measured in its own spread.
pub data Candidate { distance: F64, track: Track, chi_square: F64 }

// The search is done as seen from a boat that had made its whole run, `drift`, in a straight line,
// and in units of the distance that's being tried. Only the boat's `swerve` from that steady run
// depends on the distance, so with no swerve every rung gets the same chi-square.
pub type Problem { sights: List<Sight>, newest: Bearing, ticks: F64, drift: Point }

// `time` runs from -1 at the oldest bearing to 0 at the newest, and `line` is a unit step along it.
type Sight { time: F64, swerve: Point, line: Point, weight: F64 }

// The bearings have to be in order of time, one to a tick.
pub fn Problem.new(bearings: [Bearing]) -> Problem {
  oldest = bearings[0]
  newest = bearings[bearings.size - 1]
  ticks = F64(newest.tick - oldest.tick)
  drift = newest.from.minus(oldest.from)
  sights = bearings.map(bearing => {
    time = F64(bearing.tick - newest.tick) / ticks
    Sight {
      time,
      swerve: bearing.from.minus(newest.from).minus(drift.times(time)),
      line: step(bearing.degrees, 1.0),
      weight: 1.0 / bearing.spread.to_radians().powi(2),
    }
  })

  Problem { sights, newest, ticks, drift }
}

// Returns the best track at each rung, and at each distance that was tried, nearest first. Given
// the least chi-square so far, `worst_fitting` returns the most that would still fit.
pub fn Problem.best_tracks(
  self,
  worst_fitting: fn(F64) -> F64,
) -> (List<Candidate>, List<Candidate>) {
  var tried = @walk()
  proof first_distances_rise()
  by_rung = tried[below_ladder.size..][..rung_count].map(estimate => @candidate(estimate))
  for _ in 0..max_insertions {
    invariant is_nearest_first(tried)

    limit = worst_fitting(least_chi_square(tried))
    gap = @gap_at_hollow(tried, limit) else gap_at_edge(tried, limit) else break
    (near, far) = (tried[gap], tried[gap + 1])
    tried.insert(gap + 1, @search(better(near, far), midway(near.distance, far.distance)))
  }

  (by_rung, tried.map(estimate => @candidate(estimate)))
}

// Looks for a track at this distance that fits, and is no faster than this.
pub fn Problem.track_under(
  self,
  knots: F64,
  distance: F64,
  is_fitting: fn(Candidate) -> Bool,
) -> Candidate? {
  limit = @speed_limit(distance, knots)

  // A start with a tiny ratio strays unless its angle is nearly right. So those go last, and each
  // start takes the angle that the one before it found.
  var angle = @newest.degrees.to_radians()
  for ratio in reverse @ratios_under(limit) {
    motion = limit.closest_to(@motion_for(angle.to_degrees(), ratio))
    estimate = @refine(Estimate { distance, angle, motion }, limit)
    candidate = @candidate(estimate)
    if is_fitting(candidate) { return candidate }
    angle = estimate.angle
  }

  none
}

spec fn is_nearest_first(tried: [Estimate]) -> Bool {
  every near in 0..tried.size {
    every far in near..tried.size { 0.001 <= tried[near].distance <= tried[far].distance <= 1e9 }
  }
}

proof fn first_distances_rise() {
  claim every near in 0..first_distances.size {
    every far in near..first_distances.size {
      0.001 <= first_distances[near] <= first_distances[far] <= 1e9
    }
  }
}

// Returns the geometric mean. The clamp makes it plain that rounding can't take that past an end.
fn midway(near: F64, far: F64) -> F64 {
  claim if 0.001 <= near <= far <= 1e9 { near <= result <= far }

  (near * far).sqrt().clamp(near, far)
}

// The source lies at `angle`, in radians, at time 0, and moves by `motion` in one unit of time.
type Estimate { distance: F64, angle: F64, motion: Point, chi_square: F64 = F64.infinity() }

fn Estimate.corrected(self, angle: F64, motion: Point) -> Estimate {
  Estimate { distance: @distance, angle: @angle + angle, motion: @motion.plus(motion) }
}

// The motions that keep to some speed. They're those within `radius` of the one that lies still.
type SpeedLimit { still: Point, radius: F64 }

fn SpeedLimit.allows(self, estimate: Estimate, correction: [F64; 3]) -> Bool {
  [_, east, north] = correction
  @still.distance_to(estimate.motion.plus(Point { east, north })) <= @radius
}

fn SpeedLimit.closest_to(self, motion: Point) -> Point {
  @still.plus(step(@still.bearing_to(motion), min(@still.distance_to(motion), @radius)))
}

fn better(first: Estimate, second: Estimate) -> Estimate {
  if second.chi_square < first.chi_square { second } else { first }
}

fn least_chi_square(estimates: [Estimate]) -> F64 {
  estimates.min_by(estimate => estimate.chi_square)?.chi_square else panic("the ladder has rungs")
}

// A track that meets the newest bearing at this distance, and the oldest at `ratio` times that.
fn Problem.first_estimate(self, distance: F64, ratio: F64) -> Estimate {
  motion = @motion_for(@newest.degrees, ratio)
  Estimate { distance, angle: @newest.degrees.to_radians(), motion }
}

// The motion of a source that ends in this direction, from `ratio` along the oldest bearing.
fn Problem.motion_for(self, degrees: F64, ratio: F64) -> Point {
  step(degrees, 1.0).minus(@sights[0].line.times(ratio))
}

fn Problem.speed_limit(self, distance: F64, knots: F64) -> SpeedLimit {
  SpeedLimit { still: @drift.times(-1.0 / distance), radius: knots * knot * @ticks / distance }
}

// Returns the start ratios, each moved to the closest that the limit allows. If it allows none,
// that leaves just the slowest.
fn Problem.ratios_under(self, limit: SpeedLimit) -> List<F64> {
  // The ratios' motions lie along the oldest bearing's line, which cuts a chord from the limit.
  line = @sights[0].line
  offset = @motion_for(@newest.degrees, 0.0).minus(limit.still)
  slowest = line.dot(offset)
  reach = max(limit.radius.powi(2) - line.cross(offset).powi(2), 0.0).sqrt()
  var ratios = start_ratios.map(ratio => ratio.clamp(slowest - reach, slowest + reach))
  ratios.dedup()
  ratios
}

fn Problem.candidate(self, estimate: Estimate) -> Candidate {
  distance = estimate.distance
  track = Track {
    tick: @newest.tick,
    position: @newest.from.plus(step(estimate.angle.to_degrees(), distance)),
    velocity: estimate.motion.times(distance).plus(@drift).times(1.0 / @ticks),
  }

  Candidate { distance, track, chi_square: estimate.chi_square }
}

// Tries each of the first distances, starting from its neighbor's answer. A search can stick in a
// poor hollow, so they're walked both ways, with a fresh start now and then.
fn Problem.walk(self) -> List<Estimate> {
  claim result.size == first_distances.size
  claim every index, estimate in result { identical(estimate.distance, first_distances[index]) }

  var estimates = List.filled(first_distances.size, @first_estimate(farthest, 1.0))
  var estimate = estimates[0]
  for index, distance in reverse first_distances {
    estimate = @search(estimate, distance)
    if index % 4 == 0 {
      ratio = start_ratios[index / 4 % start_ratios.size]
      estimate = better(estimate, @refine(@first_estimate(distance, ratio)))
    }

    estimates[index] = estimate
  }

  for index in 1..estimates.size {
    other = @refine(Estimate { ..estimates[index - 1], distance: first_distances[index] })
    estimates[index] = better(estimates[index], other)
  }

  estimates
}

// A distance that fits better than both its neighbors may have a better one beside it. Finds the
// best such hollow whose floor could matter, and returns where its wider gap starts.
fn Problem.gap_at_hollow(self, tried: [Estimate], limit: F64) -> Int? {
  var gap: Int? = none, lowest = F64.infinity()
  for index in 1..tried.size - 1 {
    (near, hollow, far) = (tried[index - 1], tried[index], tried[index + 1])
    if hollow.chi_square > min(min(near.chi_square, far.chi_square), lowest) { continue }

    // The floor is no lower than one side's slope would reach, if it ran on across the other gap.
    near_width = (hollow.distance / near.distance).ln()
    far_width = (far.distance / hollow.distance).ln()
    drop = max(
      (near.chi_square - hollow.chi_square) * far_width / near_width,
      (far.chi_square - hollow.chi_square) * near_width / far_width,
    )

    // A hollow beside a sheer step never levels out, so there's a limit to how narrow a gap gets.
    if drop > 0.2 + @slack(hollow.chi_square)
        and hollow.chi_square - drop <= limit
        and max(near_width, far_width) > 1e-6 {
      gap = if near_width > far_width { index - 1 } else { index }
      lowest = hollow.chi_square
    }
  }

  gap
}

// Returns the start of a wide gap between a distance that fits and one that doesn't.
fn gap_at_edge(tried: [Estimate], limit: F64) -> Int? {
  for gap in 0..tried.size - 1 {
    (near, far) = (tried[gap], tried[gap + 1])
    is_edge = (near.chi_square <= limit) != (far.chi_square <= limit)
    if is_edge and far.distance / near.distance > edge_ratio { return gap }
  }

  none
}

// Returns how exactly a chi-square has to be found. Time isn't spent on one that's far too large.
fn Problem.slack(self, chi_square: F64) -> F64 {
  0.01 * max(chi_square - 2.0 * F64(@sights.size), 0.1)
}

// Finds the best track at a distance. Small steps can't take a track across the boat's own path,
// so after a close pass they may leave it on the wrong side, and it takes a leap to get over.
fn Problem.search(self, start: Estimate, distance: F64) -> Estimate {
  claim identical(result.distance, distance)

  followed = @refine(Estimate { ..start, distance })
  better(followed, @refine(@leap(followed)))
}

// Improves an estimate by the Levenberg-Marquardt method. It keeps to a limit that the start does.
fn Problem.refine(self, start: Estimate, limit: SpeedLimit? = none) -> Estimate {
  claim identical(result.distance, start.distance)

  var equations = @linearize(start), damping = 1e-9
  var best = Estimate { ..start, chi_square: equations.chi_square }
  for _ in 0..max_refinements {
    [angle, east, north] = equations.correction_under(limit, best, damping)
    promised = angle * equations.pull[0] + east * equations.pull[1] + north * equations.pull[2]
    if promised < @slack(best.chi_square) { break }
    trial = best.corrected(angle, Point { east, north })
    next = @linearize(trial)
    if next.chi_square < best.chi_square {
      best = Estimate { ..trial, chi_square: next.chi_square }
      equations = next
      damping /= 10.0
    } else {
      damping = max(10.0 * damping, 1e-3)
    }
  }

  best
}

// Returns the track that lies closest to the lines of the bearings. That's a linear problem, which
// has no hollows to stick in. The estimate's ranges only say how much each line counts.
fn Problem.leap(self, estimate: Estimate) -> Estimate {
  toward = step(estimate.angle.to_degrees(), 1.0)
  var equations = Equations {}
  for sight in @sights {
    offset = sight.offset(estimate, toward)
    line = sight.line.times(1.0 / (offset.length() + 1e-6))
    equations.add(sight, toward, line, line.cross(offset))
  }

  [across, east, north] = equations.correction(estimate, 0.0)
  estimate.corrected(across.atan(), Point { east, north })
}

// Returns the step from the boat to the source. `toward` is a unit step at the estimate's angle.
fn Sight.offset(self, estimate: Estimate, toward: Point) -> Point {
  toward.plus(estimate.motion.times(@time)).minus(@swerve.times(1.0 / estimate.distance))
}

// The normal equations for a change to an estimate's angle and the two parts of its motion. The
// matrix is symmetric, so only its lower half is filled in.
type Equations {
  matrix: [[F64; 3]; 3] = [[0.0; 3]; 3],
  pull: [F64; 3] = [0.0; 3],
  chi_square: F64 = 0.0,
}

fn Problem.linearize(self, estimate: Estimate) -> Equations {
  toward = step(estimate.angle.to_degrees(), 1.0)
  var equations = Equations {}
  for sight in @sights {
    offset = sight.offset(estimate, toward)
    error = sight.line.cross(offset).atan2(sight.line.dot(offset))

    // The small term keeps this finite for a track that runs right through the boat.
    equations.add(sight, toward, offset.times(1.0 / (offset.dot(offset) + 1e-12)), error)
  }

  equations
}

// `line` points at the source, and its length is 1 over the range.
inline fn Equations.add(edit self, sight: Sight, toward: Point, line: Point, error: F64) {
  slopes = [line.dot(toward), line.north * sight.time, -line.east * sight.time]
  @chi_square += sight.weight * error * error
  for row in 0..3 {
    @pull[row] += sight.weight * slopes[row] * error
    for column in 0..=row {
      @matrix[row][column] += sight.weight * slopes[row] * slopes[column]
    }
  }
}

// Solves the equations by elimination. Damping makes the matrix positive definite, so no pivot
// is 0. The least damping is in scale with the motion, which is huge when the distance is tiny.
fn Equations.correction(self, estimate: Estimate, damping: F64) -> [F64; 3] {
  var matrix = @matrix, pull = @pull
  least = 1e-3 / (1.0 + estimate.motion.dot(estimate.motion))
  for row in 0..3 {
    matrix[row][row] += damping * @matrix[row][row] + least
    for column in 0..row { matrix[column][row] = @matrix[row][column] }
  }

  for pivot in 0..3 {
    for row in 0..3 {
      if row == pivot { continue }
      factor = matrix[row][pivot] / matrix[pivot][pivot]
      for column in 0..3 { matrix[row][column] -= factor * matrix[pivot][column] }
      pull[row] -= factor * pull[pivot]
    }
  }

  [pull[0] / matrix[0][0], pull[1] / matrix[1][1], pull[2] / matrix[2][2]]
}

// Returns the best correction that keeps to the limit. It adds a spring that pulls the source
// toward lying still, and finds by bisection how stiff that has to be.
fn Equations.correction_under(
  self,
  speed_limit: SpeedLimit?,
  estimate: Estimate,
  damping: F64,
) -> [F64; 3] {
  free = @correction(estimate, damping)
  limit = speed_limit else return free
  if limit.allows(estimate, free) { return free }

  stretch = limit.still.minus(estimate.motion)
  var too_soft = 1e-30, stiff_enough = 1e18, found = [0.0; 3]
  for _ in 0..20 {
    stiffness = (too_soft * stiff_enough).sqrt()
    var held = copy self
    held.matrix[1][1] += stiffness
    held.matrix[2][2] += stiffness
    held.pull[1] += stiffness * stretch.east
    held.pull[2] += stiffness * stretch.north
    change = held.correction(estimate, damping)
    if limit.allows(estimate, change) {
      stiff_enough = stiffness
      found = change
    } else {
      too_soft = stiffness
    }
  }

  found
}
