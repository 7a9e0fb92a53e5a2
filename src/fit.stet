// The track-fitting aid. Its only input is a list of bearings.
//
// It tries a ladder of distances, and for each finds the straight, steady track that best matches
// the bearings. Every distance that matches nearly as well as the best is said to fit.
// Until the boat turns or changes speed that's all of them, since a near, slow whale and a far,
// fast one then give just the same bearings.
//
// Good bearings can fix a distance far more finely than the ladder's rungs, so that no rung fits.
// So it also tries distances between the rungs, and past both ends.
//
// Bearings often leave the speed as open as the distance, and the best track can then be absurdly
// fast. So where a much slower one fits too, it offers that instead.
import ./geometry { Point, Track, knot, step }
import ./sonar { Bearing }

// The ladder's distances, in meters. Each is about 5% more than the one before.
pub const rung_count = 100
const nearest = 150.0
pub const farthest = 22_000.0

pub type Rung = Int where 0 <= it < rung_count

// Past the ladder's ends the steps are longer. They reach from a centimeter to 360,000 km, and
// bearings can't tell those from no distance and an endless one.
const below_ladder = List.filled_by(24, index => nearest / 1.5.powi(24 - index))
const above_ladder = List.filled_by(7, index => farthest * 4.0.powi(index + 1))
const first_distances = below_ladder + List.filled_by(rung_count, distance_of) + above_ladder

// The most distances that are tried between those, which keeps the clock's pace.
const max_insertions = 100

// Each end of the distances that fit is found to within this factor.
const edge_ratio = 1.03

// A track has four unknowns, so fewer bearings than this say next to nothing.
pub const fewest_bearings = 6

// A track fits if its chi-square is within this of the best, which is three standard deviations.
const usual_tolerance = 9.0

// The distance is pinned down when the farthest that fits is within this factor of the nearest.
const pinned_ratio = 1.6

// A track at up to this many knots is offered as it is, however slow a one would also fit.
const modest_knots = 20.0

// A faster one gives way to a track that fits under the lowest of these limits, in knots. That may
// be twice as fast as the slowest that fits, and the smaller steps leave room for the search to
// miss one that barely does.
const speed_limits = List.filled_by(80, index => 5.0 * 1.5.powi(index))

const max_refinements = 20

// A steady bearing could be from a whale that's closing, or drawing away, at any rate. So fresh
// starts take turns at putting it this many times as far at the oldest bearing as at the newest.
const start_ratios = [0.002, 0.016, 0.125, 1.0, 8.0, 64.0, 512.0]

// `chi_square` is the sum of the squared errors of the bearings, each measured in its own spread.
pub data Candidate { distance: F64, track: Track, chi_square: F64 }

// What the aid says of its range of distances.
pub type Verdict = poor_fit | firm | uncertain

// Distances are from the place of the newest bearing.
pub type Fit {
  // Each rung's best track, which says how well its distance fits.
  pub readonly best_by_rung: List<Candidate>,
  // The track that each rung offers to the player.
  pub readonly offered_by_rung: List<Candidate>,
  pub readonly bearing_count: Size,
  pub readonly best_chi_square: F64,
  // The best track at each distance that was tried, nearest first.
  best_by_distance: List<Candidate>,
}
  claim @offered_by_rung.size == rung_count and @best_by_rung.size == rung_count
  // Offering a slower track never moves a distance, rules one out or lets one in.
  claim every rung in 0..rung_count {
    identical(@offered_by_rung[rung].distance, @best_by_rung[rung].distance)
      and @fits(@offered_by_rung[rung]) == @fits(@best_by_rung[rung])
  }
  claim every near in 0..@best_by_distance.size {
    every far in near..@best_by_distance.size {
      0.0 <= @best_by_distance[near].distance <= @best_by_distance[far].distance
    }
  }

// Returns none if there are too few bearings. They have to be in order of time, one to a tick.
pub fn solve(bearings: [Bearing]) -> Fit? uses nothing {
  claim (result is not none) == (bearings.size >= 6)
  claim if result is some(found) { found.bearing_count == bearings.size }

  if bearings.size < fewest_bearings { return none }
  problem = Problem(bearings)
  var tried = problem.walk()
  proof first_distances_rise()
  ladder = tried[below_ladder.size..][..rung_count].map(estimate => problem.candidate(estimate))
  for _ in 0..max_insertions {
    invariant is_nearest_first(tried)

    gap = problem.gap_at_hollow(tried) else problem.gap_at_edge(tried) else break
    (near, far) = (tried[gap], tried[gap + 1])
    tried.insert(gap + 1, problem.search(better(near, far), midway(near.distance, far.distance)))
  }

  var fit = Fit {
    best_by_rung: ladder,
    offered_by_rung: ladder,
    bearing_count: bearings.size,
    best_chi_square: least_chi_square(tried),
    best_by_distance: tried.map(estimate => problem.candidate(estimate)),
  }

  fit.offer_what_fits()
  fit.offer_slower_tracks(problem)
  fit
}

spec fn is_nearest_first(tried: [Estimate]) -> Bool {
  every near in 0..tried.size {
    every far in near..tried.size { 0.001 <= tried[near].distance <= tried[far].distance <= 1e9 }
  }
}

proof fn first_distances_rise() {
  claim every near in 0..first_distances.size {
    every far in near..first_distances.size {
      0.001 <= first_distances[near] <= first_distances[far] <= 1e9
    }
  }
}

// Returns the geometric mean. The clamp makes it plain that rounding can't take that past an end.
fn midway(near: F64, far: F64) -> F64 {
  claim if 0.001 <= near <= far <= 1e9 { near <= result <= far }

  (near * far).sqrt().clamp(near, far)
}

// A rung stands for all the distances that are closest to it. If its own doesn't fit and another
// does, it offers the best of those, or the nearest if they're above the ladder.
fn Fit.offer_what_fits(edit self) {
  for other in @best_by_distance.sorted_by(
    other => (max(other.distance, farthest), other.chi_square)
  ) {
    rung = rung_of(other.distance)
    if @is_fitting(other) and not @is_fitting(@offered_by_rung[rung]) { @put_on_rung(other) }
  }

  if @pinned_track() is some(best) { @put_on_rung(best) }
}

fn Fit.put_on_rung(edit self, candidate: Candidate) {
  rung = rung_of(candidate.distance)
  @best_by_rung[rung] = candidate
  @offered_by_rung[rung] = candidate
}

// Once the distance is pinned down, the guess stays the best track whatever its speed.
fn Fit.offer_slower_tracks(edit self, problem: Problem) {
  pinned = @pinned_track().map(best => rung_of(best.distance))
  for rung in 0..rung_count {
    if pinned != rung {
      @offered_by_rung[rung] =
        @slowed(@best_by_rung[rung], @offered_by_rung[max(rung - 1, 0)], problem)
    }
  }
}

// Returns the track to offer in place of a rung's best. `neighbor` is what the rung before offers.
fn Fit.slowed(self, best: Candidate, neighbor: Candidate, problem: Problem) -> Candidate {
  claim identical(result.distance, best.distance) and @fits(result) == @fits(best)

  if not @is_fitting(best) or best.track.knots() <= modest_knots { return best }
  var limits = speed_limits.filter(knots => knots < best.track.knots())

  // What was too slow for the neighbor is usually too slow here, and then so is every lower limit.
  if limits.find_last_where(knots => knots < neighbor.track.knots()) is some(index)
      and @fitting_under(limits[index], best.distance, problem) is none {
    limits.remove_range(0, index + 1)
  }

  for knots in limits {
    if @fitting_under(knots, best.distance, problem) is some(slower) { return slower }
  }

  best
}

// Looks for a track at this distance that fits, and is no faster than this.
fn Fit.fitting_under(self, knots: F64, distance: F64, problem: Problem) -> Candidate? {
  claim if result is some(found) { @fits(found) and identical(found.distance, distance) }

  limit = problem.speed_limit(distance, knots)

  // A start with a tiny ratio strays unless its angle is nearly right. So those go last, and each
  // start takes the angle that the one before it found.
  var angle = problem.newest.degrees.to_radians()
  for ratio in reverse problem.ratios_under(limit) {
    motion = limit.closest_to(problem.motion_for(angle.to_degrees(), ratio))
    estimate = problem.refine(Estimate { distance, angle, motion }, limit)
    candidate = problem.candidate(estimate)
    if @is_fitting(candidate) { return candidate }
    angle = estimate.angle
  }

  none
}

pub fn distance_of(rung: Int) -> F64 {
  nearest * (farthest / nearest).pow(F64(rung) / F64(rung_count - 1))
}

fn rung_of(distance: F64) -> Rung {
  share = (distance / nearest).ln() / (farthest / nearest).ln()
  (share * F64(rung_count - 1)).round().to_int_clamped(0, rung_count - 1)
}

// When even the best track matches badly, the aid is that much less sure of everything.
fn tolerance_for(best_chi_square: F64, bearing_count: Size) -> F64 {
  usual_tolerance * max(best_chi_square / F64(bearing_count), 1.0)
}

pub fn Fit.tolerance(self) -> F64 { tolerance_for(@best_chi_square, @bearing_count) }

pub fn Fit.is_fitting(self, candidate: Candidate) -> Bool {
  claim result == @fits(candidate)

  // Whatever the tolerance, a track that matches as well as the best is never ruled out.
  claim if @bearing_count > 0
      and candidate.chi_square <= @best_chi_square
      and 0.0 <= @best_chi_square <= 1e12 {
    result
  }

  candidate.chi_square <= @best_chi_square + @tolerance()
}

// What `is_fitting` has to work out, kept apart from it for the claims. The track's chi-square is
// within three standard deviations of the best. If the best track's errors are larger than
// the bearings' spreads, a standard deviation is taken from those errors.
pub spec fn Fit.fits(self, candidate: Candidate) -> Bool {
  variance = max(@best_chi_square / F64(@bearing_count), 1.0)
  candidate.chi_square <= @best_chi_square + 9.0 * variance
}

// Returns where each offered track that fits is at this tick.
pub fn Fit.positions_at(self, tick: Size) -> List<Point> {
  // No track that fits is left out, and no other is let in.
  claim every candidate in @offered_by_rung {
    if @fits(candidate) {
      any position in result { identical(position, candidate.track.at(tick)) }
    }
  }

  claim every position in result {
    any candidate in @offered_by_rung {
      @fits(candidate) and identical(position, candidate.track.at(tick))
    }
  }

  @offered_by_rung
    .filter(candidate => @is_fitting(candidate))
    .map(candidate => candidate.track.at(tick))
}

// Returns the indexes of the first and the last that fit.
fn Fit.span_of(self, candidates: [Candidate]) -> (Int, Int) {
  claim every index, candidate in candidates {
    if @fits(candidate) { result.0 <= index <= result.1 }
  }

  claim 0 <= result.0 <= result.1 < candidates.size
    and @fits(candidates[result.0])
    and @fits(candidates[result.1])

  (
    candidates.find_where(candidate => @is_fitting(candidate)) else panic("the best fits"),
    candidates.find_last_where(candidate => @is_fitting(candidate)) else panic("the best fits"),
  )
}

// Returns the bounds of the distances that fit. They reach to the next distances that were tried
// and didn't fit, or to 0 and infinity where there are none.
pub fn Fit.distance_bounds(self) -> (F64, F64) {
  // No distance that was tried and fits is left out.
  claim every candidate in @best_by_distance {
    if @fits(candidate) { result.0 <= candidate.distance <= result.1 }
  }

  // They don't reach past a distance if nothing fits there or beyond it.
  claim every index, edge in @best_by_distance {
    if every nearer in 0..=index { not @fits(@best_by_distance[nearer]) } {
      edge.distance <= result.0
    }
  }

  claim every index, edge in @best_by_distance {
    if every farther in index..@best_by_distance.size { not @fits(@best_by_distance[farther]) } {
      result.1 <= edge.distance
    }
  }

  (first, last) = @span_of(@best_by_distance)
  (
    @best_by_distance.get(first - 1)?.distance else 0.0,
    @best_by_distance.get(last + 1)?.distance else F64.infinity(),
  )
}

// Returns the best track, if the bearings leave little doubt of its distance.
fn Fit.pinned_track(self) -> Candidate? {
  (first, last) = @span_of(@best_by_distance)
  if first == 0 or last == @best_by_distance.size - 1 { return none }
  if @best_by_distance[last].distance / @best_by_distance[first].distance > pinned_ratio {
    return none
  }

  @best_by_distance.min_by(candidate => candidate.chi_square)
}

// A poor fit is never firm, however narrow its range is.
pub fn Fit.verdict(self) -> Verdict {
  claim (result is :poor_fit) == @is_poor()
  claim (result is :firm) == (@has_narrow_range() and not @is_poor())

  if @is_poor() { :poor_fit } else if @has_narrow_range() { :firm } else { :uncertain }
}

// Returns whether the distance is pinned down, and not beyond the ladder. A poor fit's can be too.
pub fn Fit.has_narrow_range(self) -> Bool {
  // It's never narrow while a distance beyond 22 km fits.
  claim if result {
    every candidate in @best_by_distance {
      if @fits(candidate) { candidate.distance <= 22_000.0 }
    }
  }

  // Nor while the farthest distance that fits is more than 1.6 times the nearest.
  claim if result {
    (first, last) = @span_of(@best_by_distance)
    not (@best_by_distance[last].distance / @best_by_distance[first].distance > 1.6)
  }

  @pinned_track() is not none and @distance_bounds().1 <= farthest
}

// Returns whether no straight track explains the bearings, as happens after a whale turns.
pub fn Fit.is_poor(self) -> Bool {
  // Noise alone gives a chi-square of n for n bearings, with a variance of 2n. The limit is four
  // standard deviations above that.
  claim if 1 <= @bearing_count <= 1_000_000 and 0.0 <= @best_chi_square <= 1e12 {
    deviations = (@best_chi_square - F64(@bearing_count)) / (2.0 * F64(@bearing_count)).sqrt()
    if result { deviations > 3.999 } else { deviations < 4.001 }
  }

  count = F64(@bearing_count)
  @best_chi_square > count + 4.0 * (2.0 * count).sqrt()
}

// Returns the best track's rung once that's pinned down. Until then the best would jump about among
// many that fit equally, so it returns the middle rung of those.
pub fn Fit.suggestion(self) -> Rung {
  if @pinned_track() is some(best) { return rung_of(best.distance) }
  var fitting = List<Rung>()
  for rung, candidate in @offered_by_rung {
    if @is_fitting(candidate) { fitting.push(rung) }
  }

  fitting[fitting.size / 2]
}

// The search is done as seen from a boat that had made its whole run, `drift`, in a straight line,
// and in units of the distance that's being tried. Only the boat's `swerve` from that steady run
// depends on the distance, so with no swerve every rung gets the same chi-square.
type Problem { sights: List<Sight>, newest: Bearing, ticks: F64, drift: Point }

// `time` runs from -1 at the oldest bearing to 0 at the newest, and `line` is a unit step along it.
type Sight { time: F64, swerve: Point, line: Point, weight: F64 }

// The source lies at `angle`, in radians, at time 0, and moves by `motion` in one unit of time.
type Estimate { distance: F64, angle: F64, motion: Point, chi_square: F64 = F64.infinity() }

fn Estimate.corrected(self, angle: F64, motion: Point) -> Estimate {
  Estimate { distance: @distance, angle: @angle + angle, motion: @motion.plus(motion) }
}

// The motions that keep to some speed. They're those within `radius` of the one that lies still.
type SpeedLimit { still: Point, radius: F64 }

fn SpeedLimit.allows(self, estimate: Estimate, correction: [F64; 3]) -> Bool {
  [_, east, north] = correction
  @still.distance_to(estimate.motion.plus(Point { east, north })) <= @radius
}

fn SpeedLimit.closest_to(self, motion: Point) -> Point {
  @still.plus(step(@still.bearing_to(motion), min(@still.distance_to(motion), @radius)))
}

fn better(first: Estimate, second: Estimate) -> Estimate {
  if second.chi_square < first.chi_square { second } else { first }
}

fn least_chi_square(estimates: [Estimate]) -> F64 {
  estimates.min_by(estimate => estimate.chi_square)?.chi_square else panic("the ladder has rungs")
}

fn Problem.new(bearings: [Bearing]) -> Problem {
  oldest = bearings[0]
  newest = bearings[bearings.size - 1]
  ticks = F64(newest.tick - oldest.tick)
  drift = newest.from.minus(oldest.from)
  sights = bearings.map(bearing => {
    time = F64(bearing.tick - newest.tick) / ticks
    Sight {
      time,
      swerve: bearing.from.minus(newest.from).minus(drift.times(time)),
      line: step(bearing.degrees, 1.0),
      weight: 1.0 / bearing.spread.to_radians().powi(2),
    }
  })

  Problem { sights, newest, ticks, drift }
}

// A track that meets the newest bearing at this distance, and the oldest at `ratio` times that.
fn Problem.first_estimate(self, distance: F64, ratio: F64) -> Estimate {
  motion = @motion_for(@newest.degrees, ratio)
  Estimate { distance, angle: @newest.degrees.to_radians(), motion }
}

// The motion of a source that ends in this direction, from `ratio` along the oldest bearing.
fn Problem.motion_for(self, degrees: F64, ratio: F64) -> Point {
  step(degrees, 1.0).minus(@sights[0].line.times(ratio))
}

fn Problem.speed_limit(self, distance: F64, knots: F64) -> SpeedLimit {
  SpeedLimit { still: @drift.times(-1.0 / distance), radius: knots * knot * @ticks / distance }
}

// Returns the start ratios, each moved to the closest that the limit allows. If it allows none,
// that leaves just the slowest.
fn Problem.ratios_under(self, limit: SpeedLimit) -> List<F64> {
  // The ratios' motions lie along the oldest bearing's line, which cuts a chord from the limit.
  line = @sights[0].line
  offset = @motion_for(@newest.degrees, 0.0).minus(limit.still)
  slowest = line.dot(offset)
  reach = max(limit.radius.powi(2) - line.cross(offset).powi(2), 0.0).sqrt()
  var ratios = start_ratios.map(ratio => ratio.clamp(slowest - reach, slowest + reach))
  ratios.dedup()
  ratios
}

fn Problem.candidate(self, estimate: Estimate) -> Candidate {
  distance = estimate.distance
  track = Track {
    tick: @newest.tick,
    position: @newest.from.plus(step(estimate.angle.to_degrees(), distance)),
    velocity: estimate.motion.times(distance).plus(@drift).times(1.0 / @ticks),
  }

  Candidate { distance, track, chi_square: estimate.chi_square }
}

// Tries each of the first distances, starting from its neighbor's answer. A search can stick in a
// poor hollow, so they're walked both ways, with a fresh start now and then.
fn Problem.walk(self) -> List<Estimate> {
  claim result.size == first_distances.size
  claim every index, estimate in result { identical(estimate.distance, first_distances[index]) }

  var estimates = List.filled(first_distances.size, @first_estimate(farthest, 1.0))
  var estimate = estimates[0]
  for index, distance in reverse first_distances {
    estimate = @search(estimate, distance)
    if index % 4 == 0 {
      ratio = start_ratios[index / 4 % start_ratios.size]
      estimate = better(estimate, @refine(@first_estimate(distance, ratio)))
    }

    estimates[index] = estimate
  }

  for index in 1..estimates.size {
    other = @refine(Estimate { ..estimates[index - 1], distance: first_distances[index] })
    estimates[index] = better(estimates[index], other)
  }

  estimates
}

fn Problem.worst_fitting(self, tried: [Estimate]) -> F64 {
  best = least_chi_square(tried)
  best + tolerance_for(best, @sights.size)
}

// A distance that fits better than both its neighbors may have a better one beside it. Finds the
// best such hollow whose floor could matter, and returns where its wider gap starts.
fn Problem.gap_at_hollow(self, tried: [Estimate]) -> Int? {
  limit = @worst_fitting(tried)
  var gap: Int? = none, lowest = F64.infinity()
  for index in 1..tried.size - 1 {
    (near, hollow, far) = (tried[index - 1], tried[index], tried[index + 1])
    if hollow.chi_square > min(min(near.chi_square, far.chi_square), lowest) { continue }

    // The floor is no lower than one side's slope would reach, if it ran on across the other gap.
    near_width = (hollow.distance / near.distance).ln()
    far_width = (far.distance / hollow.distance).ln()
    drop = max(
      (near.chi_square - hollow.chi_square) * far_width / near_width,
      (far.chi_square - hollow.chi_square) * near_width / far_width,
    )

    // A hollow beside a sheer step never levels out, so there's a limit to how narrow a gap gets.
    if drop > 0.2 + @slack(hollow.chi_square)
        and hollow.chi_square - drop <= limit
        and max(near_width, far_width) > 1e-6 {
      gap = if near_width > far_width { index - 1 } else { index }
      lowest = hollow.chi_square
    }
  }

  gap
}

// Returns the start of a wide gap between a distance that fits and one that doesn't.
fn Problem.gap_at_edge(self, tried: [Estimate]) -> Int? {
  limit = @worst_fitting(tried)
  for gap in 0..tried.size - 1 {
    (near, far) = (tried[gap], tried[gap + 1])
    is_edge = (near.chi_square <= limit) != (far.chi_square <= limit)
    if is_edge and far.distance / near.distance > edge_ratio { return gap }
  }

  none
}

// Returns how exactly a chi-square has to be found. Time isn't spent on one that's far too large.
fn Problem.slack(self, chi_square: F64) -> F64 {
  0.01 * max(chi_square - 2.0 * F64(@sights.size), 0.1)
}

// Finds the best track at a distance. Small steps can't take a track across the boat's own path,
// so after a close pass they may leave it on the wrong side, and it takes a leap to get over.
fn Problem.search(self, start: Estimate, distance: F64) -> Estimate {
  claim identical(result.distance, distance)

  followed = @refine(Estimate { ..start, distance })
  better(followed, @refine(@leap(followed)))
}

// Improves an estimate by the Levenberg-Marquardt method. It keeps to a limit that the start does.
fn Problem.refine(self, start: Estimate, limit: SpeedLimit? = none) -> Estimate {
  claim identical(result.distance, start.distance)

  var equations = @linearize(start), damping = 1e-9
  var best = Estimate { ..start, chi_square: equations.chi_square }
  for _ in 0..max_refinements {
    [angle, east, north] = equations.correction_under(limit, best, damping)
    promised = angle * equations.pull[0] + east * equations.pull[1] + north * equations.pull[2]
    if promised < @slack(best.chi_square) { break }
    trial = best.corrected(angle, Point { east, north })
    next = @linearize(trial)
    if next.chi_square < best.chi_square {
      best = Estimate { ..trial, chi_square: next.chi_square }
      equations = next
      damping /= 10.0
    } else {
      damping = max(10.0 * damping, 1e-3)
    }
  }

  best
}

// Returns the track that lies closest to the lines of the bearings. That's a linear problem, which
// has no hollows to stick in. The estimate's ranges only say how much each line counts.
fn Problem.leap(self, estimate: Estimate) -> Estimate {
  toward = step(estimate.angle.to_degrees(), 1.0)
  var equations = Equations {}
  for sight in @sights {
    offset = sight.offset(estimate, toward)
    line = sight.line.times(1.0 / (offset.length() + 1e-6))
    equations.add(sight, toward, line, line.cross(offset))
  }

  [across, east, north] = equations.correction(estimate, 0.0)
  estimate.corrected(across.atan(), Point { east, north })
}

// Returns the step from the boat to the source. `toward` is a unit step at the estimate's angle.
fn Sight.offset(self, estimate: Estimate, toward: Point) -> Point {
  toward.plus(estimate.motion.times(@time)).minus(@swerve.times(1.0 / estimate.distance))
}

// The normal equations for a change to an estimate's angle and the two parts of its motion. The
// matrix is symmetric, so only its lower half is filled in.
type Equations {
  matrix: [[F64; 3]; 3] = [[0.0; 3]; 3],
  pull: [F64; 3] = [0.0; 3],
  chi_square: F64 = 0.0,
}

fn Problem.linearize(self, estimate: Estimate) -> Equations {
  toward = step(estimate.angle.to_degrees(), 1.0)
  var equations = Equations {}
  for sight in @sights {
    offset = sight.offset(estimate, toward)
    error = sight.line.cross(offset).atan2(sight.line.dot(offset))

    // The small term keeps this finite for a track that runs right through the boat.
    equations.add(sight, toward, offset.times(1.0 / (offset.dot(offset) + 1e-12)), error)
  }

  equations
}

// `line` points at the source, and its length is 1 over the range.
inline fn Equations.add(edit self, sight: Sight, toward: Point, line: Point, error: F64) {
  slopes = [line.dot(toward), line.north * sight.time, -line.east * sight.time]
  @chi_square += sight.weight * error * error
  for row in 0..3 {
    @pull[row] += sight.weight * slopes[row] * error
    for column in 0..=row {
      @matrix[row][column] += sight.weight * slopes[row] * slopes[column]
    }
  }
}

// Solves the equations by elimination. Damping makes the matrix positive definite, so no pivot
// is 0. The least damping is in scale with the motion, which is huge when the distance is tiny.
fn Equations.correction(self, estimate: Estimate, damping: F64) -> [F64; 3] {
  var matrix = @matrix, pull = @pull
  least = 1e-3 / (1.0 + estimate.motion.dot(estimate.motion))
  for row in 0..3 {
    matrix[row][row] += damping * @matrix[row][row] + least
    for column in 0..row { matrix[column][row] = @matrix[row][column] }
  }

  for pivot in 0..3 {
    for row in 0..3 {
      if row == pivot { continue }
      factor = matrix[row][pivot] / matrix[pivot][pivot]
      for column in 0..3 { matrix[row][column] -= factor * matrix[pivot][column] }
      pull[row] -= factor * pull[pivot]
    }
  }

  [pull[0] / matrix[0][0], pull[1] / matrix[1][1], pull[2] / matrix[2][2]]
}

// Returns the best correction that keeps to the limit. It adds a spring that pulls the source
// toward lying still, and finds by bisection how stiff that has to be.
fn Equations.correction_under(
  self,
  speed_limit: SpeedLimit?,
  estimate: Estimate,
  damping: F64,
) -> [F64; 3] {
  free = @correction(estimate, damping)
  limit = speed_limit else return free
  if limit.allows(estimate, free) { return free }

  stretch = limit.still.minus(estimate.motion)
  var too_soft = 1e-30, stiff_enough = 1e18, found = [0.0; 3]
  for _ in 0..20 {
    stiffness = (too_soft * stiff_enough).sqrt()
    var held = copy self
    held.matrix[1][1] += stiffness
    held.matrix[2][2] += stiffness
    held.pull[1] += stiffness * stretch.east
    held.pull[2] += stiffness * stretch.north
    change = held.correction(estimate, damping)
    if limit.allows(estimate, change) {
      stiff_enough = stiffness
      found = change
    } else {
      too_soft = stiffness
    }
  }

  found
}
