// The track-fitting aid. Its only input is a list of bearings.
//
// It has src/track_search.stet find the straight, steady track that best matches the bearings, at
// each of many distances. Every distance that matches nearly as well as the best is said to fit.
// Until the boat turns or changes speed that's all of them, since a near, slow whale and a far,
// fast one then give just the same bearings.
//
// Bearings often leave the speed as open as the distance, and the best track can then be absurdly
// fast. So where a much slower one fits too, it offers that instead.
import ./geometry { Point }
import ./ladder { Rung, farthest, rung_count, rung_of }
import ./sonar { Bearing }
import ./track_search { Candidate, Problem }

// A track has four unknowns, so fewer bearings than this say next to nothing.
pub const fewest_bearings = 6

// A track fits if its chi-square is within this of the best, which is three standard deviations.
const usual_tolerance = 9.0

// The distance is pinned down when the farthest that fits is within this factor of the nearest.
const pinned_ratio = 1.6

// A track at up to this many knots is offered as it is, however slow a one would also fit.
const modest_knots = 20.0

// A faster one gives way to a track that fits under the lowest of these limits, in knots. That may
// be twice as fast as the slowest that fits, and the smaller steps leave room for the search to
// miss one that barely does.
const speed_limits = List.filled_by(80, index => 5.0 * 1.5.powi(index))

// What the aid says of its range of distances.
pub type Verdict = poor_fit | firm | uncertain

// Distances are from the place of the newest bearing.
pub type Fit {
  // Each rung's best track, which says how well its distance fits.
  pub readonly best_by_rung: List<Candidate>,
  // The track that each rung offers to the player.
  pub readonly offered_by_rung: List<Candidate>,
  pub readonly bearing_count: Size,
  pub readonly best_chi_square: F64,
  // The best track at each distance that was tried, nearest first.
  best_by_distance: List<Candidate>,
}
  claim @offered_by_rung.size == rung_count and @best_by_rung.size == rung_count
  // Offering a slower track never moves a distance, rules one out or lets one in.
  claim every rung in 0..rung_count {
    identical(@offered_by_rung[rung].distance, @best_by_rung[rung].distance)
      and @fits(@offered_by_rung[rung]) == @fits(@best_by_rung[rung])
  }
  claim every near in 0..@best_by_distance.size {
    every far in near..@best_by_distance.size {
      0.0 <= @best_by_distance[near].distance <= @best_by_distance[far].distance
    }
  }

// Returns none if there are too few bearings. They have to be in order of time, one to a tick.
pub fn solve(bearings: [Bearing]) -> Fit? uses nothing {
  claim (result is not none) == (bearings.size >= 6)
  claim if result is some(found) { found.bearing_count == bearings.size }

  if bearings.size < fewest_bearings { return none }
  problem = Problem(bearings)
  (by_rung, by_distance) = problem.best_tracks(best => best + tolerance_for(best, bearings.size))
  best = by_distance.min_by(candidate => candidate.chi_square) else panic("the ladder has rungs")
  var fit = Fit {
    best_by_rung: by_rung,
    offered_by_rung: by_rung,
    bearing_count: bearings.size,
    best_chi_square: best.chi_square,
    best_by_distance: by_distance,
  }

  fit.offer_what_fits()
  fit.offer_slower_tracks(problem)
  fit
}

// A rung stands for all the distances that are closest to it. If its own doesn't fit and another
// does, it offers the best of those, or the nearest if they're above the ladder.
fn Fit.offer_what_fits(edit self) {
  for other in @best_by_distance.sorted_by(
    other => (max(other.distance, farthest), other.chi_square)
  ) {
    rung = rung_of(other.distance)
    if @is_fitting(other) and not @is_fitting(@offered_by_rung[rung]) { @put_on_rung(other) }
  }

  if @pinned_track() is some(best) { @put_on_rung(best) }
}

fn Fit.put_on_rung(edit self, candidate: Candidate) {
  rung = rung_of(candidate.distance)
  @best_by_rung[rung] = candidate
  @offered_by_rung[rung] = candidate
}

// Once the distance is pinned down, the guess stays the best track whatever its speed.
fn Fit.offer_slower_tracks(edit self, problem: Problem) {
  pinned = @pinned_track().map(best => rung_of(best.distance))
  for rung in 0..rung_count {
    if pinned != rung {
      @offered_by_rung[rung] =
        @slowed(@best_by_rung[rung], @offered_by_rung[max(rung - 1, 0)], problem)
    }
  }
}

// Returns the track to offer in place of a rung's best. `neighbor` is what the rung before offers.
fn Fit.slowed(self, best: Candidate, neighbor: Candidate, problem: Problem) -> Candidate {
  claim identical(result.distance, best.distance) and @fits(result) == @fits(best)

  if not @is_fitting(best) or best.track.knots() <= modest_knots { return best }
  var limits = speed_limits.filter(knots => knots < best.track.knots())

  // What was too slow for the neighbor is usually too slow here, and then so is every lower limit.
  if limits.find_last_where(knots => knots < neighbor.track.knots()) is some(index)
      and @fitting_under(limits[index], best.distance, problem) is none {
    limits.remove_range(0, index + 1)
  }

  for knots in limits {
    if @fitting_under(knots, best.distance, problem) is some(slower) { return slower }
  }

  best
}

// Looks for a track at this distance that fits, and is no faster than this.
fn Fit.fitting_under(self, knots: F64, distance: F64, problem: Problem) -> Candidate? {
  claim if result is some(found) { @fits(found) and identical(found.distance, distance) }

  problem.track_under(knots, distance, candidate => @is_fitting(candidate))
}

// When even the best track matches badly, the aid is that much less sure of everything.
fn tolerance_for(best_chi_square: F64, bearing_count: Size) -> F64 {
  usual_tolerance * max(best_chi_square / F64(bearing_count), 1.0)
}

pub fn Fit.tolerance(self) -> F64 { tolerance_for(@best_chi_square, @bearing_count) }

pub fn Fit.is_fitting(self, candidate: Candidate) -> Bool {
  claim result == @fits(candidate)

  // Whatever the tolerance, a track that matches as well as the best is never ruled out.
  claim if @bearing_count > 0
      and candidate.chi_square <= @best_chi_square
      and 0.0 <= @best_chi_square <= 1e12 {
    result
  }

  candidate.chi_square <= @best_chi_square + @tolerance()
}

// What `is_fitting` has to work out, kept apart from it for the claims. The track's chi-square is
// within three standard deviations of the best. If the best track's errors are larger than
// the bearings' spreads, a standard deviation is taken from those errors.
pub spec fn Fit.fits(self, candidate: Candidate) -> Bool {
  variance = max(@best_chi_square / F64(@bearing_count), 1.0)
  candidate.chi_square <= @best_chi_square + 9.0 * variance
}

// Returns where each offered track that fits is at this tick.
pub fn Fit.positions_at(self, tick: Size) -> List<Point> {
  // No track that fits is left out, and no other is let in.
  claim every candidate in @offered_by_rung {
    if @fits(candidate) {
      any position in result { identical(position, candidate.track.at(tick)) }
    }
  }

  claim every position in result {
    any candidate in @offered_by_rung {
      @fits(candidate) and identical(position, candidate.track.at(tick))
    }
  }

  @offered_by_rung
    .filter(candidate => @is_fitting(candidate))
    .map(candidate => candidate.track.at(tick))
}

// Returns the indexes of the first and the last that fit.
fn Fit.span_of(self, candidates: [Candidate]) -> (Int, Int) {
  claim every index, candidate in candidates {
    if @fits(candidate) { result.0 <= index <= result.1 }
  }

  claim 0 <= result.0 <= result.1 < candidates.size
    and @fits(candidates[result.0])
    and @fits(candidates[result.1])

  (
    candidates.find_where(candidate => @is_fitting(candidate)) else panic("the best fits"),
    candidates.find_last_where(candidate => @is_fitting(candidate)) else panic("the best fits"),
  )
}

// Returns the bounds of the distances that fit. They reach to the next distances that were tried
// and didn't fit, or to 0 and infinity where there are none.
pub fn Fit.distance_bounds(self) -> (F64, F64) {
  // No distance that was tried and fits is left out.
  claim every candidate in @best_by_distance {
    if @fits(candidate) { result.0 <= candidate.distance <= result.1 }
  }

  // They don't reach past a distance if nothing fits there or beyond it.
  claim every index, edge in @best_by_distance {
    if every nearer in 0..=index { not @fits(@best_by_distance[nearer]) } {
      edge.distance <= result.0
    }
  }

  claim every index, edge in @best_by_distance {
    if every farther in index..@best_by_distance.size { not @fits(@best_by_distance[farther]) } {
      result.1 <= edge.distance
    }
  }

  (first, last) = @span_of(@best_by_distance)
  (
    @best_by_distance.get(first - 1)?.distance else 0.0,
    @best_by_distance.get(last + 1)?.distance else F64.infinity(),
  )
}

// Returns the best track, if the bearings leave little doubt of its distance.
fn Fit.pinned_track(self) -> Candidate? {
  (first, last) = @span_of(@best_by_distance)
  if first == 0 or last == @best_by_distance.size - 1 { return none }
  if @best_by_distance[last].distance / @best_by_distance[first].distance > pinned_ratio {
    return none
  }

  @best_by_distance.min_by(candidate => candidate.chi_square)
}

// A poor fit is never firm, however narrow its range is.
pub fn Fit.verdict(self) -> Verdict {
  claim (result is :poor_fit) == @is_poor()
  claim (result is :firm) == (@has_narrow_range() and not @is_poor())

  if @is_poor() { :poor_fit } else if @has_narrow_range() { :firm } else { :uncertain }
}

// Returns whether the distance is pinned down, and not beyond the ladder. A poor fit's can be too.
pub fn Fit.has_narrow_range(self) -> Bool {
  // It's never narrow while a distance beyond 22 km fits.
  claim if result {
    every candidate in @best_by_distance {
      if @fits(candidate) { candidate.distance <= 22_000.0 }
    }
  }

  // Nor while the farthest distance that fits is more than 1.6 times the nearest.
  claim if result {
    (first, last) = @span_of(@best_by_distance)
    not (@best_by_distance[last].distance / @best_by_distance[first].distance > 1.6)
  }

  @pinned_track() is not none and @distance_bounds().1 <= farthest
}

// Returns whether no straight track explains the bearings, as happens after a whale turns.
pub fn Fit.is_poor(self) -> Bool {
  // Noise alone gives a chi-square of n for n bearings, with a variance of 2n. The limit is four
  // standard deviations above that.
  claim if 1 <= @bearing_count <= 1_000_000 and 0.0 <= @best_chi_square <= 1e12 {
    deviations = (@best_chi_square - F64(@bearing_count)) / (2.0 * F64(@bearing_count)).sqrt()
    if result { deviations > 3.999 } else { deviations < 4.001 }
  }

  count = F64(@bearing_count)
  @best_chi_square > count + 4.0 * (2.0 * count).sqrt()
}

// Returns the best track's rung once that's pinned down. Until then the best would jump about among
// many that fit equally, so it returns the middle rung of those.
pub fn Fit.suggestion(self) -> Rung {
  if @pinned_track() is some(best) { return rung_of(best.distance) }
  var fitting = List<Rung>()
  for rung, candidate in @offered_by_rung {
    if @is_fitting(candidate) { fitting.push(rung) }
  }

  fitting[fitting.size / 2]
}
