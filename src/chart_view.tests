import random
import ./boat { Helm }
import ./kit { Kit }
import ./readback
import ./sites { Site }
import ./voyages { Stage, sail }

// Returns the column and the row of a place, or none if it's off the chart.
fn cell_of(place: Point, take chart: Chart, size: (Int, Int)) -> (Int, Int)? {
  var frame = Frame.new(size)
  chart.label(place, "#", paint.plain)
  chart.show(edit frame)
  for row, line in frame.text().lines() {
    if line.char_list().find('#') is some(column) { return (column, row) }
  }

  none
}

// The violet on the chart has to be just where the tracks that fit are now.
fn expect_all_that_fits(station: Station, size: (Int, Int)) {
  var frame = Frame.new(size)
  draw(edit frame, station)
  found = station.fit else panic("there are enough bearings")
  chart = Chart.around(places_to_show(station), size.0, size.1 - 1)
  var due = Set<(Int, Int)>()
  for candidate in found.offered_by_rung {
    if not found.is_fitting(candidate) { continue }
    cell = cell_of(candidate.track.at(station.trip.tick), chart, size)
    due.add(cell else panic("the track at {candidate.distance} m is off the chart"))
  }

  for row, cells in readback.cells(frame) {
    for column, cell in cells {
      // The guess, the boat and its wake are drawn on top.
      is_covered = [paint.amber, paint.plain, wake_color].has(cell.color)
      if not is_covered {
        expect (cell.color == paint.violet) == due.has((column, row))
      }
    }
  }
}

test "the chart shows every position that fits, and no other" {
  trip = each(Stage.all).at_nursery_bank(each(1..7))
  expect_all_that_fits(Station(trip), each((40, 13), (80, 38)))
}

test "the chart still shows every position that fits after the contact has faded" {
  dives_at = each(2m, 12m)
  orders = [(0m, Helm {}), (dives_at, Helm { depth: 240 })]
  trip = sail(:nursery_bank, each(1..7), orders, until: dives_at + each(5m, 30m))
  expect_all_that_fits(Station(trip), each((40, 13), (80, 38)))
}

// Marks the first voice, listens for a while, and then runs off for up to two hours, too fast to
// hear much. The guess is often moved.
fn wandered(seed: Int) -> Station {
  var rng = random.stream(seed, 9), trip = Trip(Site.all[seed % 6], seed, Kit {})
  if trip.logbook.voices.first() is some(voice) { trip.obey(:mark(voice)) }
  for (knots, most_ticks) in [(4, 90), (4, 90), (12, [1, 120, 720][rng.below(3)])] {
    trip.obey(:steer(Helm { course: 15 * rng.below(24), knots }))
    for _ in 0..rng.below(most_ticks) { trip.advance() }
  }

  var station = Station(trip)
  if rng.chance(0.5) { station.slide_guess(rng.between(-60, 60)) }
  station
}

test "the chart takes in what's within 30 km, widens for nothing else, and says what it leaves off" {
  set_time_limit(120s)
  var seen = Set<(Bool, Bool)>()
  for seed in 0..120 {
    var station = wandered(seed)
    if station.fit is none { continue }
    for is_zoomed in [false, true] {
      station.is_zoomed = is_zoomed
      for size in [(40, 10), (80, 38)] { seen.add((is_zoomed, expect_framed(station, size))) }
    }
  }

  expect seen.size == 4
}

// Returns whether anything is off the chart.
fn expect_framed(station: Station, size: (Int, Int)) -> Bool {
  (some(found), some(guess)) = (station.fit, station.guess()) else panic("it has a fit")
  (boat, tick) = (station.trip.boat.position, station.trip.tick)
  guessed = guess.track.at(tick)
  positions = found.positions_at(tick) + [guessed]
  due: List<Point> = if station.is_zoomed {
    [guessed]
  } else {
    positions.filter(position => boat.distance_to(position) <= 30_000.0)
  }

  // The closest chart of what's due, with ten minutes of wake and 600 m around the boat.
  room = Point { east: 600.0, north: 600.0 }
  places = due + station.trip.wake.last_items(60) + [boat.plus(room), boat.minus(room)]
  chart = Chart.around(places, size.0, size.1 - 1)
  expect Chart.around(places_to_show(station), size.0, size.1 - 1) == chart

  var frame = Frame.new(size)
  draw(edit frame, station)
  off = positions.filter(position => cell_of(position, chart, size) is none)
  expect not off.any(position => due.has(position))
  expect frame.text().contains("off chart") == (not off.is_empty())
  not off.is_empty()
}
