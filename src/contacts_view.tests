import ./boat { Course, Helm }
import ./kit { Kit }
import ./readback
import ./voyages { Stage, sail }

test "the printed range takes in all of the distances, and little more" (start: u16, width: u16) {
  (low, high) = (F64(start % 30_000), F64(start % 30_000 + 1) + F64(width % 30_000))
  (first, some(last)) = range_text((low, high)).cut_text("–") else panic("it has two ends")
  shown_low = first.to_float() else panic("it's a number")
  expect shown_low <= low / 1000.0
  if low <= 22_000.0 { expect low / 1000.0 - shown_low < precision(low) }
  if high > 22_000.0 {
    expect last == "23+"
  } else {
    shown_high = last.to_float() else panic("it's a number")
    expect 0.0 <= shown_high - high / 1000.0 < precision(high)
  }
}

// In kilometers.
fn precision(meters: F64) -> F64 {
  if meters < 10_000.0 { 0.1 } else { 1.0 }
}

test "the tall violet bars are the distances that fit, and they agree with the printed range" {
  station = Station(each(Stage.all).at_nursery_bank(each(1..7)))
  found = station.fit else panic("there are enough bearings")
  bars = each(37, 61, 100)
  var frame = Frame.new((bars + 3, height(station)))
  draw(edit frame, station)

  var due = Set<Int>()
  for rung, candidate in found.offered_by_rung {
    if found.is_fitting(candidate) { due.add(rung * bars / 100) }
  }

  for bar, cell in readback.cells(frame)[frame.rows - 3][2..2 + bars] {
    expect (cell.char is '▅'..='█') == due.has(bar)
    expect (cell.color == paint.violet) == due.has(bar)
  }

  (low, high) = found.distance_bounds()
  expect frame.text().contains("Distance {range_text((low, high))} km")
  (first, last) = (due.keys()[0], due.keys()[due.size - 1])
  expect 0 <= first - bar_at(low, bars) <= 1 and 0 <= bar_at(high, bars) - last <= 1
}

// The bars go from 150 m to 22 km, in a hundred steps of the same ratio.
fn bar_at(meters: F64, bars: Int) -> Int {
  share = (meters / 150.0).ln() / (22_000.0 / 150.0).ln()
  (99.0 * share).round().to_int_clamped(0, 99) * bars / 100
}

test "the kilometers and the guess are marked under their own bars" {
  var station = Station(each(Stage.all).at_nursery_bank(1))
  station.slide_guess(-100)
  station.slide_guess(each(15, 60))
  bars = each(37, 100)
  var frame = Frame.new((bars + 3, height(station)))
  draw(edit frame, station)
  marks = frame.text().lines()[frame.rows - 2][2..].replace("▲", "^") + " "
  expect marks.find('^') == bar_at(station.guess()?.distance else panic("it has a fit"), bars)
  for (label, meters) in [
    (".2", 200.0),
    (".5", 500.0),
    ("1", 1e3),
    ("2", 2e3),
    ("5", 5e3),
    ("10", 1e4),
    ("20", 2e4),
  ] {
    bar = 1 + (marks.find_bytes(" {label} ") else panic("{label} isn't marked"))
    expect 0 <= bar - bar_at(meters, bars) <= 1
  }
}

fn scale_of(station: Station, bars: Int) -> List<Char> {
  var frame = Frame.new((bars + 3, height(station)))
  draw(edit frame, station)
  readback.cells(frame)[frame.rows - 2].map(cell => cell.char)
}

test "wherever the ▲ is, each number is whole and in its place, or else gone from under it" {
  var station = Station(each(Stage.all).at_nursery_bank(1))
  bars = each(37, 38, 47, 61, 100)

  // On the first bar, the ▲ is clear of them all.
  station.slide_guess(-100)
  numbers = scale_of(station, bars).map(char => if char == '▲' { ' ' } else { char })
  expect numbers.map(char => "{char}").join("").words().count() == 7

  for rung in 0..100 {
    marked = 2 + rung * bars / 100
    var due = copy numbers
    if numbers[marked] != ' ' {
      // No number is over two characters long, and none touches the next.
      for column in marked - 1..min(marked + 2, due.size) { due[column] = ' ' }
    }

    due[marked] = '▲'
    expect scale_of(station, bars) == due
    station.slide_guess(1)
  }
}

test "at every step, the narrowest panel shows the whole guess, and whether it fits" {
  var station = Station(each(Stage.all).at_nursery_bank(each(1..12)))
  found = (copy station.fit) else panic("there are enough bearings")
  station.slide_guess(-100)
  for candidate in found.offered_by_rung {
    var frame = Frame.new((40, height(station)))
    draw(edit frame, station)
    line = frame.text().lines()[frame.rows - 1]
    expect line.ends_with(if found.is_fitting(candidate) { " kn" } else { " kn misfit" })
    station.slide_guess(1)
  }
}

// Expects the narrowest panel to date the distance just when the guess is over three minutes old.
fn expect_dated(station: Station) {
  var frame = Frame.new((40, height(station)))
  draw(edit frame, station)
  lines = frame.text().lines()
  (heading, figures) = (lines[0], lines[frame.rows - 4].trim())
  guess = station.guess() else {
    expect not heading.contains("guess now") and not figures.contains(" km")
    return
  }

  expect ["km  firm", "km  UNCERTAIN", "km  POOR FIT"].any(verdict => figures.ends_with(verdict))
  seconds = 10 * (station.trip.tick - guess.track.tick)
  if seconds <= 180 {
    expect figures.starts_with("Distance ") and not heading.contains("guess now")
    return
  }

  expect figures.starts_with("{seconds / 60}min ago ") and not figures.contains("Distance")
  expect lines.any(line => line.starts_with(" ▸") and line.contains(" {seconds / 60}min"))
  meters = guess.track.at(station.trip.tick).distance_to(station.trip.boat.position)
  now = if meters > 999_000.0 { "999+" } else { kilometers(meters) }
  expect heading.contains("CONTACTS guess now {now} km ─")
}

test "any distance that's over three minutes old is shown with its age" (
  seed: u8,
  course: Course,
  rungs: i8,
) {
  expect_dated_as_it_fades(seed, course, rungs)
}

test "an old distance is shown with its age for a voice that's first heard after the dive" {
  expect_dated_as_it_fades(224, 0, 0)
}

// The first voice fades as the boat dives and speeds up. The second is never marked.
fn expect_dated_as_it_fades(seed: Int, course: Course, rungs: Int) {
  var trip = Trip(:nursery_bank, seed, Kit {})
  while not trip.is_over {
    if trip.logbook.contacts.is_empty() and trip.logbook.voices.first() is some(voice) {
      trip.obey(:mark(voice))
    }

    if trip.tick == 30 { trip.obey(:steer(Helm { course, knots: 10, depth: 300 })) }
    trip.advance()
    if not (30 < trip.tick <= 72 or trip.tick % 200 == 0) { continue }
    var station = Station(trip)
    expect_dated(station)
    station.slide_guess(rungs)
    expect_dated(station)
    station.select_next(1)
    expect_dated(station)
  }
}

test "a guess that's over 999 km off by now fits in the heading" {
  orders = [(0m, Helm { course: 210 }), (30m, Helm { course: 210, knots: 12 })]
  var station = Station(sail(:nursery_bank, 31, orders, until: 60m))
  station.slide_guess(-100)
  for _ in 0..100 {
    expect_dated(station)
    station.slide_guess(1)
  }

  var frame = Frame.new((40, height(station)))
  draw(edit frame, station)
  expect frame.text().contains("guess now 999+ km")
}

test distance_text {
  9940.0    => "9.9"
  9960.0    => "10"
  999_000.0 => "999"
  999_001.0 => "999+"
}
