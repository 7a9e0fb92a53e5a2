// The list of voices, and below it what the fitting aid makes of the selected one.
import extra/tui { Color, Frame }
import ./fit { Fit }
import ./geometry { ticks_per_minute }
import ./ladder { rung_count }
import ./paint { ink, kilometers }
import ./sources { Voice }
import ./station { Station }
import ./track_search { Candidate }
import ./trip { Trip, recording_ticks }

const aid_rows = 4

// A bearing is old after this long, and what was worked out from it is then shown with its age.
const old_after = 3 * ticks_per_minute

pub fn height(station: Station) -> Size { 1 + max(station.trip.logbook.voices.size, 2) + aid_rows }

pub fn draw(edit frame: Frame, station: Station) {
  paint.heading(edit frame, "CONTACTS", guess_remark(station))
  for index, voice in station.trip.logbook.voices {
    draw_voice(edit frame, 1 + index, station.trip, voice, station.selected == voice)
  }

  voice = station.selected else return frame.put(2, 1, "Nothing heard yet", ink(paint.quiet))
  top = frame.rows - aid_rows
  if station.fit is some(found) {
    draw_aid(edit frame, top, station, found, minutes_old(station.trip, voice))
  } else if station.trip.logbook.contact(voice) is none {
    frame.put(2, top + 1, "Not marked, so no bearings are kept", ink(paint.quiet))
  } else {
    count = station.trip.logbook.collected(voice).size
    frame.put(2, top + 1, "Collecting bearings: {count} of {fit.fewest_bearings}", ink(paint.quiet))
  }
}

// Returns the age of a voice's newest bearing, or none if that isn't old.
fn minutes_old(trip: Trip, voice: Voice) -> Int? {
  heard = trip.logbook.latest(voice) else panic("a listed voice has been heard")
  age = trip.tick - heard.bearing.tick
  if age > old_after { age / ticks_per_minute } else { none }
}

// The aid's distances are as at the newest bearing. Once that's old, this gives the present one.
fn guess_remark(station: Station) -> List<(Text, Color)> {
  trip = station.trip
  guess = station.guess() else return []
  if minutes_old(trip, station.selected else return []) is none { return [] }
  meters = trip.boat.position.distance_to(guess.track.at(trip.tick))
  [("guess now ", paint.quiet), ("{distance_text(meters)} km ", paint.amber)]
}

// A guess can swim any distance while no bearings come in.
fn distance_text(meters: F64) -> Text {
  if meters > 999_000.0 { "999+" } else { kilometers(meters) }
}

fn draw_voice(edit frame: Frame, row: Int, trip: Trip, voice: Voice, is_selected: Bool) {
  heard = trip.logbook.latest(voice) else panic("a listed voice has been heard")
  signal: (Text, Color) = if minutes_old(trip, voice) is some(minutes) {
    ("{minutes}min".pad_end(7), paint.quiet)
  } else {
    (paint.bars(heard.strength).pad_end(7), paint.green)
  }

  color = if is_selected { paint.amber } else { paint.plain }
  paint.write(edit frame, 1, row, [
    (if is_selected { "▸" } else { " " }, color),
    ("{trip.logbook.letter(voice) else '·'} {voice.species.title.pad_end(12)} ", color),
    ("{paint.compass(heard.bearing.degrees)} ", paint.plain),
    signal,
    (
      if trip.logbook.contact(voice)?.logged.is_empty() == false { "log " } else { "    " },
      paint.green,
    ),
    recording_status(trip, voice),
  ])
}

fn recording_status(trip: Trip, voice: Voice) -> (Text, Color) {
  ticks = trip.recorded_ticks(voice)
  if trip.logbook.has_cried_out(voice) {
    ("scared", paint.red)
  } else if trip.has_recorded(voice) {
    ("● rec", paint.green)
  } else if ticks > 0 {
    ("○ {100 * ticks / recording_ticks}%", paint.amber)
  } else {
    ("", paint.plain)
  }
}

fn draw_aid(edit frame: Frame, top: Int, station: Station, found: Fit, age: Int?) {
  (verdict, color): (Str, Color) = match found.verdict() {
    :poor_fit => ("POOR FIT", paint.red)
    :firm => ("firm", paint.green)
    :uncertain => ("UNCERTAIN", paint.violet)
  }

  paint.write(edit frame, 2, top, [
    (if age is some(minutes) { "{minutes}min ago " } else { "Distance " }, paint.quiet),
    ("{range_text(found.distance_bounds())} km  {verdict}", color),
  ])

  rung = station.guessed_rung() else panic("a fit has a guess")
  draw_ladder(edit frame, top + 1, found, rung)
  guess = found.offered_by_rung[rung]
  paint.write(edit frame, 2, top + 3, [
    (if station.picked is none { "Guess " } else { "Yours " }, paint.quiet),
    ("{kilometers(guess.distance)} km, ", paint.amber),
    (
      "{paint.compass(guess.track.velocity.direction())} at {speed_text(guess.track.knots())} kn",
      paint.amber,
    ),
    (if station.has_misfit() { " misfit" } else { "" }, paint.red),
  ])
}

// A speed has no upper limit, and the line has room for six characters of it.
fn speed_text(knots: F64) -> Text {
  if knots > 9999.0 { "9999+" } else { knots.to_fixed(1) }
}

// Both ends are rounded outward. Distances past the ladder's end are all shown by a "+".
fn range_text(bounds: (F64, F64)) -> Text {
  (low, high) = (min(bounds.0, ladder.farthest), bounds.1)
  start = kilometers((low / last_figure(low)).floor() * last_figure(low))
  if high > ladder.farthest {
    return "{start}–{kilometers(ladder.distance_of(rung_count))}+"
  }

  "{start}–{kilometers((high / last_figure(high)).ceil() * last_figure(high))}"
}

// The meters that the last figure of a printed distance stands for.
fn last_figure(meters: F64) -> F64 {
  if meters < 10_000.0 { 100.0 } else { 1000.0 }
}

// A bar for each distance, as tall as its best track matches. One that fits is at least half tall.
fn draw_ladder(edit frame: Frame, row: Int, found: Fit, guessed_rung: Int) {
  columns = min(frame.columns - 3, rung_count)
  for column in 0..columns {
    best = best_in_column(found, column, columns)
    excess = (best.chi_square - found.best_chi_square) / found.tolerance()
    if found.is_fitting(best) {
      frame.put(
        2 + column,
        row,
        ["█", "▇", "▆", "▅"][(excess * 4.0).to_int_clamped(0, 3)],
        ink(paint.violet),
      )
    } else {
      frame.put(2 + column, row, if excess < 3.0 { "▂" } else { "▁" }, ink(paint.faint))
    }
  }

  marked = 2 + guessed_rung * columns / rung_count
  for (meters, label) in [
    (200.0, ".2"),
    (500.0, ".5"),
    (1000.0, "1"),
    (2000.0, "2"),
    (5000.0, "5"),
    (10_000.0, "10"),
    (20_000.0, "20"),
  ] {
    rung = found.offered_by_rung.partition_point(candidate => candidate.distance < meters)
    start = 2 + rung * columns / rung_count

    // A part of a number would read as another number.
    if not (start <= marked < start + label.size) {
      frame.put(start, row + 1, label, ink(paint.quiet))
    }
  }

  frame.put(marked, row + 1, "▲", paint.bold(paint.amber))
}

// When there are fewer columns than rungs, each bar stands for several.
fn best_in_column(found: Fit, column: Int, columns: Int) -> Candidate {
  require 0 <= column < columns <= rung_count

  // A bar fits exactly when one of its rungs does.
  claim every rung, candidate in found.offered_by_rung {
    if rung * columns / rung_count == column and found.fits(candidate) { found.fits(result) }
  }

  claim any rung, best in found.best_by_rung {
    rung * columns / rung_count == column
      and identical(best, result)
      and found.fits(found.offered_by_rung[rung]) == found.fits(result)
  }

  shown = found.best_by_rung[
    (column * rung_count).ceil_div(columns)..((column + 1) * rung_count).ceil_div(columns)
  ]
  shown.min_by(candidate => candidate.chi_square) else panic("each column has a rung")
}
