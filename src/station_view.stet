// The screen during a trip, and its keys.
import extra/term_ui as ui
import extra/tui { Color, Frame }
import ./advice
import ./chart_view
import ./contacts_view
import ./depths_view
import ./paint { Area }
import ./station { Pace, Station }
import ./trip { Trip }
import ./water_view
import ./waterfall
import ./geometry

const keys = [
  ("←→↑↓", "steer"),
  ("v", "depths"),
  ("w/s", "speed"),
  ("Tab", "pick"),
  ("m", "mark"),
  ("[]", "guess"),
  ("l", "log"),
  ("1-4", "clock"),
  ("?", "help"),
]

const depths_keys = [
  ("↑↓", "choose a depth"),
  ("Enter", "go there"),
  ("Tab", "pick a voice"),
  ("Esc", "back"),
  ("?", "help"),
]

const question_keys = [("y", "surface"), ("n", "stay below")]

pub fn handle_keys(edit station: Station) {
  claim station.trip.continues((old station).trip)

  // Opening DEPTHS leaves the trip alone, and so does every key there but Enter.
  claim if (old station).cursor is not none or station.cursor is not none {
    identical(station.trip, (old station).trip) or ui.is_pressed(:enter) returned true
  }

  if station.cursor is not none {
    if ui.is_pressed(:enter) { station.order_cursor_depth() }
    return depths_view.handle_keys(edit station)
  }

  if station.is_asking {
    if ui.is_pressed(:char('y')) { station.surface() }
    if ui.is_pressed(:char('n')) or ui.is_pressed(:escape) { station.is_asking = false }
    return
  }

  if ui.is_pressed(:char('v')) { return station.open_depths() }
  if ui.is_pressed(:char('e')) { station.is_asking = true }
  if ui.is_pressed(:left) or ui.is_pressed(:char('a')) { station.nudge(:left) }
  if ui.is_pressed(:right) or ui.is_pressed(:char('d')) { station.nudge(:right) }
  if ui.is_pressed(:up) { station.nudge(:up) }
  if ui.is_pressed(:down) { station.nudge(:down) }
  if ui.is_pressed(:char('w')) { station.nudge(:faster) }
  if ui.is_pressed(:char('s')) { station.nudge(:slower) }
  if ui.is_pressed(:tab) { station.select_next(1) }
  if ui.is_pressed(:tab, mods: :shift) { station.select_next(-1) }
  if ui.is_pressed(:char('m')) { station.mark() }
  if ui.is_pressed(:char('[')) or ui.is_pressed(:char(',')) { station.slide_guess(-1) }
  if ui.is_pressed(:char(']')) or ui.is_pressed(:char('.')) { station.slide_guess(1) }
  if ui.is_pressed(:char('f')) { station.follow_aid() }
  if ui.is_pressed(:char('x')) { station.drop_old_bearings() }
  if ui.is_pressed(:char('l')) { station.log_guess() }
  if ui.is_pressed(:char('z')) { station.is_zoomed = not station.is_zoomed }
  if ui.is_pressed(:char(' ')) { station.toggle_pause() }
  for index, pace in Pace.all {
    if ui.is_pressed(:char(Char(u8('1' + index)))) { station.set_pace(pace) }
  }
}

pub fn draw(edit frame: Frame, station: Station) {
  if station.cursor is some(cursor) {
    depths_view.draw_for_station(edit frame, station, cursor)
    return paint.key_row(edit frame, depths_keys)
  }

  draw_clock(edit frame, station)
  draw_helm(edit frame, station.trip)

  // The panels lie between two rows of readings and two of help.
  rows = frame.rows - 4
  half = frame.columns / 2
  water_rows = rows * 9 / 20
  listening = Area { column: 0, row: 2, columns: half - 1, rows: rows - water_rows }
  water = Area { ..listening, row: 2 + listening.rows, rows: water_rows }
  contact_rows = contacts_view.height(station)
  contacts = Area {
    column: half,
    row: 2 + rows - contact_rows,
    columns: frame.columns - half,
    rows: contact_rows,
  }

  chart = Area { ..contacts, row: 2, rows: rows - contact_rows }
  species = water_view.pictured_species(station.selected)
  paint.within(edit frame, listening, (edit panel) => waterfall.draw(edit panel, station))
  paint.within(
    edit frame,
    water,
    (edit panel) => water_view.draw(edit panel, station.trip, species),
  )
  paint.within(edit frame, chart, (edit panel) => chart_view.draw(edit panel, station))
  paint.within(edit frame, contacts, (edit panel) => contacts_view.draw(edit panel, station))
  if station.is_asking {
    frame.put(1, frame.rows - 2, "Surface, and end this expedition?", paint.bold(paint.amber))
    return paint.key_row(edit frame, question_keys)
  }

  tip = advice.for_station(station)
  frame.put(
    1,
    frame.rows - 2,
    tip.words(station),
    paint.ink(if tip.is_urgent { paint.red } else { paint.sea }),
  )
  paint.key_row(edit frame, keys)
}

fn draw_clock(edit frame: Frame, station: Station) {
  trip = station.trip
  frame.put(1, 0, trip.site.title, paint.bold(paint.plain))
  ticks_left = trip.kit.trip_ticks() - trip.tick
  is_low = ticks_left < 15 * geometry.ticks_per_minute
  paint.write(edit frame, 19, 0, [
    ("Battery ", paint.quiet),
    (paint.hours_and_minutes(ticks_left), if is_low { paint.red } else { paint.plain }),
  ])

  clock: (Text, Color) = if station.is_paused {
    ("PAUSED (Space)", paint.amber)
  } else {
    ("×{station.pace.rate} {"▸".repeat(Int(station.pace) + 1)}", paint.plain)
  }

  paint.write(edit frame, 35, 0, [("Clock ", paint.quiet), clock])
}

fn draw_helm(edit frame: Frame, trip: Trip) {
  (actual, ordered) = (trip.boat.actual, trip.boat.ordered)
  gauge(edit frame, 1, "Course", actual.course.zero_pad(3), ordered.course.zero_pad(3), "°")
  gauge(edit frame, 19, "Speed", "{actual.knots}", "{ordered.knots}", " kn")
  gauge(edit frame, 35, "Depth", "{actual.depth}", "{ordered.depth}", " m")

  masking = trip.noise() - trip.ocean.sea_noise
  (word, color): (Str, Color) = if actual.is_drifting() {
    ("drifting", paint.green)
  } else if masking < 7.0 {
    ("quiet", paint.green)
  } else if masking < 20.0 {
    ("loud", paint.amber)
  } else {
    ("deafening", paint.red)
  }

  bars = (masking / 4.0).ceil().to_int_clamped(0, 8)
  paint.write(edit frame, 53, 1, [
    ("Noise ", paint.quiet),
    ("■".repeat(bars), color),
    ("·".repeat(8 - bars), paint.faint),
    (" {word}", color),
  ])
}

// Shows a reading, and what's been ordered if that differs.
fn gauge(edit frame: Frame, column: Int, name: Str, actual: Str, ordered: Str, unit: Str) {
  paint.write(edit frame, column, 1, [
    ("{name} ", paint.quiet),
    (actual, paint.plain),
    (if ordered == actual { "" } else { "→{ordered}" }, paint.amber),
    (unit, paint.quiet),
  ])
}
