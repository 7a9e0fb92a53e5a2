// The listening display. Bearing runs across it, and time runs down from the present at the top.
import extra/tui { Color, Frame }
import ./geometry { ticks_per_minute }
import ./paint { Dots, ink }
import ./sonar { Trace }
import ./station { Station }
import ./trip { Trip }

const ticks_per_dot = 3
const ticks_per_row = 4 * ticks_per_dot

// The room for the minutes at the left, and for the heading and the bearings at the top.
const left = 4
const top = 2

const faintest = Color.rgb(30, 96, 72)
const roar = Color.rgb(96, 104, 112)

pub fn draw(edit frame: Frame, station: Station) {
  paint.heading(edit frame, "LISTENING", [("bearing → minutes ↓ ", paint.quiet)])
  var dots = Dots(frame.columns - left, frame.rows - top)
  plot_traces(edit dots, station.trip)
  dots.show(edit frame, left, top, row => paint.mix(paint.night, roar, wash(station.trip, row)))

  for row in 0..frame.rows - top {
    minutes = row * ticks_per_row / ticks_per_minute
    if minutes % 10 == 0 {
      frame.put(0, top + row, "{minutes}".pad_start(3), ink(paint.quiet))
    }

    edge = if wash(station.trip, row) > 0.3 { "▒" } else { "│" }
    frame.put(left - 1, top + row, edge, ink(paint.faint))
  }

  for (degrees, label) in [(180.0, "S"), (270.0, "W"), (0.0, "N"), (90.0, "E"), (179.9, "S")] {
    frame.put(column_of(degrees, dots), 1, label, ink(paint.quiet))
  }

  for degrees in [45.0, 135.0, 225.0, 315.0] {
    frame.put(column_of(degrees, dots), 1, "·", ink(paint.faint))
  }

  // Each voice is flagged where it was last heard. The selected one goes on top.
  for voice in station.trip.logbook.voices.sorted_by(voice => station.selected == voice) {
    heard = station.trip.logbook.latest(voice) else panic("a listed voice has been heard")
    flag = station.trip.logbook.letter(voice) else '▾'
    color = if station.selected == voice { paint.amber } else { paint.green }
    frame.put(column_of(heard.bearing.degrees, dots), 1, "{flag}", paint.bold(color))
  }
}

// These are the only dots on the display.
fn plot_traces(edit dots: Dots, trip: Trip) {
  for heard in reverse trip.logbook.traces {
    // Rounding each time by itself keeps a streak's shape steady as it creeps down.
    y = trip.tick / ticks_per_dot - heard.bearing.tick / ticks_per_dot
    if y >= dots.height { break }
    dots.plot(x_of(heard.bearing.degrees, dots), y, color_of(heard))
  }
}

fn color_of(heard: Trace) -> Color {
  if heard.is_alarm { paint.red } else { paint.mix(faintest, paint.green, heard.strength / 20.0) }
}

// North is in the middle.
fn x_of(degrees: F64, dots: Dots) -> Int {
  ((degrees + 180.0).floor_mod(360.0) / 360.0 * F64(dots.width)).to_int_clamped(0, dots.width - 1)
}

fn column_of(degrees: F64, dots: Dots) -> Int { left + x_of(degrees, dots) / 2 }

// Returns how much the boat's own propeller whitened this row at its loudest, from 0 to 1.
fn wash(trip: Trip, row: Int) -> F64 {
  // A row covers the same ticks as its dots, so a wash stays behind the gap that it made.
  end = (trip.tick / ticks_per_dot + 1) * ticks_per_dot - row * ticks_per_row
  if end <= 0 { return 0.0 }
  covered = trip.din[max(end - ticks_per_row, 0)..min(end, trip.din.size)]
  propeller = covered.max_by(level => level) else panic("the row has a tick")
  ((propeller - trip.ocean.sea_noise - 4.0) / 30.0).clamp(0.0, 1.0)
}
