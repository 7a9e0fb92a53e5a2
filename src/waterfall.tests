import ./kit { Kit }
import ./sites { Site }
import ./boat
import ./readback

test "the display has a dot for each trace, and no others" (
  site: Site,
  seed: u16,
  helm: boat.Helm,
) {
  var trip = Trip(site, seed, Kit {})
  trip.obey(:steer(helm))
  for _ in 0..150 { trip.advance() }

  // This makes each dot two degrees wide, and the display twenty minutes tall.
  var frame = Frame.new((left + 90, top + 10))
  draw(edit frame, Station(trip))
  recent = trip.logbook.traces.filter(heard => heard.bearing.tick >= 33)
  expected = recent.map(heard => {
    from_south = (heard.bearing.degrees.to_int_clamped() + 180) % 360
    (from_south / 2, 50 - heard.bearing.tick / 3)
  })

  expect readback.dots(frame, left, top) == Set.of(expected)
}

type Speeds = List<boat.Knots> where it.size <= 12

test "each row is as gray as the loudest that the propeller was while its dots were taken" (
  site: Site,
  kit: Kit,
  speeds: Speeds,
) {
  var trip = Trip(site, 1, kit)
  var propeller_at: List<F64> = [trip.propeller()]
  for knots in [boat.Knots(12)] + speeds + [boat.Knots(0), 0, 0] {
    trip.obey(:steer(boat.Helm { knots }))
    for _ in 0..7 {
      trip.advance()
      propeller_at.push(trip.propeller())
      expect_wash(trip, propeller_at)
    }
  }
}

// The wash starts 4 dB above the sea's noise, is full at 34, and shades its row's edge above 13.
fn expect_wash(trip: Trip, propeller_at: [F64]) {
  var frame = Frame.new((left + 4, top + 9))
  draw(edit frame, Station(trip))
  var above_sea = [0.0; 9]
  for tick, level in propeller_at {
    // A dot is three ticks tall, and a row is four dots.
    row = (trip.tick / 3 - tick / 3) / 4
    if row < 9 {
      above_sea[row] = max(above_sea[row], level - trip.ocean.sea_noise)
    }
  }

  cells = readback.cells(frame)
  for row, decibels in above_sea {
    gray = paint.mix(paint.night, roar, (decibels - 4.0) / 30.0)
    expect readback.background(frame, left, top + row) == gray
    expect cells[top + row][left - 1].char == if decibels > 13.0 { '▒' } else { '│' }
  }
}
