import ./kit { Kit }
import ./sites { Site }
import ./boat

// Reads the dots back from the characters on the display.
fn dots_on(frame: Frame) -> Set<(Int, Int)> {
  var found = Set<(Int, Int)>()
  for row, line in frame.text().lines() {
    for column, char in line.char_list() {
      if char is not '⠁'..='⣿' { continue }
      for bit, (x, y) in [(0, 0), (0, 1), (0, 2), (1, 0), (1, 1), (1, 2), (0, 3), (1, 3)] {
        if ((Int(char) >> bit) & 1) == 1 {
          found.add(((column - left) * 2 + x, (row - top) * 4 + y))
        }
      }
    }
  }

  found
}

test "the display has a dot for each trace, and no others" (
  site: Site,
  seed: u16,
  helm: boat.Helm,
) {
  var trip = Trip(site, seed, Kit {})
  trip.obey(:steer(helm))
  for _ in 0..150 { trip.advance() }

  // This makes each dot two degrees wide, and the display twenty minutes tall.
  var frame = Frame.new((left + 90, top + 10))
  draw(edit frame, Station(trip))
  recent = trip.logbook.traces.filter(heard => heard.bearing.tick >= 33)
  expected = recent.map(heard => {
    from_south = (heard.bearing.degrees.to_int_clamped() + 180) % 360
    (from_south / 2, 50 - heard.bearing.tick / 3)
  })

  expect dots_on(frame) == Set.of(expected)
}
