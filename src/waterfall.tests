import ./kit { Kit }
import ./sites { Site }
import ./boat
import ./readback

test "the display has a dot for each trace, and no others" (
  site: Site,
  seed: u16,
  helm: boat.Helm,
) {
  var trip = Trip(site, seed, Kit {})
  trip.obey(:steer(helm))
  for _ in 0..150 { trip.advance() }

  // This makes each dot two degrees wide, and the display twenty minutes tall.
  var frame = Frame.new((left + 90, top + 10))
  draw(edit frame, Station(trip))
  recent = trip.logbook.traces.filter(heard => heard.bearing.tick >= 33)
  expected = recent.map(heard => {
    from_south = (heard.bearing.degrees.to_int_clamped() + 180) % 360
    (from_south / 2, 50 - heard.bearing.tick / 3)
  })

  expect readback.dots(frame, left, top) == Set.of(expected)
}
