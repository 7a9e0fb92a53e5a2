fn heading_east(species: Species, turn_at: Int? = none) -> Source {
  voice = Voice { species, pitch: species.pitch }
  position = Point { north: 1000.0 }
  Source(Plan { voice, position, course: 90.0, usual_depth: 100.0, turn_at }, 1)
}

test "a calm animal keeps to its track and its depths, and pauses between calls" {
  species = each(Species.all)
  var source = heading_east(species), calls = 0
  track = source.track(0)
  for tick in 1..=600 {
    source.advance(tick)
    expect source.position.distance_to(track.at(tick)) < 0.01
    expect (source.depth - 100.0).abs() <= species.dive + 1e-9
    if source.call() is not none { calls += 1 }
  }

  expect if species.is_whale() { 180 < calls < 500 } else { calls == 600 }
}

test "a whale may turn of its own accord" {
  var whale = heading_east(:fin, turn_at: 10)
  for tick in 1..=10 { whale.advance(tick) }
  expect 35.0 <= (whale.velocity().direction() - 90.0).abs() <= 70.0
}

test "a disturbed whale cries out, flees in silence, and then calms down" {
  var whale = heading_east(:humpback)
  for _ in 0..patience { whale.notice(Point {}, true) }
  expect whale.was_disturbed and whale.call()?.is_alarm == true

  for tick in 1..flight_ticks {
    whale.advance(tick)
    expect (whale.call() is none) == (tick >= cry_ticks)
  }

  expect whale.position.north > 4000.0 and flight_ticks * geometry.seconds_per_tick == 15 * 60
  whale.advance(flight_ticks)
  expect whale.was_disturbed and not whale.is_fleeing()
}

test "a short burst of noise is forgiven" {
  var whale = heading_east(:humpback)
  for tick in 0..40 { whale.notice(Point {}, tick % patience != 0) }
  expect not whale.was_disturbed
}

test "a ship doesn't care" {
  var ship = heading_east(:freighter)
  for _ in 0..20 { ship.notice(Point {}, true) }
  expect not ship.was_disturbed
}

test "a boat under power disturbs a whale by its noise, or by crowding it" {
  slow = Helm { knots: 4 }
  expect is_disturbing(slow, 80.0, 1000.0, 60.0) and not is_disturbing(slow, 80.0, 1000.0, 63.0)
  expect is_disturbing(slow, 50.0, 100.0, 45.0)
}
