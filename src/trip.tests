import extra/tui { Frame, Run }
import ./advice
import ./boat { Course, Depth, top_speed }
import ./geometry { ticks_per_minute, turn_between }
import ./replay { Hearing, Replay }
import ./sources { Plan, Species }
import ./station { Station }
import ./station_view
import ./voyages

fn Trip.run(edit self, helm: Helm, ticks: Int) {
  @obey(:steer(helm))
  for _ in 0..ticks { @advance() }
}

// Cheats, by steering for where the first whale really is.
fn Trip.chase(edit self, knots: boat.Knots, depth: Depth) {
  course = @boat.position.bearing_to(@subjects[0].source.position).to_int_clamped(0, 359)
  @run(Helm { course, knots, depth }, 1)
}

fn Trip.gap(self) -> F64 { separation(@boat, @subjects[0].source) }

test "every trace points at a source that's calling, and that this water lets through" (
  site: Site,
  seed: u16,
  legs: [Helm; 2],
) {
  var trip = Trip(site, seed, Kit {})
  for helm in legs {
    for _ in 0..12 {
      before = trip.logbook.traces.size
      trip.run(helm, 1)
      new_traces = trip.logbook.traces[before..]

      // This is worked out afresh, in case the trip's own field is stale.
      field = Field(trip.ocean, trip.boat.actual.depth)
      var audible = 0
      for subject in trip.subjects {
        call = subject.source.call() else continue
        range = trip.boat.position.distance_to(call.position)
        if call.level - field.loss(range, call.depth) < trip.noise() { continue }
        audible += 1
        heard = new_traces.first_where(dot => dot.voice == call.voice) else panic("it was missed")
        error = turn_between(trip.boat.position.bearing_to(call.position), heard.bearing.degrees)
        expect error.abs() <= sonar.worst_error * heard.bearing.spread + 1e-6
      }

      expect new_traces.size == audible
    }
  }
}

test "every whale can be heard in the first hour, from the right depth" {
  site = each(Site.all)
  seed = each(0..5)
  for subject in Trip(site, seed, Kit {}).subjects {
    var trip = Trip(site, seed, Kit {})
    depth = (subject.source.depth / 20.0).to_int_clamped(1, 21) * 20
    trip.run(Helm { knots: 2, depth }, 360)
    expect trip.logbook.voices.has(subject.source.voice)
  }
}

test "the humpbacks vanish under the layer, and at speed, and come back" {
  var trip = Trip(:nursery_bank, 1, Kit {})
  for (helm, is_heard) in [
    (Helm { knots: 2, depth: 240 }, false),
    (Helm { knots: 2, depth: 60 }, true),
    (Helm { knots: top_speed, depth: 60 }, false),
  ] {
    trip.run(helm, 18)
    before = trip.logbook.traces.size
    trip.run(helm, 12)
    expect (trip.logbook.traces.size > before) == is_heard
  }
}

test "charging a whale disturbs it, and it can't be recorded afterward" {
  var trip = Trip(:nursery_bank, 1, Kit {})
  for _ in 0..60 { trip.chase(10, 60) }
  expect trip.subjects[0].source.was_disturbed
  expect not trip.can_record(trip.subjects[0].source)
}

test "sprinting under the layer and then drifting in makes a recording" {
  var trip = Trip(:nursery_bank, 1, Kit {})
  while trip.gap() > 2800.0 { trip.chase(8, 240) }
  while trip.gap() > 400.0 and not trip.is_over { trip.chase(4, 60) }
  voice = trip.subjects[0].source.voice
  expect trip.recorded_ticks(voice) == 0

  for _ in 0..40 { trip.chase(2, 60) }
  expect trip.has_recorded(voice) and not trip.subjects[0].source.was_disturbed
}

test "the truth is out when the battery is flat, and then time stops" {
  var trip = Trip(:glass_canyon, 1, Kit { battery: 1 })
  trip.run(Helm {}, 1259)
  expect trip.truth() is none

  trip.run(Helm {}, 10)
  expect trip.tick == 1260 and trip.truth()?.size == 3
}

test "a trip's journal brings it back exactly" (site: Site, seed: u16, legs: [(Helm, u8); 3]) {
  var played = Trip(site, seed, Kit {})
  for (helm, ticks) in legs {
    played.run(helm, ticks % 16)
    voice = played.logbook.voices.last() else continue
    played.obey(:mark(voice))
    played.obey(:log(voice, Track { tick: 0, position: Point {}, velocity: helm.velocity() }))
  }

  var resumed = Trip(site, seed, Kit {})
  resumed.catch_up(played.journal())
  expect resumed.boat == played.boat and resumed.logbook == played.logbook
  resumed.obey(:surface)
  played.obey(:surface)
  expect resumed.truth() == played.truth() and resumed.recorded == played.recorded
}

// A boat that's already at this helm, with just one source, which keeps it company on course 000.
fn beside(species: Species, east: F64, depth: F64, helm: Helm, kit: Kit = Kit {}) -> Trip {
  var trip = Trip(:nursery_bank, 1, kit)
  trip.run(helm, 42)
  voice = Voice { species, pitch: 1 }
  position = trip.boat.position.plus(Point { east })
  source = Source(Plan { voice, position, course: 0.0, usual_depth: depth }, 1)
  trip.subjects = [Subject { source, path: [] }]
  trip
}

fn Trip.companion(self) -> Voice { @subjects[0].source.voice }

test "a recording is made while drifting within 600 m of a whale, counting depth" {
  // A humpback rises and sinks by 15 m.
  (species, east, depth, knots, ticks) = each<(Species, F64, F64, boat.Knots, Int)>(
    (:humpback, 595.0, 60.0, 2, 3),
    (:humpback, 595.0, 60.0, 0, 3),
    (:humpback, 605.0, 60.0, 2, 0),
    (:humpback, 480.0, 390.0, 2, 3),
    (:humpback, 480.0, 440.0, 2, 0),
    (:humpback, 500.0, 60.0, 3, 0),
    (:freighter, 300.0, 8.0, 2, 0),
  )
  var trip = beside(species, east, depth, Helm { knots })
  for _ in 0..3 { trip.advance() }
  expect trip.logbook.latest(trip.companion())?.bearing.tick == trip.tick
  expect trip.recorded_ticks(trip.companion()) == ticks
}

test "a recording takes two minutes of calls, and the silences between them don't count" {
  var trip = beside(:fin, 300.0, 60.0, Helm { knots: 2 }), seconds = 0
  for _ in 0..36 {
    trip.advance()
    if trip.subjects[0].source.call() is not none { seconds += 10 }
    expect trip.has_recorded(trip.companion()) == (seconds >= 120)
  }

  expect 120 < seconds < 300
}

test "a whale that was disturbed can't be recorded, even while it cries beside a drifting boat" {
  var trip = beside(:humpback, 100.0, 60.0, Helm { knots: 3 })
  while not trip.subjects[0].source.was_disturbed { trip.advance() }
  trip.run(Helm { knots: 2 }, 3)
  expect trip.gap() < 600.0 and trip.logbook.latest(trip.companion())?.bearing.tick == trip.tick
  expect trip.recorded_ticks(trip.companion()) == 0
}

test "a whale stands a boat under power within 150 m for less than 40 seconds" {
  (east, is_crowded) = each((140.0, true), (155.0, false))
  var trip = beside(:humpback, east, 60.0, Helm { knots: 3 }, Kit { propeller: 2 })
  for seconds in 10..=60 by 10 {
    trip.advance()
    expect trip.subjects[0].source.was_disturbed == (is_crowded and seconds >= 40)
    expect trip.logbook.has_cried_out(trip.companion()) == (is_crowded and seconds >= 40)
  }
}

fn cruise(kit: Kit, knots: boat.Knots) -> Trip {
  var trip = Trip(:nursery_bank, 1, kit)
  trip.run(Helm { knots }, 40)
  trip
}

test "each grade of hydrophones takes a quarter off every bearing's error, and its spread" {
  (hydrophones, share) = each<(kit.Grade, F64)>((1, 0.75), (2, 0.5625))
  (plain, better) = (cruise(Kit {}, 4), cruise(Kit { hydrophones }, 4))
  expect better.logbook.traces.size == plain.logbook.traces.size > 40
  for index, heard in plain.logbook.traces {
    (rough, sharp) = (heard.bearing, better.logbook.traces[index].bearing)
    expect (sharp.spread / rough.spread).is_near(share, 1e-9)
    expect plain.error_of(heard.voice, rough).abs() > 0.0
    expect (better.error_of(heard.voice, sharp) / plain.error_of(heard.voice, rough)).is_near(
      share,
      1e-6,
    )
  }
}

fn Trip.error_of(self, voice: Voice, bearing: sonar.Bearing) -> F64 {
  subject = @subjects.first_where(other => other.source.voice == voice) else panic("it's there")
  turn_between(bearing.from.bearing_to(subject.path[bearing.tick].position), bearing.degrees)
}

test "each grade of propeller lets the boat go a knot faster for the same noise" {
  propeller = each<kit.Grade>(1, 2)
  plain = cruise(Kit {}, 6)
  expect cruise(Kit { propeller }, 6 + propeller).noise() == plain.noise()
  expect cruise(Kit { propeller }, 6).noise() < plain.noise() - 2.0
}

test "a better propeller spares a whale that the plain one disturbs" {
  (propeller, is_disturbed) = each<(kit.Grade, Bool)>((0, true), (2, false))
  var trip = beside(:humpback, 400.0, 60.0, Helm { knots: 6 }, Kit { propeller })
  for _ in 0..6 { trip.advance() }
  expect trip.subjects[0].source.was_disturbed == is_disturbed
}

test "a trip lasts three hours, and half an hour more for each grade of battery" {
  (battery, minutes) = each<(kit.Grade, Int)>((0, 180), (1, 210), (2, 240))
  var trip = Trip(:nursery_bank, 1, Kit { battery })
  while not trip.is_over { trip.advance() }
  expect trip.tick * geometry.seconds_per_tick == minutes * 60
}

// Returns the station's screen and DEPTHS, with their colors, for each voice that can be picked.
fn screens(trip: Trip) -> List<List<List<Run>>> {
  var station = Station(trip), seen = List<List<List<Run>>>()
  for _ in 0..max(trip.logbook.voices.size, 1) {
    for is_on_depths in [false, true] {
      if is_on_depths { station.open_depths() } else { station.close_depths() }
      var frame = Frame.new((80, 24))
      station_view.draw(edit frame, station)
      seen.push(frame.runs())
    }

    station.select_next(1)
  }

  seen
}

// The screen has to be the same in an empty sea, and with every source right beside the boat.
fn Trip.expect_nothing_given_away(self) {
  real = screens(self)
  expect screens(Trip { ..self, subjects: [], rng: random.new(0) }) == real
  for is_bothered in [false, true] {
    subjects = @subjects.map(subject => {
      position = @boat.position.plus(Point { east: 50.0 })
      usual_depth = F64(@boat.actual.depth)
      var source =
        Source(Plan { voice: subject.source.voice, position, course: 10.0, usual_depth }, 7)
      for _ in 0..4 { source.notice(@boat.position, is_bothered) }
      var moved = Subject { source }
      for tick in 0..=@tick { moved.note(tick) }
      moved
    })

    expect screens(Trip { ..self, subjects }) == real
  }
}

test "the screen during a trip is the same wherever the sources really are" {
  set_time_limit(120s)
  var trip = Trip(each(Site.all), 1, Kit {})
  trip.expect_nothing_given_away()
  for helm in [
    Helm { depth: 240 },
    Helm { course: 90, depth: 240 },
    Helm { course: 240, knots: 6 },
  ] {
    trip.run(helm, 50)
    for voice in copy trip.logbook.voices { trip.obey(:mark(voice)) }
    trip.expect_nothing_given_away()
  }
}

test "the screen doesn't give away a whale that's logged, recorded and then scared" {
  var trip = beside(:humpback, 300.0, 60.0, Helm { knots: 2 })
  trip.advance()
  trip.obey(:mark(trip.companion()))
  trip.obey(:log(trip.companion(), Track { tick: 0, position: Point {}, velocity: Point {} }))
  for (knots, ticks) in [(2, 6), (2, 20), (6, 10), (4, 40)] {
    trip.run(Helm { knots }, ticks)
    trip.expect_nothing_given_away()
  }

  expect trip.has_recorded(trip.companion()) and trip.logbook.has_cried_out(trip.companion())
}

test "whales that are never heard leave no sign, even when they're disturbed" {
  var trip = Trip(:nursery_bank, 1, Kit {})
  trip.run(Helm { knots: 2, depth: 240 }, 20)
  trip.run(Helm { knots: top_speed, depth: 240 }, 12)
  var empty = Trip { ..trip, subjects: [] }
  trip.run(Helm { knots: top_speed }, 40)
  empty.run(Helm { knots: top_speed }, 40)
  expect trip.subjects.any(subject => subject.source.was_disturbed)
  expect screens(trip) == screens(empty)
}

test "the advice doesn't ask for the rest of a scared whale's recording" {
  var trip = beside(:humpback, 100.0, 60.0, Helm { knots: 2 })
  trip.run(Helm { knots: 2 }, 6)
  trip.obey(:mark(trip.companion()))
  expect trip.advice_for(trip.companion()) == :recording

  trip.run(Helm { knots: 4 }, 6)
  trip.run(Helm { knots: 2 }, 24)
  expect trip.logbook.has_cried_out(trip.companion())
  expect trip.advice_for(trip.companion()) != :recording
}

fn Trip.advice_for(self, voice: Voice) -> advice.Advice {
  var station = Station(self)
  while station.selected != voice { station.select_next(1) }
  advice.for_station(station)
}

// Says how things stand with a source just now, by really stopping the boat and listening.
fn Trip.hearing_of(self, source: Source) -> Hearing {
  var again = Trip { ..self, logbook: Logbook() }, stopped = copy again
  stopped.boat.actual.knots = 0
  again.listen()
  stopped.listen()
  if again.logbook.voices.has(source.voice) { return :heard }
  if source.call() is none { return :silent }
  if stopped.logbook.voices.has(source.voice) { :drowned } else { :out_of_reach }
}

// Expects the replay to say of each tick what was true in it, and returns all that it said.
fn expect_true_replay(take trip: Trip, legs: [(Helm, Int)]) -> Set<Hearing> {
  var facts = List<List<(F64, Hearing)>>(), seen = Set<Hearing>()
  for (helm, ticks) in legs {
    for _ in 0..ticks {
      facts.push(
        trip.subjects.map(subject => (subject.source.depth, trip.hearing_of(subject.source)))
      )
      trip.run(helm, 1)
    }
  }

  trip.obey(:surface)
  var replay = Replay.of(trip) else panic("it's over")
  for tick in 0..facts.size by ticks_per_minute {
    expect replay.truths.map(truth => (truth.activity[tick].depth, replay.hearing(truth)))
      == facts[tick]
    seen.extend(facts[tick].map(fact => fact.1))
    replay.skip(1)
  }

  seen
}

test "the replay says truly why each source was or wasn't heard" (
  site: Site,
  seed: u16,
  kit: Kit,
  legs: [(Helm, u8); 3],
) {
  _ = expect_true_replay(
    Trip(site, seed, kit),
    legs.map(((helm, ticks)) => (helm, Int(ticks % 24))),
  )
}

test "a sprint at a whale and a dive have every answer, and a cry counts as heard" {
  legs = [
    (Helm { course: 270 }, 60),
    (Helm { course: 270, knots: 10 }, 60),
    (Helm { depth: 300 }, 60),
  ]
  expect expect_true_replay(Trip(:nursery_bank, 3, Kit {}), legs).size == 4

  var scared = voyages.run(10, until: 20m)
  scared.obey(:surface)
  var replay = Replay.of(scared) else panic("it's over")
  cry = scared.logbook.traces.first_where(heard => heard.is_alarm and heard.bearing.tick % 6 == 0)
    else panic("it cries for a whole minute")
  replay.skip(cry.bearing.tick / 6)
  expect replay.hearing(replay.truths[0]) == :heard
  replay.skip(1)
  expect replay.hearing(replay.truths[0]) == :silent
}
