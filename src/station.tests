// A simple robot plays whole trips with the station's controls, knowing only what's on the screen.
// That shows that each site can be won by fair play.
import ./boat { Helm }
import ./geometry { Track, ticks_per_minute }
import ./kit { Kit }
import ./pay
import ./sites { Site }
import ./advice

fn Station.hold(edit self, helm: Helm, minutes: Int) {
  @trip.obey(:steer(helm))
  for _ in 0..minutes * ticks_per_minute {
    @trip.advance()
    for voice in copy @trip.logbook.voices {
      if @trip.logbook.contact(voice) is none { @trip.obey(:mark(voice)) }
    }
  }

  if @selected is none { @selected = @trip.logbook.voices.first() }
  @fit = fit_for(@trip.logbook, @selected)
}

// Tries the depths, and returns the one at which each voice was loudest.
fn Station.search(edit self) -> Map<Voice, (F64, boat.Depth)> {
  var best = Map<Voice, (F64, boat.Depth)>()
  for depth in [60, 240, 320] {
    helm = Helm { knots: 2, depth }
    @hold(helm, if depth == 240 { 3 } else { 1 })
    before = @trip.logbook.traces.size
    @hold(helm, 4)
    for heard in @trip.logbook.traces[before..] {
      if heard.strength > (best.get(heard.voice)?.0 else -1.0) {
        best[heard.voice] = (heard.strength, depth)
      }
    }
  }

  best
}

// Zigzags toward a whale until its track is firm, logs it, cuts it off and drifts.
fn Station.stalk(edit self, voice: Voice, depth: boat.Depth) {
  while @selected != voice { @select_next(1) }
  for minute in 0..90 {
    if @trip.is_over { return }
    if @trip.has_recorded(voice) { return @creep_away(voice, depth) }
    if @fit?.is_poor() == true { @drop_old_bearings() }
    if @fit?.has_narrow_range() == true and @guess() is some(guess) {
      @log_guess()
      @hold(@intercept(guess.track, depth), 1)
    } else {
      bearing = (@trip.logbook.latest(voice) else panic("it was heard")).bearing.degrees
      course = (bearing + if minute / 10 % 2 == 0 { 60.0 } else { -60.0 }).to_int_clamped()
      is_loud = @trip.logbook.latest(voice) is some(heard) and heard.strength > 14.0
      @hold(Helm { course: course.floor_mod(360), knots: if is_loud { 4 } else { 6 }, depth }, 1)
    }
  }
}

fn Station.creep_away(edit self, voice: Voice, depth: boat.Depth) {
  for knots in [2, 2, 2, 2, 4, 4, 4, 4] {
    bearing = (@trip.logbook.latest(voice) else panic("it was heard")).bearing.degrees
    @hold(Helm { course: (bearing.to_int_clamped() + 180) % 360, knots, depth }, 1)
  }
}

fn Station.intercept(self, track: Track, depth: boat.Depth) -> Helm {
  position = @trip.boat.position
  gap = position.distance_to(track.at(@trip.tick))
  knots = if gap < 600.0 { 2 } else if gap < 1400.0 { 4 } else { 6 }
  helms = List.filled_by(24, notch => Helm { course: 15 * notch, knots, depth })
  helms.min_by(helm => {
    own = Track { tick: @trip.tick, position, velocity: helm.velocity() }
    (ticks, miss) = own.closest_approach(track)
    miss + 2.0 * ticks
  }) else panic("there are courses")
}

fn played(site: Site, seed: Int) -> List<pay.Mark> {
  var station = Station(Trip(site, seed, Kit {}))
  for voice, (_, depth) in station.search() {
    if voice.species.is_whale() { station.stalk(voice, depth) }
  }

  station.surface()
  (station.trip.truth() else panic("it's over")).map(truth => pay.mark_for(station.trip, truth))
}

test "at every site, fair play can win the whole fee for a whale" {
  set_time_limit(120s)
  expect played(each(Site.all), 1).any(mark => mark.fee() == 3000)
}

test "the advice warns a boat that closes in under power" {
  var station = Station(Trip(:nursery_bank, 1, Kit {}))
  station.hold(Helm { course: 0 }, 15)
  station.hold(Helm { course: 180 }, 18)
  while advice.for_station(station) != :too_close and not station.trip.is_over {
    guess = station.guess() else panic("it has bearings")
    station.hold(Helm { ..station.intercept(guess.track, 60), knots: 4 }, 1)
  }

  expect not station.trip.is_over
  station.nudge(:slower)
  expect advice.for_station(station) != :too_close
}

test "after every beat, the aid has used the newest bearing" {
  var station = Station(Trip(:nursery_bank, 1, Kit {}))
  voice = station.selected else panic("a humpback is heard at the dive")
  station.mark()
  station.set_pace(each(:fast, :fastest))
  for _ in 0..40 {
    station.on_beat()
    heard = station.trip.logbook.traces.filter(dot => dot.voice == voice)
    if heard.size < 6 {
      expect station.fit is none
    } else {
      expect station.fit?.bearing_count == heard.size
      expect station.guess()?.track.tick == heard.last()?.bearing.tick
    }
  }
}

test "after a silent dive, the first voice that's heard is picked" {
  var station = Station(Trip(:glass_canyon, 1, Kit {}))
  expect station.selected is none
  for _ in 0..12 { station.nudge(:down) }
  while station.trip.logbook.voices.is_empty() and not station.trip.is_over { station.on_beat() }
  expect station.selected == station.trip.logbook.voices[0]
}

test "the track that's logged is the guess, carried on to the present" {
  var station = Station(Trip(:nursery_bank, 1, Kit {}))
  station.hold(Helm {}, 5)
  station.hold(Helm { depth: 240 }, 6)
  station.slide_guess(each(0, -20))
  guess = (station.guess() else panic("it has bearings")).track
  station.log_guess()

  now = station.trip.tick
  expect guess.tick < now
  expect station.trip.logbook.contacts[0].logged
    == [Track { tick: now, position: guess.at(now), velocity: guess.velocity }]
}
