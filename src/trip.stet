// One expedition, from diving to surfacing. Its public fields are what the crew knows. Where the
// sources are is private until the trip is over.
//
// Everything follows from the site, the seed, the kit and the orders.
import random { Rng }
import ./boat { Boat, Helm, Knots, propeller_noise }
import ./geometry { Point, Track }
import ./kit { Kit }
import ./logbook { Logbook }
import ./ocean { Ocean }
import ./sites { Site }
import ./sonar { Listener, Trace }
import ./soundings
import ./sound { Field }
import ./sources { Call, Source, Voice, is_disturbing }

// A close recording takes this many ticks of calls, heard while drifting within this many meters.
pub const recording_ticks = 12
pub const close_range = 600.0

pub type Order =
  | steer(Helm)
  | mark(Voice)
  | drop_old_bearings(Voice)
  | log(Voice, Track)
  // The same, for a guess that fits while the aid says "firm". Earlier versions saved only `log`.
  | log_firm(Voice, Track)
  | surface

pub data Entry { tick: Size, order: Order }

// All that's needed to bring a trip back to where it was.
pub data Journal { tick: Size, entries: List<Entry> }

// What's kept of a finished trip. It has its own kit, since more may have been bought since.
pub data PastTrip { kit: Kit, journal: Journal }
  where journal.tick >= kit.trip_ticks() or journal.entries.any(entry => entry.order is :surface),
    "the trip isn't finished"

// How deep a source was at one tick, and the sound that it was making, if any.
pub data Activity { depth: F64, call: Call? }

// What a source really did. `path` has its place and velocity at each tick, and `activity` the
// rest.
pub data Truth { voice: Voice, path: List<Track>, activity: List<Activity>, was_disturbed: Bool }

type Subject { source: Source, path: List<Track> = [], activity: List<Activity> = [] }

fn Subject.note(edit self, tick: Size) {
  @path.push(@source.track(tick))
  @activity.push(Activity { depth: @source.depth, call: @source.call() })
}

pub type Trip {
  pub readonly site: Site,
  pub readonly kit: Kit,
  pub readonly ocean: Ocean,
  pub readonly field: Field,
  pub readonly tick: Size = 0,
  pub readonly is_over: Bool = false,
  pub readonly boat: Boat = Boat {},
  // Where the boat was at each tick, what it was really doing, and how loud its propeller was.
  pub readonly wake: List<Point> = [Point {}],
  pub readonly helms: List<Helm> = [Helm {}],
  pub readonly din: List<F64> = [],
  pub readonly logbook: Logbook = Logbook(),
  entries: List<Entry> = [],
  recorded: Map<Voice, Int> = Map(),
  subjects: List<Subject>,
  rng: Rng,
}
  // The sound paths are always those of this water, from the depth that the boat is really at.
  claim @field.depth == @boat.actual.depth and identical(@field, Field(@ocean, @field.depth))
  claim every method { identical(@ocean, (old self).ocean) }
  // It's over only once the battery is flat or the boat has surfaced.
  claim if @is_over {
    @tick >= @kit.trip_ticks() or @entries.any(entry => entry.order is :surface)
  }

pub fn Trip.new(site: Site, seed: Int, kit: Kit) -> Trip {
  var rng = random.stream(seed, Int(site))
  ocean = site.ocean(edit rng)
  var subjects = site.sources(edit rng).map(source => Subject { source })
  for edit subject in subjects { subject.note(0) }
  var trip = Trip { site, kit, field: Field(ocean, Helm {}.depth), ocean, subjects, rng }
  trip.listen()
  trip
}

pub fn Trip.journal(self) -> Journal { Journal { tick: @tick, entries: @entries } }

// Returns what the season keeps of a finished trip.
pub fn Trip.as_past(self) -> PastTrip {
  proved require @is_over

  // PastTrip's rule is for what's read from a file. It's tested here too, and can't fail.
  claim never panics

  PastTrip { kit: @kit, journal: @journal() }
}

// It's that same trip, no earlier, and with all the orders that it had.
pub spec fn Trip.continues(self, earlier: Trip) -> Bool {
  @site == earlier.site
    and @kit == earlier.kit
    and @tick >= earlier.tick
    and @entries.size >= earlier.entries.size
    and identical(@entries[..earlier.entries.size], earlier.entries)
}

// Gives a new trip the same orders at the same times as the one that wrote the journal.
pub fn Trip.catch_up(edit self, journal: Journal) {
  for entry in journal.entries {
    @advance_to(entry.tick)
    @obey(entry.order)
  }

  @advance_to(journal.tick)
}

fn Trip.advance_to(edit self, tick: Size) {
  while @tick < tick and not @is_over { @advance() }
}

// Returns the true paths, or none while the boat is still below.
pub fn Trip.truth(self) -> List<Truth>? {
  claim (result is not none) == @is_over

  if not @is_over { return none }
  @subjects.map(subject => Truth {
    voice: subject.source.voice,
    path: subject.path,
    activity: subject.activity,
    was_disturbed: subject.source.was_disturbed,
  })
}

// Returns the boat as it was at a tick so far, once that tick's orders had been given.
pub fn Trip.boat_at(self, tick: Size) -> Boat {
  var ordered = Helm {}
  for entry in @entries {
    if entry.tick <= tick and entry.order is :steer(helm) { ordered = helm }
  }

  Boat { position: @wake[tick], actual: @helms[tick], ordered }
}

pub fn Trip.propeller(self) -> F64 { propeller_noise(@boat.actual.knots, @kit.quieting()) }

pub fn Trip.noise(self) -> F64 { @noise_at(@boat.actual.knots) }

// Returns all that masks a sound when the boat is doing this speed.
pub fn Trip.noise_at(self, knots: Knots) -> F64 {
  sound.together(@ocean.sea_noise, propeller_noise(knots, @kit.quieting()))
}

// Returns how many ticks of a close recording there are of this voice.
pub fn Trip.recorded_ticks(self, voice: Voice) -> Int { @recorded.get(voice) else 0 }

pub fn Trip.has_recorded(self, voice: Voice) -> Bool {
  // It takes two minutes.
  claim result == (@recorded_ticks(voice) * geometry.seconds_per_tick >= 120)

  @recorded_ticks(voice) >= recording_ticks
}

// Nothing that the crew can ask of a trip under way depends on its sources, or on the noise to
// come.
pub proof fn gives_nothing_away(trip: Trip, other: Trip, voice: Voice, knots: Knots, tick: Size) {
  require not trip.is_over

  claim {
    twin = Trip { ..trip, subjects: other.subjects, rng: other.rng }
    identical(twin.truth(), trip.truth())
      and identical(twin.journal(), trip.journal())
      and identical(twin.boat_at(tick), trip.boat_at(tick))
      and identical(soundings.column(twin, voice, tick), soundings.column(trip, voice, tick))
      and identical(twin.propeller(), trip.propeller())
      and identical(twin.noise(), trip.noise())
      and identical(twin.noise_at(knots), trip.noise_at(knots))
      and twin.recorded_ticks(voice) == trip.recorded_ticks(voice)
      and twin.has_recorded(voice) == trip.has_recorded(voice)
  }
}

pub fn Trip.obey(edit self, order: Order) {
  // Once the truth is out, no guess can be changed.
  claim if old @is_over { identical(self, old self) }
  claim identical(@logbook.traces, (old @logbook).traces)
  claim identical(@subjects, old @subjects) and identical(@recorded, old @recorded)

  // A voice's bearings are collected from the moment that it's marked, and from no earlier.
  claim every voice: Voice {
    if (old @logbook).contact(voice) is none and @logbook.contact(voice) is some(marked) {
      marked.since == @tick
    }
  }

  if @is_over { return }
  @entries.push(Entry { tick: @tick, order })
  match order {
    :steer(helm) => @boat.ordered = helm
    :mark(voice) => @logbook.mark(voice, @tick)
    :drop_old_bearings(voice) => @logbook.drop_old_bearings(voice)
    :log(voice, track) | :log_firm(voice, track) => {
      now = Track { tick: @tick, position: track.at(@tick), velocity: track.velocity }
      @logbook.log(voice, now, is_firm: order is :log_firm(_, _))
    }
    :surface => @is_over = true
  }
}

// Lets one tick pass.
pub fn Trip.advance(edit self) {
  // No whale is disturbed by a boat that's drifting.
  claim @subjects.size == (old @subjects).size
  claim if @boat.actual.knots <= 2 {
    every index in 0..@subjects.size {
      @subjects[index].source.was_disturbed == (old @subjects)[index].source.was_disturbed
    }
  }

  claim if old @is_over {
    identical(self, old self)
  } else {
    logs_what_is_audible(old @logbook, self)
  }

  // The logbook changes only when something is heard.
  claim @logbook.traces.size > (old @logbook).traces.size or identical(@logbook, old @logbook)

  if @is_over { return }
  @tick += 1
  @boat.advance()
  @wake.push(@boat.position)
  @helms.push(@boat.actual)
  if @field.depth != @boat.actual.depth { @field = Field(@ocean, @boat.actual.depth) }

  propeller = @propeller()
  for edit subject in @subjects {
    edit source = subject.source
    source.advance(@tick)
    range = @boat.position.distance_to(source.position)
    loss = @field.loss(range, source.depth)
    source.notice(
      @boat.position,
      is_disturbing(@boat.actual, propeller, separation(@boat, source), loss),
    )
    subject.note(@tick)
  }

  @listen()
  if @tick >= @kit.trip_ticks() { @is_over = true }
}

// The old traces are kept, and the new ones are just what's audible.
spec fn logs_what_is_audible(before: Logbook, trip: Trip) -> Bool {
  traces = trip.logbook.traces
  traces.size >= before.traces.size
    and identical(traces[..before.traces.size], before.traces)
    and trip.hears_just(traces[before.traces.size..])
}

// Each trace was taken here and now, from a source that's audible, and no such source is missed.
spec fn Trip.hears_just(self, traces: [Trace]) -> Bool {
  every heard in traces {
    heard.bearing.tick == @tick
      and identical(heard.bearing.from, @boat.position)
      and any subject in @subjects {
        subject.source.voice == heard.voice and @can_hear(subject.source)
      }
  }
    and every subject in @subjects {
      if @can_hear(subject.source) {
        any heard in traces { heard.voice == subject.source.voice }
      }
    }
}

// It's calling, and what's left of the call after crossing this water is at or above the noise.
spec fn Trip.can_hear(self, source: Source) -> Bool {
  source.call() is some(call)
    and call.level - @field.loss(@boat.position.distance_to(call.position), call.depth) - @noise()
      >= 0.0
}

fn Trip.listen(edit self) {
  claim logs_what_is_audible(old @logbook, self)
  claim @logbook.traces.size > (old @logbook).traces.size or identical(@logbook, old @logbook)

  @din.push(@propeller())
  calls = @subjects.filter_map(subject => subject.source.call())
  listener = Listener { tick: @tick, position: @boat.position, noise: @noise(), blur: @kit.blur() }
  new_traces = sonar.listen(calls, listener, @field, edit @rng)
  prove every call in calls {
    any subject in @subjects { identical(subject.source.call(), some(call)) }
  }

  prove every subject in @subjects {
    if subject.source.call() is some(made) {
      any call in calls { identical(call, made) }
    }
  }

  prove every call in calls {
    if sonar.strength_of(call, listener, @field) >= 0.0 {
      any subject in @subjects {
        subject.source.voice == call.voice and @can_hear(subject.source)
      }
    }
  }

  prove @hears_just(new_traces)
  for index, heard in new_traces {
    invariant identical(@logbook.traces, (old @logbook).traces + new_traces[..index])

    @logbook.record(heard)
    if @subjects.any(
      subject => subject.source.voice == heard.voice and @can_record(subject.source)
    ) {
      @recorded.increment(heard.voice)
    }
  }
}

fn Trip.can_record(self, source: Source) -> Bool {
  claim result
    == (@boat.actual.knots <= 2
      and source.voice.species is not :freighter
      and not source.was_disturbed
      and separation(@boat, source) <= 600.0)

  @boat.actual.is_drifting()
    and source.voice.species.is_whale()
    and not source.was_disturbed
    and separation(@boat, source) <= close_range
}

fn separation(boat: Boat, source: Source) -> F64 {
  boat.position.distance_to(source.position).hypot(source.depth - F64(boat.actual.depth))
}
