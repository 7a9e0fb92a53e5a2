// The line of coaching under the panels. It goes by what the crew knows, so it gives nothing away.
import ./geometry { ticks_per_minute }
import ./soundings { Row }
import ./sources { Voice }
import ./station { Station }
import ./trip { Trip }

pub table Advice | is_urgent: Bool | text: Str {
  alarm          | true            | "A cry of alarm! You disturbed a whale, and it's fleeing."
  too_fast       | true            | "This speed drowns faint calls, and disturbs any whale in the red water."
  too_close      | true            | "By your guess it's less than a kilometer off. Slow down, or you'll disturb it."
  logged         | false           | "Track logged. You can log a better one at any time, and the last one counts."
  recording      | false           | "You've begun a close recording. Keep drifting near the whale to finish it."
  search         | false           | "Nothing heard. Try other depths: WATER shows where you can hear from each."
  mark           | false           | "Press m to mark this voice and collect its bearings. Tab picks another."
  not_whale      | false           | "That's a ship, and nobody pays for those. Tab picks another voice."
  faded          | false           | "It has faded. Slow down, or press v to choose another depth."
  hold           | false           | "Hold your course for ten minutes, best across the bearing. 3 speeds the clock."
  turn           | false           | "Many distances fit. Turn sharply, at 4 knots or more, and hold the new course."
  poor_fit       | false           | "No straight track fits, so it may have turned. x drops the old bearings."
  misfit         | false           | "Your guess doesn't fit the bearings. Press f to follow the aid."
  log            | false           | "The distance is firm. Press l to log the track, or [ and ] to adjust it first."
  approach       | false           | "Get ahead of it and near its depth, then drift at 2 knots within 0.6 km."
  move_on        | false           | "You're done with this one. Tab picks another voice, and e ends the trip."
}

const news_ticks = 3 * ticks_per_minute
const leg_ticks = 10 * ticks_per_minute
const noisy_knots = 8

// A voice has faded once it's gone unheard for this long.
const faded_ticks = 5 * ticks_per_minute

pub fn for_station(station: Station) -> Advice {
  // It never has the player log or chase a guess that doesn't fit, or one that isn't firm.
  claim if result is :log | :approach {
    station.fit is some(found)
      and station.guess() is some(guess)
      and found.fits(guess)
      and found.has_narrow_range()
      and not found.is_poor()
  }

  // It says that the player is done, or has just the recording left, only after a firm log.
  claim if result is :move_on | :approach {
    station.selected is some(voice) and station.trip.logbook.contact(voice)?.has_firm_log == true
  }

  trip = station.trip
  if trip.logbook.traces.any(
    heard => heard.is_alarm and trip.tick - heard.bearing.tick < news_ticks
  ) {
    return :alarm
  }

  if trip.boat.ordered.knots >= noisy_knots { return :too_fast }
  for_voice(station, station.selected else return :search)
}

// Returns the words for this advice. For a faded voice, they name a better depth if one is known.
pub fn Advice.words(self, station: Station) -> Text {
  if self is :faded
      and station.selected is some(voice)
      and better_row(station.trip, voice) is some(row) {
    return "It has faded. Slow down, or try {row} m, where you heard it best."
  }

  @text
}

fn better_row(trip: Trip, voice: Voice) -> Row? {
  best = try soundings.best_row(soundings.column(trip, voice, trip.tick))
  if best == soundings.row_of(trip.boat.actual.depth) { none } else { best }
}

fn for_voice(station: Station, voice: Voice) -> Advice {
  // It never sends the player after a recording that they know can't earn anything more.
  claim if result is :recording | :approach {
    voice.species is not :freighter
      and not station.trip.has_recorded(voice)
      and not station.trip.logbook.has_cried_out(voice)
  }

  trip = station.trip
  if not voice.species.is_whale() { return :not_whale }
  contact = trip.logbook.contact(voice) else return :mark
  if is_crowding(station) { return :too_close }
  if contact.logged.last() is some(track) and trip.tick - track.tick < news_ticks { return :logged }
  is_recording_over = trip.has_recorded(voice) or trip.logbook.has_cried_out(voice)
  if trip.boat.actual.is_drifting() and trip.recorded_ticks(voice) > 0 and not is_recording_over {
    return :recording
  }

  if contact.has_firm_log and is_recording_over { return :move_on }

  if trip.logbook.latest(voice) is some(heard) and trip.tick - heard.bearing.tick > faded_ticks {
    return :faded
  }

  found = station.fit else return :hold
  match found.verdict() {
    :poor_fit => :poor_fit
    :firm if station.has_misfit() => :misfit
    :firm => if contact.has_firm_log { :approach } else { :log }
    :uncertain if trip.tick - contact.since < leg_ticks or has_just_turned(trip) => :hold
    :uncertain => :turn
  }
}

// This goes by the range and not the verdict, so it warns of a close guess under POOR FIT too.
// Each knot needs more room. The distances leave a margin for the time that it takes to slow down.
fn is_crowding(station: Station) -> Bool {
  guess = station.guess() else return false
  boat = station.trip.boat
  room = if boat.ordered.knots > 4 { 1000.0 } else { 450.0 }
  station.fit?.has_narrow_range() == true
    and not boat.ordered.is_drifting()
    and boat.position.distance_to(guess.track.at(station.trip.tick)) < room
}

// Returns whether the boat is well off the course or speed that it had one leg ago.
fn has_just_turned(trip: Trip) -> Bool {
  if trip.tick <= leg_ticks { return false }
  before = trip.wake[trip.tick - leg_ticks].minus(trip.wake[trip.tick - leg_ticks - 1])
  before.distance_to(trip.boat.ordered.velocity()) > 3.0 * geometry.knot
}
