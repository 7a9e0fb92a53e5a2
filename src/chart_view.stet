// The station's chart: the boat's wake, the bearings of the selected contact, every track that fits
// them, and the guess.
import extra/tui { Color, Frame }
import ./chart { Chart }
import ./fit { Fit }
import ./geometry { Point, Track, ticks_per_minute }
import ./paint
import ./station { Station }
import ./trip { Trip, close_range }
import ./sources
import ./sound

// How much of a track is drawn before and after the present.
const trail = 10 * ticks_per_minute
const lead = 15 * ticks_per_minute

// Unless it's zoomed, the chart doesn't widen for what's more than this many meters from the boat.
const reach = 30_000.0

const bearing_lines = 4
const wake_color = Color.rgb(56, 116, 156)
const ghost_color = Color.rgb(84, 66, 130)
const bearing_color = Color.rgb(30, 84, 66)

pub fn draw(edit frame: Frame, station: Station) {
  trip = station.trip
  boat = trip.boat
  paint.heading(edit frame, "CHART", approach_remark(station))
  var chart = Chart.around(places_to_show(station), frame.columns, frame.rows - 1)
  if station.selected is some(voice) { draw_bearings(edit chart, trip, voice) }
  if station.fit is some(found) { draw_fitting(edit chart, found, trip.tick) }

  for place in trip.wake { chart.plot(place, wake_color) }
  ahead = boat.position.plus(boat.ordered.velocity().times(F64(lead)))
  chart.line(boat.position, ahead, paint.plain, spacing: 3.0)

  for contact in trip.logbook.contacts {
    letter = "{trip.logbook.letter(contact.voice) else panic("a contact has a letter")}"
    if contact.logged.last() is some(logged) {
      chart.label(logged.at(trip.tick), letter.lower_ascii(), paint.green)
    }

    if station.selected == contact.voice and station.guess() is some(guess) {
      now = guess.track.at(trip.tick)
      chart.line(guess.track.at(trip.tick - trail), now, paint.amber)
      chart.line(now, guess.track.at(trip.tick + lead), paint.amber, spacing: 3.0)
      chart.label(now, letter, paint.amber)
    }
  }

  chart.label_boat(boat.position, F64(boat.actual.course))
  chart.show(edit frame, if is_anything_off(chart, station) { "off chart" } else { "" })
}

// The chart takes in the positions that fit, so it closes in as the fit gets better.
fn places_to_show(station: Station) -> List<Point> {
  // It takes in the guess and each position that fits within 30 km, and any guess if it's zoomed.
  claim if station.fit is some(found) and not station.is_zoomed {
    every position in found.positions_at(station.trip.tick) {
      if is_within_30_km(position, station) {
        any place in result { identical(place, position) }
      }
    }
  }

  claim if station.guess() is some(guess) {
    position = guess.track.at(station.trip.tick)
    if station.is_zoomed or is_within_30_km(position, station) {
      any place in result { identical(place, position) }
    }
  }

  // Nothing farther off widens it.
  claim if not station.is_zoomed {
    every place in result {
      is_within_30_km(place, station)
        or any own in surroundings(station.trip) { identical(own, place) }
    }
  }

  trip = station.trip
  if station.is_zoomed and station.guess() is some(guess) {
    return surroundings(trip) + [guess.track.at(trip.tick)]
  }

  surroundings(trip) + contact_positions(station)
    .filter(position => trip.boat.position.distance_to(position) <= reach)
}

spec fn is_within_30_km(place: Point, station: Station) -> Bool {
  station.trip.boat.position.distance_to(place) <= 30_000.0
}

// The water close around the boat, and its recent wake.
fn surroundings(trip: Trip) -> List<Point> {
  margin = Point { east: close_range, north: close_range }
  [trip.boat.position.plus(margin), trip.boat.position.minus(margin)] + trip.wake.last_items(trail)
}

// Returns where each track that fits and the guess are now.
fn contact_positions(station: Station) -> List<Point> {
  found = station.fit else return []
  guess = station.guess() else panic("a fit has a guess")
  found.positions_at(station.trip.tick) + [guess.track.at(station.trip.tick)]
}

fn is_anything_off(chart: Chart, station: Station) -> Bool {
  claim result
    == (station.fit is some(found)
      and station.guess() is some(guess)
      and (not chart.is_in_view(guess.track.at(station.trip.tick))
        or any position in found.positions_at(station.trip.tick) {
          not chart.is_in_view(position)
        }))

  contact_positions(station).any(position => not chart.is_in_view(position))
}

fn draw_bearings(edit chart: Chart, trip: Trip, voice: sources.Voice) {
  bearings = trip.logbook.collected(voice)
  if bearings.is_empty() { return }
  for line in 0..bearing_lines {
    bearing = bearings[line * (bearings.size - 1) / (bearing_lines - 1)]
    far_end = bearing.from.plus(geometry.step(bearing.degrees, F64(sound.max_range)))
    chart.line(bearing.from, far_end, bearing_color, spacing: 3.0)
  }
}

// Draws where each track that fits is now, and for some of them, how it got there.
fn draw_fitting(edit chart: Chart, found: Fit, tick: Size) {
  for rung, candidate in found.offered_by_rung {
    if rung % 4 == 0 and found.is_fitting(candidate) {
      chart.line(candidate.track.at(tick - trail), candidate.track.at(tick), ghost_color)
    }
  }

  for position in found.positions_at(tick) { chart.plot(position, paint.violet) }
}

// Says how close the ordered course and speed would bring the boat to the guess.
fn approach_remark(station: Station) -> List<(Text, Color)> {
  guess = station.guess() else return []
  trip = station.trip
  own = Track {
    tick: trip.tick,
    position: trip.boat.position,
    velocity: trip.boat.ordered.velocity(),
  }

  (ticks, gap) = own.closest_approach(guess.track)
  if ticks <= 0.0 { return [("guess is drawing away ", paint.quiet)] }
  minutes = (ticks / F64(ticks_per_minute)).ceil()
  [
    ("pass ", paint.quiet),
    ("{paint.kilometers(gap)} km", if gap <= close_range { paint.green } else { paint.plain }),
    (" off in {if minutes > 99.0 { "99+" } else { minutes.to_fixed(0) }} min ", paint.quiet),
  ]
}
