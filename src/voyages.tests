// The way that tests sail a trip, and the voyages that several of them share. Every time here is
// since the dive.
import ./boat { Helm, Knots }
import ./kit { Kit }
import ./sites { Site }
import ./trip { Trip }
import ./geometry

// Dives with no equipment, marks the first voice if one is heard at once, and sails on.
pub fn sail(site: Site, seed: Int, orders: [(Duration, Helm)], until: Duration) -> Trip {
  var trip = Trip(site, seed, Kit {})
  if trip.logbook.voices.first() is some(voice) { trip.obey(:mark(voice)) }
  sail_on(edit trip, orders, until)
  trip
}

// Gives each order at its time, up to and including `until`, and stops there.
pub fn sail_on(edit trip: Trip, orders: [(Duration, Helm)] = [], until: Duration) {
  for (time, helm) in orders {
    if time > until { break }
    advance_to(edit trip, time)
    trip.obey(:steer(helm))
  }

  advance_to(edit trip, until)
}

fn advance_to(edit trip: Trip, time: Duration) {
  require time >= time_of(trip)

  for _ in trip.tick..time.seconds() / geometry.seconds_per_tick { trip.advance() }
}

pub fn time_of(trip: Trip) -> Duration { 1s * geometry.seconds_per_tick * trip.tick }

// At Nursery Bank, these leave every distance open, some of them, and just a few.
pub type Stage = one_leg | short_turn | long_turn

pub fn Stage.at_nursery_bank(self, seed: Int) -> Trip {
  (orders, until): (List<(Duration, Helm)>, Duration) = match self {
    :one_leg => ([(0m, Helm {})], 12m)
    :short_turn => ([(0m, Helm {}), (12m, Helm { course: 60 })], 16m)
    :long_turn => ([(0m, Helm {}), (15m, Helm { course: 180 })], 33m)
  }

  sail(:nursery_bank, seed, orders, until)
}

pub const to_the_bottom = Helm { knots: 2, depth: 420 }

// "The dive" drifts down through Two Waters.
pub fn dive(until: Duration) -> Trip { sail(:two_waters, 3, [(0m, to_the_bottom)], until) }

// "The run" goes west over Nursery Bank, at 4 knots for ten minutes and then at `knots`.
pub fn run(knots: Knots, until: Duration) -> Trip {
  sail(:nursery_bank, 3, [(0m, Helm { course: 270 }), (10m, Helm { course: 270, knots })], until)
}

// "The turn" goes west over Nursery Bank for ten minutes, and then south.
pub fn turn(until: Duration) -> Trip {
  sail(:nursery_bank, 3, [(0m, Helm { course: 270 }), (10m, Helm { course: 180 })], until)
}

// This one goes west too, and after half an hour sprints on until the whale has faded.
pub fn sprint_away(until: Duration) -> Trip {
  orders = [(0m, Helm { course: 270 }), (30m, Helm { course: 270, knots: 12 })]
  sail(:nursery_bank, 3, orders, until)
}

// The first whale of this one has a firm track at 1:05, and has turned by 1:25.
pub fn after_a_turning_whale(until: Duration) -> Trip {
  sail(:trade_lane, 1, [(0m, Helm { course: 150 }), (30m, Helm { course: 240, knots: 2 })], until)
}

// Each leaves every distance open, and its best tracks are far faster than they need to be.
pub table too_short_to_tell(number: Int) -> Trip {
  1    => sail(:ice_edge, 14, [(0m, Helm { course: 45 })], until: 10m)
  2    => sail(:gale_rise, 23, [(0m, Helm { course: 135 })], until: 3m)
  3    => sail(:nursery_bank, 0, [(0m, Helm { course: 180 })], until: 5m)
  4    => sail(:nursery_bank, 48, [(0m, Helm { course: 255 })], until: 5m)
  else => sail(:trade_lane, 117, [(0m, Helm { course: 105 }), (10m, Helm { course: 195 })], until: 15m)
}
