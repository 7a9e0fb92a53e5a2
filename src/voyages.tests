// Short voyages that the tests of several panels share.
import ./boat { Helm }
import ./geometry { ticks_per_minute }
import ./kit { Kit }
import ./sites { Site }
import ./station { Station }
import ./trip { Trip }

// Marks the first humpback at the dive, and holds each helm for its minutes.
pub fn after(seed: Int, legs: [(Helm, Int)]) -> Station {
  var trip = Trip(:nursery_bank, seed, Kit {})
  trip.obey(:mark(trip.logbook.voices[0]))
  for (helm, minutes) in legs {
    trip.obey(:steer(helm))
    for _ in 0..minutes * ticks_per_minute { trip.advance() }
  }

  Station(trip)
}

// These leave every distance open, some of them, and just a few.
pub const stages: List<List<(Helm, Int)>> = [
  [(Helm {}, 12)],
  [(Helm {}, 12), (Helm { course: 60 }, 4)],
  [(Helm {}, 15), (Helm { course: 180 }, 18)],
]

// Marks the first voice at the dive, if there is one, and gives each order at its minute.
pub fn ordering(site: Site, orders: [(Int, Helm)], minutes: Int, seconds: Int = 0) -> Trip {
  var trip = Trip(site, 3, Kit {})
  if trip.logbook.voices.first() is some(voice) { trip.obey(:mark(voice)) }
  loop {
    for (minute, helm) in orders {
      if trip.tick == minute * ticks_per_minute { trip.obey(:steer(helm)) }
    }

    if trip.tick * geometry.seconds_per_tick == 60 * minutes + seconds { return trip }
    trip.advance()
  }
}

pub const to_the_bottom = Helm { knots: 2, depth: 420 }

// "The dive" drifts down through Two Waters.
pub fn dive(minutes: Int, seconds: Int = 0) -> Trip {
  ordering(:two_waters, [(0, to_the_bottom)], minutes, seconds)
}

// "The run" goes west over Nursery Bank, at 4 knots for ten minutes and then at `knots`.
pub fn run(knots: boat.Knots, minutes: Int) -> Trip {
  ordering(:nursery_bank, [(0, Helm { course: 270 }), (10, Helm { course: 270, knots })], minutes)
}
