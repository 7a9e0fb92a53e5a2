// Short voyages that the tests of several panels share.
import ./boat { Helm }
import ./geometry { ticks_per_minute }
import ./kit { Kit }
import ./station { Station }
import ./trip { Trip }

// Marks the first humpback at the dive, and holds each helm for its minutes.
pub fn after(seed: Int, legs: [(Helm, Int)]) -> Station {
  var trip = Trip(:nursery_bank, seed, Kit {})
  trip.obey(:mark(trip.logbook.voices[0]))
  for (helm, minutes) in legs {
    trip.obey(:steer(helm))
    for _ in 0..minutes * ticks_per_minute { trip.advance() }
  }

  Station(trip)
}

// These leave every distance open, some of them, and just a few.
pub const stages: List<List<(Helm, Int)>> = [
  [(Helm {}, 12)],
  [(Helm {}, 12), (Helm { course: 60 }, 4)],
  [(Helm {}, 15), (Helm { course: 180 }, 18)],
]
