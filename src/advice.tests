import extra/tui { Frame }
import ./app { Save }
import ./boat { Helm }
import ./contacts_view
import ./kit { Kit }
import ./season
import ./sites { Site }

// Each leg is a course, a speed and the minute that it ends. The first voyage ends with its whale
// recorded, and the second with a whale that has turned.
data Voyage { site: Site, seed: u32, legs: List<(boat.Course, boat.Knots, Int)> }

const voyages = [
  Voyage {
    site: :nursery_bank,
    seed: 3,
    legs: [(270, 4, 5), (270, 4, 10), (180, 4, 20), (285, 4, 40), (285, 2, 48), (285, 2, 52)],
  },
  Voyage {
    site: :trade_lane,
    seed: 1,
    legs: [(150, 4, 30), (240, 2, 65), (240, 2, 67), (240, 2, 85), (240, 2, 88), (240, 2, 91)],
  },
]

// Saves the trip, and returns the station that a new start of the game has.
fn after_restart(trip: Trip, seed: u32) -> Station {
  save = Save { season: season.bound_for(trip.site, seed, grant: 0), journal: trip.journal() }
  :below(station) = app.restarted(save).scene else panic("it's still below")
  station
}

fn aid_on_screen(station: Station) -> Text {
  var frame = Frame.new((40, contacts_view.height(station)))
  contacts_view.draw(edit frame, station)
  frame.text()
}

// What the player does at the end of a leg.
data Turn { moves_guess: Bool, rungs: i8, logs: Bool }

// A twin makes the same voyage and moves the guess in the same way, but logs nothing.
fn expect_advice_by_last_log(voyage: Voyage, turns: [Turn]) {
  var trip = Trip(voyage.site, voyage.seed, Kit {})
  trip.obey(:mark(trip.logbook.voices[0]))
  var twin = copy trip, logged_at: Int? = none, was_good = false
  for index, (course, knots, minute) in voyage.legs {
    trip.obey(:steer(Helm { course, knots }))
    twin.obey(:steer(Helm { course, knots }))
    while trip.tick < minute * ticks_per_minute {
      trip.advance()
      twin.advance()
    }

    turn = turns[index]
    var station = after_restart(trip, voyage.seed), unlogged = Station(twin)
    if turn.moves_guess {
      station.slide_guess(turn.rungs)
      unlogged.slide_guess(turn.rungs)
    }

    (given, plain, aid) = (for_station(station), for_station(unlogged), aid_on_screen(station))
    if given is :log | :approach | :misfit {
      expect aid.contains("km  firm") and aid.contains("misfit") == (given is :misfit)
    }

    if plain is :too_close {
      expect given == plain
    } else if logged_at is some(then) and minute - then < 3 {
      expect given == :logged
    } else if not was_good {
      expect given == plain
    } else if aid.contains("● rec") {
      expect given == :move_on
    } else {
      expect given == if plain is :log { :approach } else { plain }
    }

    if turn.logs {
      station.log_guess()
      (logged_at, was_good) = (minute, aid.contains("km  firm") and not aid.contains("misfit"))
    }

    trip = station.trip
  }
}

test "a whale counts as logged just when its last log was firm and no misfit" (
  has_turned: Bool,
  turns: [Turn; 6],
) {
  set_time_limit(120s)
  expect_advice_by_last_log(voyages[if has_turned { 1 } else { 0 }], turns)
}
