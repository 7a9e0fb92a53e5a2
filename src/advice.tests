import extra/tui { Frame }
import ./app { Save }
import ./boat { Helm }
import ./contacts_view
import ./season
import ./sites { Site }
import ./voyages { sail, sail_on, time_of }

// Saves the trip, and returns the station that a new start of the game has.
fn after_restart(trip: Trip, seed: u32) -> Station {
  save = Save { season: season.bound_for(trip.site, seed, grant: 0), journal: trip.journal() }
  :below(station) = app.restarted(save).scene else panic("it's still below")
  station
}

fn aid_on_screen(station: Station) -> Text {
  var frame = Frame.new((40, contacts_view.height(station)))
  contacts_view.draw(edit frame, station)
  frame.text()
}

// What the player does at a stop.
data Turn { moves_guess: Bool, rungs: i8, logs: Bool }

// A twin makes the same voyage and moves the guess in the same way, but logs nothing.
fn expect_advice_by_last_log(
  site: Site,
  seed: u32,
  orders: [(Duration, Helm)],
  stops: [Duration],
  turns: [Turn],
) {
  var trip = sail(site, seed, [], until: 0m)
  var twin = copy trip, logged_at: Duration? = none, was_good = false
  for index, stop in stops {
    // An order that's due at a stop comes after the player's turn.
    due = orders.filter(((time, _)) => time_of(trip) <= time < stop)
    sail_on(edit trip, due, until: stop)
    sail_on(edit twin, due, until: stop)

    turn = turns[index]
    var station = after_restart(trip, seed), unlogged = Station(twin)
    if turn.moves_guess {
      station.slide_guess(turn.rungs)
      unlogged.slide_guess(turn.rungs)
    }

    (given, plain, aid) = (for_station(station), for_station(unlogged), aid_on_screen(station))
    if given is :log | :approach | :misfit {
      expect aid.contains("km  firm") and aid.contains("misfit") == (given is :misfit)
    }

    if plain is :too_close {
      expect given == plain
    } else if logged_at is some(then) and stop - then < 3m {
      expect given == :logged
    } else if not was_good {
      expect given == plain
    } else if aid.contains("● rec") {
      expect given == :move_on
    } else {
      expect given == if plain is :log { :approach } else { plain }
    }

    if turn.logs {
      station.log_guess()
      (logged_at, was_good) = (stop, aid.contains("km  firm") and not aid.contains("misfit"))
    }

    trip = station.trip
  }
}

test "a whale counts as logged just when its last log was firm and no misfit" (
  has_turned: Bool,
  turns: [Turn; 6],
) {
  set_time_limit(120s)
  if has_turned {
    orders = [(0m, Helm { course: 150 }), (30m, Helm { course: 240, knots: 2 })]
    expect_advice_by_last_log(:trade_lane, 1, orders, [30m, 65m, 67m, 85m, 88m, 91m], turns)
  } else {
    // This one ends with its whale recorded.
    orders = [
      (0m, Helm { course: 270 }),
      (10m, Helm { course: 180 }),
      (20m, Helm { course: 285 }),
      (40m, Helm { course: 285, knots: 2 }),
    ]
    expect_advice_by_last_log(:nursery_bank, 3, orders, [5m, 10m, 20m, 40m, 48m, 52m], turns)
  }
}
