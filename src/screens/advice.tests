// The line of advice above the keys.
import ../boat { Helm }
import ../voyages { sail }
import ./player { Player, advice_on, dollars_after, down, right, screen_of }

const log_it = "The distance is firm. Press l to log the track, or [ and ] to adjust it first."
const follow_aid = "Your guess doesn't fit the bearings. Press f to follow the aid."
const get_ahead = "Get ahead of it and near its depth, then drift at 2 knots within 0.6 km."
const all_done = "You're done with this one. Tab picks another voice, and e ends the trip."

const choose_another = "It has faded. Slow down, or press v to choose another depth."

test "the advice walks a new player through a first track" {
  var player = Player()
  expect player.screen().contains("Press m to mark")
  expect player.press("m").contains("Hold your course")
  expect player.run_first_leg().contains("Turn sharply")
  expect player.run_second_leg().contains("Press l to log")
  expect player.press("l").contains("Track logged")
  expect player.wait(7).contains("Get ahead of it")
  expect player.press("ww").contains("This speed drowns")
}

// Logging a track

test "a track that was logged while it was uncertain doesn't count for the advice" {
  var player = Player.turning_after("l")
  expect advice_on(player.until(20m)) == log_it
  _ = player.press(right.repeat(7))
  _ = player.until(40m)
  _ = player.press("s")
  recorded = player.until(48m)
  expect recorded.contains("● rec") and advice_on(recorded) == log_it
  expect advice_on(player.restart()) == log_it

  _ = player.press("l")
  expect advice_on(player.until(52m)) == all_done and advice_on(player.restart()) == all_done
  _ = player.press("ey\r")
  expect player.app.season.grants == [3000]
}

test "a misfit that's logged after a firm track undoes it for the advice" {
  (keys, due) = each(("l...lf", log_it), ("l...f", get_ahead))
  var player = Player.after_the_turn()
  _ = player.press(keys)
  expect advice_on(player.until(24m)) == due
}

test "while the guess is a misfit, the advice is to follow the aid" {
  var player = Player.turning_after("][")
  stale = player.until(21m)
  expect stale.contains("Yours 1.9 km") and stale.contains("misfit")
  expect advice_on(stale) == follow_aid

  _ = player.press("l")
  expect player.trip().logbook.contacts[0].logged.size == 1
  later = player.until(25m)
  expect later.contains("Yours 1.9 km") and advice_on(later) == follow_aid
  expect advice_on(player.press("f")) == log_it

  _ = player.press("l")
  expect advice_on(player.until(29m)) == get_ahead
  expect advice_on(player.press("[".repeat(14))) == follow_aid
  _ = player.press("ey\r")
  expect player.app.season.grants == [1500]
}

// Warnings

test "the advice warns of a close guess even while the aid says POOR FIT" {
  orders = [(0m, Helm { course: 90 }), (30m, Helm { course: 180 })]
  var player = Player.aboard(sail(:trade_lane, 2, orders, until: 45m))
  close = player.screen()
  expect close.contains("0.2–0.4 km  POOR FIT")
  expect advice_on(close).starts_with("By your guess it's less than a kilometer off.")
  expect advice_on(player.press("s")).starts_with("No straight track fits")
}

test "a charge is deafening, scares the whale and halves its track's pay" {
  var player = Player.after_a_charge()
  screen = player.screen()
  expect screen.contains("deafening")
  expect screen.lines().any(line => line.contains("▸A") and line.trim().ends_with("log scared"))
  expect advice_on(screen) == "A cry of alarm! You disturbed a whale, and it's fleeing."

  report = player.press("ey")
  expect report.contains("17 m off, disturbed") and dollars_after(report, "A humpback") == 750
}

// A voice that has faded

test "a voice has its age shown for two minutes before the advice says that it has faded" {
  var player = Player.after_the_turn()
  _ = player.until(30m)
  _ = player.press(down.repeat(12))
  aged = player.until(43m)
  expect aged.contains("4min ago 4.1–4.8 km") and advice_on(aged) == log_it
  faded = player.until(44m)
  expect faded.contains("5min ago")
  expect advice_on(faded) == "It has faded. Slow down, or try 60 m, where you heard it best."
}

test "a faded voice's advice names the depth where it was heard best" {
  expect screen_of(voyages.dive(15m))
    .contains("It has faded. Slow down, or try 80 m, where you heard it best.")
}

test "a faded voice's advice doesn't name the boat's own row" {
  var trip = voyages.run(6, until: 20m)
  trip.obey(:steer(Helm { course: 270, knots: 6, depth: 80 }))
  for depth in [60, 70, 80] {
    var player = Player.aboard(trip)
    expect trip.boat.actual.depth == depth
    expect player.press("\tm").contains(if depth < 80 { choose_another } else { "or try 60 m," })
    trip.advance()
  }
}

test "a faded voice's advice names no depth once the voice has no bars left on DEPTHS" {
  // The second humpback is heard at 60 m, and is out of reach when the boat stops to listen.
  orders = [
    (0m, Helm { course: 270 }),
    (10m, Helm { course: 270, knots: 6 }),
    (100m, Helm { knots: 0 }),
    (105m, Helm { knots: 0, depth: 200 }),
  ]
  var player = Player.aboard(sail(:nursery_bank, 3, orders, until: 107m + 20s))
  expect player.press("\tm").contains(choose_another)
}
