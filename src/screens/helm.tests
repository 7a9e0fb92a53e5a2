// The helm, the clock and the propeller's wash during a trip, and the ways that one ends.
import ../boat { Helm }
import ../geometry { ticks_per_minute }
import ../paint
import ../readback
import ../trip { Trip }
import ../voyages
import ./player { Player, down, right, up }

// Returns the rows of LISTENING that are gray and have a shaded edge, counted from its top one.
fn washed_rows(trip: Trip) -> List<Int> {
  var player = Player.aboard(trip)
  frame = player.frame()
  cells = readback.cells(frame)
  [0, 1, 2, 3, 4, 5, 6, 7, 8].filter(
    row => cells[4 + row][3].char == '▒' and readback.background(frame, 20, 4 + row) != paint.night
  )
}

test "the helm shows what was ordered until the boat catches up" {
  var player = Player()
  ordered = player.press("{right}{right}w{down}{down}{up}")
  expect ordered.contains("000→030°") and ordered.contains("4→6 kn") and ordered.contains("60→80 m")

  settled = player.wait(10)
  expect settled.contains("Course 030°") and settled.contains("Speed 6 kn")
  expect settled.contains("Depth 80 m") and settled.contains("loud")
}

test "a short sprint's wash creeps down LISTENING without blinking" {
  var sprint = voyages.run(10, until: 11m)
  var steady = voyages.run(4, until: 11m)
  sprint.obey(:steer(Helm { course: 270, knots: 4 }))
  while sprint.tick <= 20 * ticks_per_minute {
    washed = washed_rows(sprint)
    expect not washed.is_empty() and washed_rows(steady).is_empty()
    if sprint.tick == 12 * ticks_per_minute { expect washed == [0] }
    if sprint.tick == 14 * ticks_per_minute { expect washed == [1] }
    sprint.advance()
    steady.advance()
  }
}

test "the clock runs at the chosen pace, and Space stops it" {
  var player = Player()
  _ = player.press("4")
  expect player.wait(10).contains("Battery 2:55")
  _ = player.press(" ")
  paused = player.wait(10)
  expect paused.contains("Battery 2:55") and paused.contains("PAUSED")
}

test "choosing a pace starts a paused clock" {
  (key, clock) = each(("1", "×10 ▸"), ("2", "×30 ▸▸"), ("3", "×100 ▸▸▸"))
  var player = Player.after_the_turn()
  expect player.press(" ").contains("PAUSED")
  expect player.press(key).lines()[0].trim().ends_with("Clock {clock}")
}

test "ending a trip takes a yes, and the clock waits for it" {
  var player = Player()
  _ = player.press("4e")
  asking = player.wait(10)
  expect asking.contains("end this expedition?") and asking.contains("Battery 3:00")
  expect player.press("ny").contains("LISTENING")
  expect player.press("ey").contains("REPLAY")
}

test "a flat battery ends the trip" {
  var player = Player()
  _ = player.press("4")
  expect player.wait(360).contains("0:00 of 3:00")
}
