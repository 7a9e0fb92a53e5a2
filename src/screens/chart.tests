// What the station's chart takes in, and how far it's zoomed out.
import ../voyages
import ./player { Player, screen_of, shown_grid, shown_knots }

// Looks in the station's chart, on a trip with two voices.
fn is_on_chart(screen: Str, letter: Char) -> Bool {
  screen.lines()[3..15].any(line => line.pad_end(80).char_list()[40..].has(letter))
}

test "the chart is wide while the distance is open, and closes in once it's found" {
  var player = Player()
  expect player.run_first_leg().contains("grid 10 km")
  expect player.press("z").contains("grid 1 km")
  _ = player.press("z")
  found = player.run_second_leg()
  expect found.contains("grid 2 km") and found.contains(" km off in ")
}

test "while every distance fits, the chart's grid is 50 km at most" {
  expect shown_grid(screen_of(voyages.too_short_to_tell(each(1..=5)))) <= 50.0
}

test "a firm fit has its best track on a close chart" {
  screen = screen_of(voyages.after_a_turning_whale(65m))
  expect screen.contains("3.2–3.8 km  firm") and screen.contains("Guess 3.5 km, 303° at 3.5 kn")
  expect shown_grid(screen) == 1.0 and not screen.contains("off chart")
}

test "a far distance that only a fast track fits is still offered, and on the chart" {
  var player = Player.aboard(voyages.run(4, until: 30m))
  screen = player.screen()
  expect screen.contains("0.2–23+ km  UNCERTAIN") and not screen.contains("off chart")
  expect screen.lines()[19].char_list()[78] is '▅'..='█'

  moved = player.press("]".repeat(99))
  expect 55.0 < shown_knots(moved, "Yours 22 km") < 120.0 and not moved.contains("misfit")
  expect is_on_chart(moved, 'A')
}

test "the chart lets go of a faded contact that's over 30 km off, and says so" {
  near = screen_of(voyages.sprint_away(60m))
  expect is_on_chart(near, 'A') and not near.contains("off chart")

  var player = Player.aboard(voyages.sprint_away(120m))
  far = player.screen()
  expect shown_grid(far) == 1.0
  expect far.contains("off chart") and is_on_chart(far, '←') and not is_on_chart(far, 'A')
  expect is_on_chart(player.press("z"), 'A')
}
