// The aid as CONTACTS shows it: its range, its verdict and the guess.
import ../advice
import ../boat { Helm }
import ../geometry { ticks_per_minute }
import ../kit { Kit }
import ../pay
import ../station { Station }
import ../trip { Trip }
import ../voyages { sail, sail_on }
import ./player { Player, advice_on, screen_of, shown_knots }

// Reads the aid's range off the screen, in kilometers.
fn shown_range(screen: Str) -> (F64, F64) {
  line = screen.cut_text("Distance ").1 else panic("the aid has no answer")
  (low, some(high)) = line.cut(' ').0.cut_text("–") else panic("it shows no range")
  (
    low.to_float() else panic("it's no number"),
    if high.ends_with("+") { F64.infinity() } else { high.to_float() else panic("it's no number") },
  )
}

fn takes_in(screen: Str, kilometers: F64) -> Bool {
  (low, high) = shown_range(screen)
  low <= kilometers <= high
}

fn after_a_close_pass() -> Trip {
  orders = [(0m, Helm { course: 270 }), (37m, Helm { course: 120, knots: 2 })]
  sail(:nursery_bank, 3, orders, until: 60m)
}

// It gets into the whale's path, and slows to `knots` at 0:40.
fn beside_a_whale(knots: boat.Knots, until: Duration) -> Trip {
  sail(:nursery_bank, 4, [(0m, Helm { course: 30 }), (40m, Helm { course: 330, knots })], until)
}

// Collecting bearings

test "nothing is fitted until a voice is marked" {
  var player = Player()
  _ = player.press("4")
  expect player.wait(20).contains("Not marked")
  expect player.press("l]xm").contains("Collecting bearings: 1 of 6")
}

test "a voice that's marked after it has faded gives the aid nothing from before" {
  var trip = Trip(:nursery_bank, 1, Kit {})
  sail_on(edit trip, [(0m, Helm { course: 90, depth: 240 })], until: 20m)
  trip.obey(:mark(trip.logbook.voices[0]))
  marked = screen_of(trip)

  // It's heard again once the boat has turned, so all that's collected is from one straight run.
  sail_on(edit trip, [(20m, Helm { course: 270 })], until: 35m)
  expect shown_range(screen_of(trip)) == (0.0, F64.infinity())
  expect marked.contains("Collecting bearings: 0 of 6")
}

test "each contact has a fit of its own, and a logged one is flagged" {
  var player = Player()
  _ = player.run_first_leg()
  expect player.press("l")
    .lines()
    .any(line => line.contains("▸A humpback") and line.contains("log"))
  expect player.press("\t").contains("Not marked")
  expect player.press("\x1b[Z").contains("UNCERTAIN")
}

// The range and the verdict

test "one leg leaves every distance open, and a turn finds it" {
  var player = Player()
  one_leg = player.run_first_leg()
  expect one_leg.contains("0.0–23+ km  UNCERTAIN") and one_leg.contains("█".repeat(37))
  expect player.run_second_leg().contains("km  firm")
}

test "when every distance fits, the range starts at 0.0 km" {
  expect screen_of(voyages.run(4, until: 10m)).contains("0.0–23+ km  UNCERTAIN")
}

test "the range isn't rounded past the whale" {
  // It's 41 m off, and then 1,218 m.
  expect takes_in(screen_of(beside_a_whale(2, until: 47m)), 0.041)
  expect takes_in(screen_of(after_a_close_pass()), 1.218)
}

test "a whale that was passed close by is still firm a kilometer off" {
  screen = screen_of(after_a_close_pass())
  expect screen.contains("km  firm") and takes_in(screen, 1.2)
  expect screen.contains("Press l to log")
}

test "a straight whale is at no time a poor fit after a close pass" {
  set_time_limit(120s)
  orders = [(0m, Helm { course: 300 }), (34m, Helm { course: 210 })]
  var trip = sail(:nursery_bank, 2, orders, until: 34m)
  while trip.tick <= 70 * ticks_per_minute {
    station = Station(trip)
    expect station.fit?.is_poor() == false and advice.for_station(station) != :poor_fit
    if trip.tick == 50 * ticks_per_minute {
      expect screen_of(trip).contains("km  firm") and takes_in(screen_of(trip), 2.1)
    }

    trip.advance()
  }
}

test "a whale that was last heard right beside the boat fits from 0.0 km" {
  screen = screen_of(beside_a_whale(0, until: 54m))
  expect screen.contains("Distance 0.0–") and screen.contains("km  firm")
}

test "a whale that really turns is a poor fit" {
  before = screen_of(voyages.after_a_turning_whale(65m))
  expect before.contains("km  firm") and takes_in(before, 3.5)

  after = screen_of(voyages.after_a_turning_whale(85m))
  expect after.contains("POOR FIT") and after.contains("x drops the old bearings")
}

test "dropping a poor fit's old bearings opens every distance again" {
  var player = Player.aboard(voyages.after_a_turning_whale(85m))
  poor = player.screen()
  expect poor.contains("POOR FIT") and poor.contains("CHART guess is drawing away")
  dropped = player.press("x")
  expect dropped.contains("0.0–23+ km  UNCERTAIN")
  expect advice_on(dropped).starts_with("Hold your course")
}

test "a needlessly fast best track rules no distance out" {
  screen = screen_of(voyages.too_short_to_tell(each(1..=5)))
  expect screen.contains("0.0–23+ km  UNCERTAIN") and screen.contains("Guess 1.9 km")
  expect screen.lines()[19].char_list()[42..79].all(bar => bar is '▅'..='█')
}

// The guess

test "the player can slide the guess off the fit, and back" {
  var player = Player()
  _ = player.run_first_leg()
  _ = player.run_second_leg()
  slid = player.press("[".repeat(120))
  expect slid.contains("Yours 0.1 km") and slid.contains("misfit")
  expect not player.press("f").contains("misfit")
}

test "the full stop and the comma move the guess farther and nearer" {
  var player = Player.after_the_turn()
  expect player.press(" ").contains("Guess 4.1 km")
  farther = player.press("...")
  expect farther.contains("Yours 4.9 km") and farther.contains("misfit")
  nearer = player.press(",,,,,,")
  expect nearer.contains("Yours 3.6 km") and nearer.contains("misfit")
}

test "a guess that doesn't fit is marked, however fast it is" {
  var player = Player.aboard(sail(:nursery_bank, 7, [(10m, Helm { course: 60 })], until: 20m))
  moved = player.press("[".repeat(99))
  expect moved.contains("Yours 0.1 km") and moved.contains(" kn misfit")
}

test "a number under the bars that the ▲ would cover is left out whole" {
  (steps, guess, scale) = each(
    (49, "Yours 22 km", ".2    .5    1    2     5     10   ▲"),
    (46, "Yours 19 km", ".2    .5    1    2     5     10  ▲20"),
    (37, "Yours 12 km", ".2    .5    1    2     5      ▲   20"),
  )
  var player = Player.aboard(voyages.too_short_to_tell(1))
  screen = player.press("]".repeat(steps))
  expect screen.contains(guess) and screen.lines()[20].ends_with(scale)
}

test "the guess for a whale right beside the boat earns the whole fee" {
  var player = Player.aboard(beside_a_whale(2, until: 47m))
  screen = player.screen()
  expect screen.contains("Distance 0.0–") and screen.contains("km  firm")
  expect screen.contains("149° at 1.7 kn")

  _ = player.press("ley")
  replay = player.replay()
  truths = replay.trip.truth() else panic("it's over")
  expect truths.any(truth => pay.mark_for(replay.trip, truth).error is some(error) and error <= 150)
}

test "while every distance fits, the guess isn't needlessly fast" {
  (number, most) = each((1, 20.0), (2, 20.0), (3, 42.6), (5, 20.0))
  expect shown_knots(screen_of(voyages.too_short_to_tell(number)), "Guess 1.9 km") <= most
}

test "a guess that's moved and logged isn't needlessly fast" {
  (number, keys, words, most) =
    each((1, "]".repeat(49), "Yours 22 km", 20.0), (4, "[".repeat(36), "Yours 0.3 km", 27.2))

  var player = Player.aboard(voyages.too_short_to_tell(number))
  expect shown_knots(player.press("{keys}l"), words) <= most
  expect player.trip().logbook.contacts[0].logged[0].knots() <= most
}

// Old bearings

test "a distance gives its age once that's over three minutes, and the guess's distance now" {
  var trip = voyages.sprint_away(35m)
  expect screen_of(trip).contains("Distance 0.8–1.5 km  firm")
  expect not screen_of(trip).contains("guess now")

  trip.advance()
  expect screen_of(trip).contains(" 3min ago 0.8–1.5 km  firm")
  expect screen_of(trip).contains("CONTACTS guess now 1.0 km")

  for (time, age, now) in [(60m, "28min", "11 km"), (120m, "88min", "36 km")] {
    sail_on(edit trip, until: time)
    screen = screen_of(trip)
    expect screen.contains(" {age} ago 0.8–1.5 km  firm") and screen.contains("guess now {now}")
  }
}

test "a whale that fades under the layer keeps its figures, and its guess swims on" {
  var trip = voyages.turn(30m)
  sail_on(edit trip, [(30m, Helm { course: 180, depth: 300 })], until: 40m)
  expect screen_of(trip).contains("Distance 4.1–4.8 km  firm")
  expect not screen_of(trip).contains("guess now")

  sail_on(edit trip, until: 60m)
  var player = Player.aboard(trip)
  screen = player.screen()
  expect screen.contains("21min ago 4.1–4.8 km  firm") and screen.contains("guess now 7.0 km")
  expect screen.contains("Guess 4.4 km, 041° at 1.9 kn")

  moved = player.press("]]]")
  expect moved.contains("guess now ") and not moved.contains("guess now 7.0 km")
}
