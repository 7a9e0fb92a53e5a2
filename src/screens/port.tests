// The port: the season, the shop and the briefings.
import json
import ../app { App, Save }
import ../boat { Depth, Helm }
import ../geometry { ticks_per_minute }
import ../sonar { Trace }
import ../voyages { sail }
import ./player { Player }

// Returns what's heard at Two Waters in half an hour, once the boat has had time to reach a depth.
fn heard_in_two_waters(seed: Int, depth: Depth) -> List<Trace> {
  trip = sail(:two_waters, seed, [(0m, Helm { depth })], until: 35m)
  trip.logbook.traces.filter(heard => heard.bearing.tick > 5 * ticks_per_minute)
}

// Looks for a call that has three bars in the list here, and one at most there.
fn is_clear_only(here: [Trace], there: [Trace]) -> Bool {
  audible =
    there.filter(heard => heard.strength >= 7.0).map(heard => (heard.voice, heard.bearing.tick))
  here.any(heard => heard.strength >= 14.0 and not audible.has((heard.voice, heard.bearing.tick)))
}

// The season and the shop

test "six expeditions end the season, and only then can a new one start" {
  var player = Player()
  expect player.press("ey\rn").contains("▸2")
  over = player.press("\rey\r".repeat(5))
  expect over.contains("THE SEASON IS OVER") and over.contains("Deckhand")
  expect player.press("\r1") == over
  expect player.press("n").contains("▸1 Nursery Bank") and player.app.season.seed == 2
}

test "a finished season is ranked by what it earned, to the dollar" {
  (earned, rank) = each(
    (7999, "Deckhand"),
    (8000, "Field assistant"),
    (17_999, "Field assistant"),
    (18_000, "Research fellow"),
    (29_999, "Research fellow"),
    (30_000, "Chief scientist"),
    (41_999, "Chief scientist"),
    (42_000, "Whale whisperer"),
  )
  saved = `{"season":{"seed":1,"grants":[0,0,0,0,0,` + "{earned}]}}"
  var player = Player.of(App.resume(json.decode_saved<Save>(saved)))
  expect player.screen().contains("you: {rank}.")
}

test "the shop sells two grades of battery, and then has nothing better" {
  var player = Player.bound_for(:ice_edge, seed: 3, grant: 3000)
  expect player.screen().contains("$6,000 to spend")
  shop = player.press("33")
  expect shop.contains("$0 to spend")
  expect shop.lines().any(line => ["Battery", "●●", "the best"].all(words => line.contains(words)))
  expect player.press("3").contains("There's nothing better to buy.")
}

// Two Waters' briefing

test "the briefing for Two Waters promises no more than its water does" {
  var player = Player()
  port = player.press("ey\r" + "\rey\r".repeat(3))
  briefing = port.lines()[9..15].flat_map(line => line.pad_end(80).char_list()[35..])
  words = briefing.map(char => "{char}").join("").words().list()
  expect words.join(" ")
    == "Two currents make two sound channels, one above the other. "
      + "A whale that's faint in one may ring clear in the other."
}

test "in any season, a whale that's faint in one of Two Waters is clear in the other" (seed: u32) {
  (upper, lower) = (heard_in_two_waters(seed, 90), heard_in_two_waters(seed, 340))
  expect is_clear_only(upper, lower) or is_clear_only(lower, upper)
}
