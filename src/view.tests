// What holds across the screens. Those in src/screens each test one subject, with the same Player.
import json
import ./advice
import ./app { Save, restarted }
import ./boat { Depth, Helm }
import ./geometry { ticks_per_minute }
import ./kit
import ./sites { Site }
import ./sonar { Trace }
import ./voyages { sail }
import ./screens/player { Player, dollars_after, down, key_row, left, right, shown_grid, up }

test "a small terminal is told so, and loses no time" {
  var player = Player((60, 20))
  expect player.wait(30).contains("at least 80 by 24")
  player.session.resize((80, 24))
  expect player.screen().contains("Battery 3:00")
}

test "the replay plays the trip, shows a guess from when it was logged, and reports its pay" {
  var player = Player()
  _ = player.run_first_leg()
  _ = player.run_second_leg()
  start = player.press("ley")
  expect start.contains("0:00 of 0:33") and start.contains(" m off") and start.contains("no track")
  expect not shows_a_guess(start) and not start.contains("Funding earned            $0")

  end = player.wait(40)
  expect end.contains("0:33 of 0:33") and shows_a_guess(end)
  expect player.press("\x1b[D").contains("0:28 of 0:33")
}

// Looks for contact A's small letter on the replay's map.
fn shows_a_guess(screen: Str) -> Bool {
  screen.lines()[2..22].any(line => line.char_list().first_items(49).has('a'))
}

test "leaving the replay collects the pay, and opens the next expedition" {
  var player = Player()
  _ = player.run_first_leg()
  _ = player.run_second_leg()
  port = player.press("ley\r")
  expect port.contains("▸2 Glass Canyon") and player.app.season.grants.size == 1
  expect player.app.season.funds() > 0 and player.press("2").contains("can't afford")
}

test "the port gets the replay's total, which is the sum of its fees" {
  var player = Player()
  _ = player.run_first_leg()
  _ = player.press("\tm\t")
  _ = player.run_second_leg()
  _ = player.press(right.repeat(6))
  _ = player.wait(20)
  report = player.press("l\tley")
  fees = ["A humpback", "B humpback"].map(name => dollars_after(report, name))
  total = dollars_after(report, "Funding earned")
  expect fees.all(fee => fee > 0) and total == fees.sum()

  port = player.press("\r")
  expect player.app.season.grants == [total]
  expect ["SEASON", "Nursery Bank", "EQUIPMENT"].all(words => dollars_after(port, words) == total)
}

test "six expeditions end the season, and only then can a new one start" {
  var player = Player()
  expect player.press("ey\rn").contains("▸2")
  over = player.press("\rey\r".repeat(5))
  expect over.contains("THE SEASON IS OVER") and over.contains("Deckhand")
  expect player.press("\r1") == over
  expect player.press("n").contains("▸1 Nursery Bank") and player.app.season.seed == 2
}

test "every line of advice fits on the screen" {
  expect each(advice.Advice.all).text.size < min_columns
}

test "the help stops the clock, and takes the keys" {
  var player = Player()
  expect player.press("4?w").contains("HOW TO PLAY")
  _ = player.wait(20)
  back = player.press("?")
  expect back.contains("Battery 3:00") and back.contains("Speed 4 kn")
}

test "no keys or sizes break a screen" (choices: List<u8>, columns: u8, rows: u8) {
  var player = Player((80 + columns % 100, 24 + rows % 40))
  _ = player.press("m4")
  for choice in choices.first_items(40) {
    events = player.session.active_events()
    player.session.send_event(events[choice % events.size])
    expect not player.wait(1).is_blank()
  }
}

test "a track that's logged 1,400 km off doesn't shrink the replay to a dot" {
  orders = [(0m, Helm { course: 210 }), (30m, Helm { course: 210, knots: 12 })]
  trip = sail(:nursery_bank, 31, orders, until: 60m)
  var wild = Player.aboard(trip), careful = Player.aboard(trip)
  to_the_end = "ey" + right.repeat(12)
  replay = wild.press("]".repeat(99) + "l" + to_the_end)
  expect shown_grid(replay) == shown_grid(careful.press(to_the_end))
  expect replay.contains("off chart")
}

test "the help says how near a boat under power disturbs a whale" {
  var player = Player()
  expect player.press("?")
    .contains("Over 2 knots, you disturb any whale within 150 m, and farther if loud.")
}

test "the briefing for Two Waters promises no more than its water does" {
  var player = Player()
  port = player.press("ey\r" + "\rey\r".repeat(3))
  briefing = port.lines()[9..15].flat_map(line => line.pad_end(80).char_list()[35..])
  words = briefing.map(char => "{char}").join("").words().list()
  expect words.join(" ")
    == "Two currents make two sound channels, one above the other. "
      + "A whale that's faint in one may ring clear in the other."
}

// Returns what's heard at Two Waters in half an hour, once the boat has had time to reach a depth.
fn heard_in_two_waters(seed: Int, depth: Depth) -> List<Trace> {
  trip = sail(:two_waters, seed, [(0m, Helm { depth })], until: 35m)
  trip.logbook.traces.filter(heard => heard.bearing.tick > 5 * ticks_per_minute)
}

// Looks for a call that has three bars in the list here, and one at most there.
fn is_clear_only(here: [Trace], there: [Trace]) -> Bool {
  audible =
    there.filter(heard => heard.strength >= 7.0).map(heard => (heard.voice, heard.bearing.tick))
  here.any(heard => heard.strength >= 14.0 and not audible.has((heard.voice, heard.bearing.tick)))
}

test "in any season, a whale that's faint in one of Two Waters is clear in the other" (seed: u32) {
  (upper, lower) = (heard_in_two_waters(seed, 90), heard_in_two_waters(seed, 340))
  expect is_clear_only(upper, lower) or is_clear_only(lower, upper)
}

test "Enter doesn't restart a trip, and 1 doesn't leave its replay" {
  var player = Player.aboard(voyages.run(4, until: 10m))
  expect player.press("\r").contains("Battery 2:50")
  expect player.press("ey1").contains("REPLAY") and player.app.season == App(1).season
}

// Expects that the game went on from where it was. A trip keeps its orders and its time, and a
// replay keeps its trip until that's paid for.
fn expect_to_follow(before: App, after: App) {
  (was, now) = (before.save(), after.save())
  earlier = was.journal else return
  if before.scene is :surfaced(replay) and now.journal is none {
    expect now.season.grants == was.season.grants + [replay.earnings()]
    expect now.season.kit == was.season.kit and now.season.seed == was.season.seed
    return
  }

  later = now.journal else panic("the trip was dropped")
  expect now.season == was.season and later.tick >= earlier.tick
  expect later.entries.first_items(earlier.entries.size) == earlier.entries
  if before.scene is :surfaced(_) { expect after.scene is :surfaced(_) and later == earlier }
}

test "no key restarts or drops a trip, or leaves its replay unpaid" {
  // It's the third trip, with funds for any purchase.
  var player = Player.bound_for(:ice_edge, seed: 1, grant: 4000)
  _ = player.press("\rmd4")
  _ = player.wait(10)
  expect player.press("l").contains("Battery 2:55")
  _ = player.press(each("", " ", "?", "v", "e", "ey", "ey?", "eyv"))
  for event in player.session.active_events() {
    var pressed = Player.of(player.app)
    pressed.session.send_event(event)
    _ = pressed.wait(1)
    expect_to_follow(player.app, pressed.app)
  }
}

test "with no last replay the port doesn't offer one, and r does nothing" {
  var player = Player.bound_for(each(:nursery_bank, :ice_edge), seed: 3, grant: 3000)
  port = player.screen()
  expect key_row(port) == "Enter dive   1-3 buy   ? how to play   q quit"
  expect player.press("r") == port
  below = player.press("\r")
  expect below.contains("LISTENING") and player.press("r") == below
}

test "r plays the last replay again as it was, as often as it's asked, and pays nothing" {
  var player = Player.at_nursery_replay()
  first = player.watch(25)
  port = player.press("\r")
  expect key_row(port) == "Enter dive   1-3 buy   ? how to play   r last replay   q quit"

  for _ in 0..2 {
    start = player.press("r")
    expect start.contains("Nursery Bank") and start.contains("0:00 of 0:25")
    expect key_row(start)
      == "Space play or pause   ←→ step   v depths   Enter return to port   q quit"
    expect player.watch(25) == first

    end = player.screen()
    expect end.contains("0:25 of 0:25") and dollars_after(end, "A humpback") == 1500
    expect end.lines()[4].contains("17 m off") and end.lines()[7].contains("no track")
    expect player.press("\r") == port and player.app.season.grants == [1500]
  }
}

test "the next trip replaces the last replay" {
  var player = Player.at_nursery_replay()
  _ = player.press("\r\rm4")
  _ = player.until(5m)
  expect player.press("ey").contains("Enter collect and return to port")
  expect player.press("\rr").contains("Glass Canyon") and player.wait(5).contains("0:05 of 0:05")
}

test "r does nothing during a trip or a replay, even with a last replay" {
  var player = Player.at_nursery_replay()
  _ = player.press("\r" + each("\r", "\rv", "\re", "\rey", "\reyv", "r", "rv", "?"))
  before = player.wait(3)
  save = player.app.save()
  expect player.press("r") == before and player.app.save() == save
}

test "a replay that's watched again has its usual keys" {
  var player = Player.at_nursery_replay()
  _ = player.press("\rr")
  expect player.press(right + right + left).contains("0:05 of 0:25")
  _ = player.press(" ")
  expect player.wait(2).contains("0:07 of 0:25")
  page = player.press("v")
  expect page.contains("▸A humpback") and player.press("\r") == page
  expect player.escape().contains("REPLAY") and player.press("\r").contains("▸2")
}

test "a propeller that's bought later doesn't change what was drowned" {
  var player = Player.bound_for(:two_waters, seed: 3, grant: 3000)
  _ = player.press("\rm4s")
  _ = player.until(25m)
  _ = player.press("ey")
  _ = player.wait(25)
  first = player.press("v\t\t\t")
  expect first.contains("▸· beaked whale") and first.contains("4.6 km, 376 m deep, drowned")

  _ = player.press("v\r22r")
  _ = player.wait(25)
  expect player.app.season.kit.propeller == 2 and player.press("v\t\t\t") == first
}

test "a battery that's bought later doesn't lengthen a trip that ran flat" {
  set_time_limit(120s)
  var player = Player.bound_for(:two_waters, seed: 3, grant: 3000)
  _ = player.press("\rm4s")
  expect player.until(180m).contains("0:00 of 3:00")
  _ = player.press("\r3r")
  end = player.wait(181)
  expect player.app.season.kit.battery == 1 and end.contains("3:00 of 3:00")
  expect dollars_after(end, "beaked whale") == 1500
  expect end.lines()[12].contains("beaked whale") and end.lines()[13].contains("no track, recorded")
}

test "the last replay outlasts the season's end, but not the start of the next" {
  var player = Player.bound_for(:gale_rise, seed: 3, grant: 3000)
  _ = player.press("\rm4s{down.repeat(18)}")
  _ = player.until(15m)
  over = player.press("ey\r")
  expect over.contains("THE SEASON IS OVER")
  expect key_row(over) == "n start a new season   r last replay   q quit"

  replay = player.press("r")
  expect replay.contains("Gale Rise") and replay.contains("0:00 of 0:15")
  expect replay.count("no track") == 4 and replay.count("not a whale") == 1
  expect player.press("n") == replay and player.press("\r") == over

  fresh = player.press("n")
  expect fresh.contains("▸1") and not fresh.contains("r last replay") and player.press("r") == fresh
}

test "the help mentions r, and still leaves a row for a warning" {
  var player = Player()
  help = player.press("?")
  expect help.contains("In port, r plays the replay of your last expedition again.")
  expect help.lines()[21].contains("save and quit") and help.lines()[22].is_blank()
}

test "after any play, purchases and a restart, r gives the very replay that ended the trip" (
  site: Site,
  seed: u32,
  purchases: [[kit.Gear; 2]; 2],
  moves: [u8; 12],
) {
  var player = Player.bound_for(site, seed, grant: 20_000)
  for gear in purchases[0] { player.app.buy(gear) }
  _ = player.press("\rm4")
  choices = ["a", "ddd", "w", "s", up, down, "\tm", "x", "l", "]]]l", "[[[l", "v{down}\r"]
  for move in moves {
    _ = player.wait(1)
    _ = player.press(choices[move % choices.size])
  }

  _ = player.press("ley")
  first = player.replay()
  start = player.watch(0)
  _ = player.press("\r")
  for gear in purchases[1] { player.app.buy(gear) }
  player.app = restarted(player.app.save())
  _ = player.press("r")
  again = player.replay()
  expect again.truths == first.truths and again.earnings() == first.earnings()
  (now, was) = (again.trip, first.trip)
  expect now.site == was.site and now.kit == was.kit and now.journal() == was.journal()
  expect now.logbook == was.logbook and now.wake == was.wake and now.helms == was.helms
  expect player.watch(0) == start
}

test "the shop sells two grades of battery, and then has nothing better" {
  var player = Player.bound_for(:ice_edge, seed: 3, grant: 3000)
  expect player.screen().contains("$6,000 to spend")
  shop = player.press("33")
  expect shop.contains("$0 to spend")
  expect shop.lines().any(line => ["Battery", "●●", "the best"].all(words => line.contains(words)))
  expect player.press("3").contains("There's nothing better to buy.")
}

test "a finished season is ranked by what it earned, to the dollar" {
  (earned, rank) = each(
    (7999, "Deckhand"),
    (8000, "Field assistant"),
    (17_999, "Field assistant"),
    (18_000, "Research fellow"),
    (29_999, "Research fellow"),
    (30_000, "Chief scientist"),
    (41_999, "Chief scientist"),
    (42_000, "Whale whisperer"),
  )
  saved = `{"season":{"seed":1,"grants":[0,0,0,0,0,` + "{earned}]}}"
  var player = Player.of(App.resume(json.decode_saved<Save>(saved)))
  expect player.screen().contains("you: {rank}.")
}
