// What holds across the screens. Those in src/screens each test one subject, with the same Player.
import json
import ./advice
import ./app { Save, restarted }
import ./boat { Depth, Helm }
import ./geometry { ticks_per_minute }
import ./kit
import ./readback
import ./sites { Site }
import ./sonar { Trace }
import ./trip { Trip }
import ./voyages { sail }
import ./screens/player { Player, dollars_after, down, key_row, left, right, shown_grid, up }

test "the helm shows what was ordered until the boat catches up" {
  var player = Player()
  ordered = player.press("{right}{right}w{down}{down}{up}")
  expect ordered.contains("000→030°") and ordered.contains("4→6 kn") and ordered.contains("60→80 m")

  settled = player.wait(10)
  expect settled.contains("Course 030°") and settled.contains("Speed 6 kn")
  expect settled.contains("Depth 80 m") and settled.contains("loud")
}

test "the clock runs at the chosen pace, and Space stops it" {
  var player = Player()
  _ = player.press("4")
  expect player.wait(10).contains("Battery 2:55")
  _ = player.press(" ")
  paused = player.wait(10)
  expect paused.contains("Battery 2:55") and paused.contains("PAUSED")
}

test "a small terminal is told so, and loses no time" {
  var player = Player((60, 20))
  expect player.wait(30).contains("at least 80 by 24")
  player.session.resize((80, 24))
  expect player.screen().contains("Battery 3:00")
}

test "ending a trip takes a yes, and the clock waits for it" {
  var player = Player()
  _ = player.press("4e")
  asking = player.wait(10)
  expect asking.contains("end this expedition?") and asking.contains("Battery 3:00")
  expect player.press("ny").contains("LISTENING")
  expect player.press("ey").contains("REPLAY")
}

test "the replay plays the trip, shows a guess from when it was logged, and reports its pay" {
  var player = Player()
  _ = player.run_first_leg()
  _ = player.run_second_leg()
  start = player.press("ley")
  expect start.contains("0:00 of 0:33") and start.contains(" m off") and start.contains("no track")
  expect not shows_a_guess(start) and not start.contains("Funding earned            $0")

  end = player.wait(40)
  expect end.contains("0:33 of 0:33") and shows_a_guess(end)
  expect player.press("\x1b[D").contains("0:28 of 0:33")
}

// Looks for contact A's small letter on the replay's map.
fn shows_a_guess(screen: Str) -> Bool {
  screen.lines()[2..22].any(line => line.char_list().first_items(49).has('a'))
}

test "a flat battery ends the trip" {
  var player = Player()
  _ = player.press("4")
  expect player.wait(360).contains("0:00 of 3:00")
}

test "leaving the replay collects the pay, and opens the next expedition" {
  var player = Player()
  _ = player.run_first_leg()
  _ = player.run_second_leg()
  port = player.press("ley\r")
  expect port.contains("▸2 Glass Canyon") and player.app.season.grants.size == 1
  expect player.app.season.funds() > 0 and player.press("2").contains("can't afford")
}

test "the port gets the replay's total, which is the sum of its fees" {
  var player = Player()
  _ = player.run_first_leg()
  _ = player.press("\tm\t")
  _ = player.run_second_leg()
  _ = player.press(right.repeat(6))
  _ = player.wait(20)
  report = player.press("l\tley")
  fees = ["A humpback", "B humpback"].map(name => dollars_after(report, name))
  total = dollars_after(report, "Funding earned")
  expect fees.all(fee => fee > 0) and total == fees.sum()

  port = player.press("\r")
  expect player.app.season.grants == [total]
  expect ["SEASON", "Nursery Bank", "EQUIPMENT"].all(words => dollars_after(port, words) == total)
}

test "six expeditions end the season, and only then can a new one start" {
  var player = Player()
  expect player.press("ey\rn").contains("▸2")
  over = player.press("\rey\r".repeat(5))
  expect over.contains("THE SEASON IS OVER") and over.contains("Deckhand")
  expect player.press("\r1") == over
  expect player.press("n").contains("▸1 Nursery Bank") and player.app.season.seed == 2
}

test "every line of advice fits on the screen" {
  expect each(advice.Advice.all).text.size < min_columns
}

test "the help stops the clock, and takes the keys" {
  var player = Player()
  expect player.press("4?w").contains("HOW TO PLAY")
  _ = player.wait(20)
  back = player.press("?")
  expect back.contains("Battery 3:00") and back.contains("Speed 4 kn")
}

test "no keys or sizes break a screen" (choices: List<u8>, columns: u8, rows: u8) {
  var player = Player((80 + columns % 100, 24 + rows % 40))
  _ = player.press("m4")
  for choice in choices.first_items(40) {
    events = player.session.active_events()
    player.session.send_event(events[choice % events.size])
    expect not player.wait(1).is_blank()
  }
}

test "a track that's logged 1,400 km off doesn't shrink the replay to a dot" {
  orders = [(0m, Helm { course: 210 }), (30m, Helm { course: 210, knots: 12 })]
  trip = sail(:nursery_bank, 31, orders, until: 60m)
  var wild = Player.aboard(trip), careful = Player.aboard(trip)
  to_the_end = "ey" + right.repeat(12)
  replay = wild.press("]".repeat(99) + "l" + to_the_end)
  expect shown_grid(replay) == shown_grid(careful.press(to_the_end))
  expect replay.contains("off chart")
}

test "the help says how near a boat under power disturbs a whale" {
  var player = Player()
  expect player.press("?")
    .contains("Over 2 knots, you disturb any whale within 150 m, and farther if loud.")
}

// Returns the rows of LISTENING that are gray and have a shaded edge, counted from its top one.
fn washed_rows(trip: Trip) -> List<Int> {
  var player = Player.aboard(trip)
  frame = player.frame()
  cells = readback.cells(frame)
  [0, 1, 2, 3, 4, 5, 6, 7, 8].filter(
    row => cells[4 + row][3].char == '▒' and readback.background(frame, 20, 4 + row) != paint.night
  )
}

test "a short sprint's wash creeps down LISTENING without blinking" {
  var sprint = voyages.run(10, until: 11m)
  var steady = voyages.run(4, until: 11m)
  sprint.obey(:steer(Helm { course: 270, knots: 4 }))
  while sprint.tick <= 20 * ticks_per_minute {
    washed = washed_rows(sprint)
    expect not washed.is_empty() and washed_rows(steady).is_empty()
    if sprint.tick == 12 * ticks_per_minute { expect washed == [0] }
    if sprint.tick == 14 * ticks_per_minute { expect washed == [1] }
    sprint.advance()
    steady.advance()
  }
}

test "the briefing for Two Waters promises no more than its water does" {
  var player = Player()
  port = player.press("ey\r" + "\rey\r".repeat(3))
  briefing = port.lines()[9..15].flat_map(line => line.pad_end(80).char_list()[35..])
  words = briefing.map(char => "{char}").join("").words().list()
  expect words.join(" ")
    == "Two currents make two sound channels, one above the other. "
      + "A whale that's faint in one may ring clear in the other."
}

// Returns what's heard at Two Waters in half an hour, once the boat has had time to reach a depth.
fn heard_in_two_waters(seed: Int, depth: Depth) -> List<Trace> {
  trip = sail(:two_waters, seed, [(0m, Helm { depth })], until: 35m)
  trip.logbook.traces.filter(heard => heard.bearing.tick > 5 * ticks_per_minute)
}

// Looks for a call that has three bars in the list here, and one at most there.
fn is_clear_only(here: [Trace], there: [Trace]) -> Bool {
  audible =
    there.filter(heard => heard.strength >= 7.0).map(heard => (heard.voice, heard.bearing.tick))
  here.any(heard => heard.strength >= 14.0 and not audible.has((heard.voice, heard.bearing.tick)))
}

test "in any season, a whale that's faint in one of Two Waters is clear in the other" (seed: u32) {
  (upper, lower) = (heard_in_two_waters(seed, 90), heard_in_two_waters(seed, 340))
  expect is_clear_only(upper, lower) or is_clear_only(lower, upper)
}

test "Enter doesn't restart a trip, and 1 doesn't leave its replay" {
  var player = Player.aboard(voyages.run(4, until: 10m))
  expect player.press("\r").contains("Battery 2:50")
  expect player.press("ey1").contains("REPLAY") and player.app.season == App(1).season
}

// Expects that the game went on from where it was. A trip keeps its orders and its time, and a
// replay keeps its trip until that's paid for.
fn expect_to_follow(before: App, after: App) {
  (was, now) = (before.save(), after.save())
  earlier = was.journal else return
  if before.scene is :surfaced(replay) and now.journal is none {
    expect now.season.grants == was.season.grants + [replay.earnings()]
    expect now.season.kit == was.season.kit and now.season.seed == was.season.seed
    return
  }

  later = now.journal else panic("the trip was dropped")
  expect now.season == was.season and later.tick >= earlier.tick
  expect later.entries.first_items(earlier.entries.size) == earlier.entries
  if before.scene is :surfaced(_) { expect after.scene is :surfaced(_) and later == earlier }
}

test "no key restarts or drops a trip, or leaves its replay unpaid" {
  // It's the third trip, with funds for any purchase.
  var player = Player.bound_for(:ice_edge, seed: 1, grant: 4000)
  _ = player.press("\rmd4")
  _ = player.wait(10)
  expect player.press("l").contains("Battery 2:55")
  _ = player.press(each("", " ", "?", "v", "e", "ey", "ey?", "eyv"))
  for event in player.session.active_events() {
    var pressed = Player.of(player.app)
    pressed.session.send_event(event)
    _ = pressed.wait(1)
    expect_to_follow(player.app, pressed.app)
  }
}

test "DEPTHS stops the clock and takes the keys, and Esc or v leaves the orders alone" {
  var player = Player.aboard(voyages.dive(15m), pressing: "v")
  _ = player.wait(30)
  expect readback.depths_with(player.press(down), "►") == [420]
  expect readback.depths_with(player.press(up.repeat(17) + "wme"), "►") == [80]
  back = if each(true, false) { player.escape() } else { player.press("v") }
  expect back.contains("Depth 420 m") and back.contains("Speed 2 kn")
  expect back.contains("Battery 2:45") and player.wait(20).contains("Battery 2:44")
}

test "Enter on DEPTHS orders the cursor's depth, and the page fills in on the way" {
  var player = Player.aboard(voyages.dive(15m), pressing: "v{up.repeat(17)}wme")
  ordered = player.press("\r")
  expect ordered.contains("Depth 420→80 m") and ordered.contains("Speed 2 kn")

  // The cursor starts at the ordered depth, wherever the boat is.
  page = player.press("v")
  expect readback.depths_with(page, "►") == [80] and readback.depths_with(page, "boat") == [420]
  expect readback.depths_with(player.press(up.repeat(9)), "►") == [20]

  _ = player.press("v4")
  expect player.wait(20).contains("Battery 2:35")
  _ = player.press("v")
  [_, _, beaked, sperm] = readback.depths_columns(player.frame()) else panic("four were heard")
  expect sperm.starts_with("80 –,") and sperm.contains("280 ▂▄▆★")
  expect beaked.starts_with("80 ▂,") and beaked.contains("340 ▂▄▆★")
}

test "Enter on DEPTHS keeps the ordered course and speed, and a pause" {
  var player = Player.aboard(voyages.run(4, until: 1m), pressing: " {right}wv{down}")
  back = player.press("\r")
  expect ["270→285°", "4→6 kn", "60→80 m", "PAUSED"].all(words => back.contains(words))
}

test "Tab, Shift-Tab and the help work on DEPTHS" {
  var player = Player.aboard(voyages.dive(15m), pressing: "v")
  blue = player.press("\t")
  expect blue.contains("▸· blue whale") and blue.contains("moans heard")
  expect player.press("?").contains("v         open the DEPTHS page") and player.escape() == blue
  expect player.press("\x1b[Z\x1b[Z").contains("▸· sperm whale")
  expect player.escape().contains("▸· sperm whale")
}

test "no key on DEPTHS but Enter changes the trip, and the others that it lacks change nothing" {
  var player = Player.aboard(voyages.dive(15m), pressing: "v{up}")
  (page, save) = (player.frame().runs(), player.app.save())
  _ = player.press(" 1234adefklmnswxyz[],.{left}{right}")
  _ = player.wait(10)
  expect player.frame().runs() == page and player.app.save() == save

  for event in player.session.active_events() {
    var pressed = Player.of(player.app)
    pressed.session.send_event(event)
    _ = pressed.screen()
    expect (pressed.app.save() == save) == (event is not :key(:enter, _))
  }
}

test "DEPTHS doesn't open over the question before surfacing" {
  var player = Player.aboard(voyages.dive(1m), pressing: "ev")
  expect player.screen().contains("end this expedition?")
  expect player.press("n").contains("LISTENING")
}

test "looking from another depth leaves the station's screen as it was" {
  var player = Player.aboard(voyages.run(4, until: 0m))
  before = player.frame().runs()
  _ = player.press("v{down.repeat(12)}v")
  expect player.frame().runs() == before
  expect player.screen().contains("v depths") and player.screen().contains("? help")
}

test "with nothing heard, Enter on DEPTHS still orders a depth" {
  var player = Player.aboard(sail(:glass_canyon, 3, [], until: 0m), pressing: "v\t{down}{down}")
  expect player.press("\r").contains("Depth 60→100 m")
}

test "in the replay, DEPTHS says where each source was and why it wasn't heard" {
  var player = Player.after_replay(voyages.dive(15m), seed: 3)
  expect player.screen().contains("v depths") and player.screen().contains("q quit")
  humpback = player.press("v{left}")
  expect humpback.contains("▸A humpback") and humpback.contains("0:10 of 0:15")
  expect humpback.contains("6.9 km, 103 m deep, out of reach")

  blue = player.press("\t")
  expect blue.contains("▸· blue whale") and blue.contains("8.2 km, 121 m deep, silent")
  start = player.press(left + left)
  expect start.contains("0:00 of 0:15") and start.contains("8.3 km, 65 m deep, heard")
  expect readback.depths_with(start, "►") == [420] and readback.depths_with(start, "boat") == [60]

  sperm = player.press("\t")
  expect sperm.contains("▸· sperm whale") and sperm.contains("7.9 km, 398 m deep, out of reach")
  expect readback.depths_columns(player.frame())[2..] == ["", ""]
  expect player.press("\r ") == sperm and player.wait(5) == sperm
  expect player.press("\x1b[Z".repeat(3)).contains("▸· beaked whale")

  expect player.escape().contains("REPLAY") and player.app.season.grants.size == 4
  expect player.press("\r").contains("▸6") and player.app.season.grants.size == 5
}

// Returns the row and the column of each ◆.
fn diamonds(screen: Str) -> List<(Int, Int)> {
  var found = List<(Int, Int)>()
  for row, line in screen.lines() {
    if line.char_list().find('◆') is some(column) { found.push((row, column)) }
  }

  found
}

test "the cursor changes the replay's picture, and not the ◆ or its line" {
  var player = Player.after_replay(voyages.run(6, until: 20m), seed: 3)
  first = player.press("v")
  expect first.contains("2.7 km, 22 m deep, heard") and diamonds(first) == [(1, 52)]

  // That's the character from 2,000 to 2,667 m.
  replay = player.replay()
  expect replay.trip.boat.position.distance_to(replay.truths[0].path[120].position) < 2666.0

  second = player.press("\t")
  expect second.contains("8.9 km, 43 m deep, drowned") and diamonds(second) == [(2, 62)]

  moved = player.press(down.repeat(12))
  expect readback.depths_with(moved, "►") == [300] and moved.lines()[4] != second.lines()[4]
  expect moved.lines()[0] == second.lines()[0] and diamonds(moved) == diamonds(second)
}

test "v pauses the replay, and starts afresh on the boat's row and the first source" {
  var player = Player.aboard(voyages.dive(15m), pressing: "ey")
  _ = player.wait(2)
  page = player.press("v")
  expect page.contains("0:02 of 0:15") and readback.depths_with(page, "►") == [180]
  _ = player.press("\t{down}v")
  back = player.wait(5)
  expect back.contains("REPLAY") and back.contains("0:02 of 0:15")
  expect player.press("v") == page
}

test "with no last replay the port doesn't offer one, and r does nothing" {
  var player = Player.bound_for(each(:nursery_bank, :ice_edge), seed: 3, grant: 3000)
  port = player.screen()
  expect key_row(port) == "Enter dive   1-3 buy   ? how to play   q quit"
  expect player.press("r") == port
  below = player.press("\r")
  expect below.contains("LISTENING") and player.press("r") == below
}

test "r plays the last replay again as it was, as often as it's asked, and pays nothing" {
  var player = Player.at_nursery_replay()
  first = player.watch(25)
  port = player.press("\r")
  expect key_row(port) == "Enter dive   1-3 buy   ? how to play   r last replay   q quit"

  for _ in 0..2 {
    start = player.press("r")
    expect start.contains("Nursery Bank") and start.contains("0:00 of 0:25")
    expect key_row(start)
      == "Space play or pause   ←→ step   v depths   Enter return to port   q quit"
    expect player.watch(25) == first

    end = player.screen()
    expect end.contains("0:25 of 0:25") and dollars_after(end, "A humpback") == 1500
    expect end.lines()[4].contains("17 m off") and end.lines()[7].contains("no track")
    expect player.press("\r") == port and player.app.season.grants == [1500]
  }
}

test "the next trip replaces the last replay" {
  var player = Player.at_nursery_replay()
  _ = player.press("\r\rm4")
  _ = player.until(5m)
  expect player.press("ey").contains("Enter collect and return to port")
  expect player.press("\rr").contains("Glass Canyon") and player.wait(5).contains("0:05 of 0:05")
}

test "r does nothing during a trip or a replay, even with a last replay" {
  var player = Player.at_nursery_replay()
  _ = player.press("\r" + each("\r", "\rv", "\re", "\rey", "\reyv", "r", "rv", "?"))
  before = player.wait(3)
  save = player.app.save()
  expect player.press("r") == before and player.app.save() == save
}

test "a replay that's watched again has its usual keys" {
  var player = Player.at_nursery_replay()
  _ = player.press("\rr")
  expect player.press(right + right + left).contains("0:05 of 0:25")
  _ = player.press(" ")
  expect player.wait(2).contains("0:07 of 0:25")
  page = player.press("v")
  expect page.contains("▸A humpback") and player.press("\r") == page
  expect player.escape().contains("REPLAY") and player.press("\r").contains("▸2")
}

test "a propeller that's bought later doesn't change what was drowned" {
  var player = Player.bound_for(:two_waters, seed: 3, grant: 3000)
  _ = player.press("\rm4s")
  _ = player.until(25m)
  _ = player.press("ey")
  _ = player.wait(25)
  first = player.press("v\t\t\t")
  expect first.contains("▸· beaked whale") and first.contains("4.6 km, 376 m deep, drowned")

  _ = player.press("v\r22r")
  _ = player.wait(25)
  expect player.app.season.kit.propeller == 2 and player.press("v\t\t\t") == first
}

test "a battery that's bought later doesn't lengthen a trip that ran flat" {
  set_time_limit(120s)
  var player = Player.bound_for(:two_waters, seed: 3, grant: 3000)
  _ = player.press("\rm4s")
  expect player.until(180m).contains("0:00 of 3:00")
  _ = player.press("\r3r")
  end = player.wait(181)
  expect player.app.season.kit.battery == 1 and end.contains("3:00 of 3:00")
  expect dollars_after(end, "beaked whale") == 1500
  expect end.lines()[12].contains("beaked whale") and end.lines()[13].contains("no track, recorded")
}

test "the last replay outlasts the season's end, but not the start of the next" {
  var player = Player.bound_for(:gale_rise, seed: 3, grant: 3000)
  _ = player.press("\rm4s{down.repeat(18)}")
  _ = player.until(15m)
  over = player.press("ey\r")
  expect over.contains("THE SEASON IS OVER")
  expect key_row(over) == "n start a new season   r last replay   q quit"

  replay = player.press("r")
  expect replay.contains("Gale Rise") and replay.contains("0:00 of 0:15")
  expect replay.count("no track") == 4 and replay.count("not a whale") == 1
  expect player.press("n") == replay and player.press("\r") == over

  fresh = player.press("n")
  expect fresh.contains("▸1") and not fresh.contains("r last replay") and player.press("r") == fresh
}

test "the help mentions r, and still leaves a row for a warning" {
  var player = Player()
  help = player.press("?")
  expect help.contains("In port, r plays the replay of your last expedition again.")
  expect help.lines()[21].contains("save and quit") and help.lines()[22].is_blank()
}

test "after any play, purchases and a restart, r gives the very replay that ended the trip" (
  site: Site,
  seed: u32,
  purchases: [[kit.Gear; 2]; 2],
  moves: [u8; 12],
) {
  var player = Player.bound_for(site, seed, grant: 20_000)
  for gear in purchases[0] { player.app.buy(gear) }
  _ = player.press("\rm4")
  choices = ["a", "ddd", "w", "s", up, down, "\tm", "x", "l", "]]]l", "[[[l", "v{down}\r"]
  for move in moves {
    _ = player.wait(1)
    _ = player.press(choices[move % choices.size])
  }

  _ = player.press("ley")
  first = player.replay()
  start = player.watch(0)
  _ = player.press("\r")
  for gear in purchases[1] { player.app.buy(gear) }
  player.app = restarted(player.app.save())
  _ = player.press("r")
  again = player.replay()
  expect again.truths == first.truths and again.earnings() == first.earnings()
  (now, was) = (again.trip, first.trip)
  expect now.site == was.site and now.kit == was.kit and now.journal() == was.journal()
  expect now.logbook == was.logbook and now.wake == was.wake and now.helms == was.helms
  expect player.watch(0) == start
}

test "choosing a pace starts a paused clock" {
  (key, clock) = each(("1", "×10 ▸"), ("2", "×30 ▸▸"), ("3", "×100 ▸▸▸"))
  var player = Player.after_the_turn()
  expect player.press(" ").contains("PAUSED")
  expect player.press(key).lines()[0].trim().ends_with("Clock {clock}")
}

test "the shop sells two grades of battery, and then has nothing better" {
  var player = Player.bound_for(:ice_edge, seed: 3, grant: 3000)
  expect player.screen().contains("$6,000 to spend")
  shop = player.press("33")
  expect shop.contains("$0 to spend")
  expect shop.lines().any(line => ["Battery", "●●", "the best"].all(words => line.contains(words)))
  expect player.press("3").contains("There's nothing better to buy.")
}

test "a finished season is ranked by what it earned, to the dollar" {
  (earned, rank) = each(
    (7999, "Deckhand"),
    (8000, "Field assistant"),
    (17_999, "Field assistant"),
    (18_000, "Research fellow"),
    (29_999, "Research fellow"),
    (30_000, "Chief scientist"),
    (41_999, "Chief scientist"),
    (42_000, "Whale whisperer"),
  )
  saved = `{"season":{"seed":1,"grants":[0,0,0,0,0,` + "{earned}]}}"
  var player = Player.of(App.resume(json.decode_saved<Save>(saved)))
  expect player.screen().contains("you: {rank}.")
}
