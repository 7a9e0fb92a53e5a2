// The replay that ends a trip and pays for it, and watching it again from port.
import ../app { restarted }
import ../boat { Helm }
import ../kit
import ../sites { Site }
import ../voyages { sail }
import ./player { Player, dollars_after, down, key_row, left, right, shown_grid, up }

// Looks for contact A's small letter on the replay's map.
fn shows_a_guess(screen: Str) -> Bool {
  screen.lines()[2..22].any(line => line.char_list().first_items(49).has('a'))
}

// The first replay

test "the replay plays the trip, shows a guess from when it was logged, and reports its pay" {
  var player = Player()
  _ = player.run_first_leg()
  _ = player.run_second_leg()
  start = player.press("ley")
  expect start.contains("0:00 of 0:33") and start.contains(" m off") and start.contains("no track")
  expect not shows_a_guess(start) and not start.contains("Funding earned            $0")

  end = player.wait(40)
  expect end.contains("0:33 of 0:33") and shows_a_guess(end)
  expect player.press("\x1b[D").contains("0:28 of 0:33")
}

test "a track that's logged 1,400 km off doesn't shrink the replay to a dot" {
  orders = [(0m, Helm { course: 210 }), (30m, Helm { course: 210, knots: 12 })]
  trip = sail(:nursery_bank, 31, orders, until: 60m)
  var wild = Player.aboard(trip), careful = Player.aboard(trip)
  to_the_end = "ey" + right.repeat(12)
  replay = wild.press("]".repeat(99) + "l" + to_the_end)
  expect shown_grid(replay) == shown_grid(careful.press(to_the_end))
  expect replay.contains("off chart")
}

test "leaving the replay collects the pay, and opens the next expedition" {
  var player = Player()
  _ = player.run_first_leg()
  _ = player.run_second_leg()
  port = player.press("ley\r")
  expect port.contains("▸2 Glass Canyon") and player.app.season.grants.size == 1
  expect player.app.season.funds() > 0 and player.press("2").contains("can't afford")
}

test "the port gets the replay's total, which is the sum of its fees" {
  var player = Player()
  _ = player.run_first_leg()
  _ = player.press("\tm\t")
  _ = player.run_second_leg()
  _ = player.press(right.repeat(6))
  _ = player.wait(20)
  report = player.press("l\tley")
  fees = ["A humpback", "B humpback"].map(name => dollars_after(report, name))
  total = dollars_after(report, "Funding earned")
  expect fees.all(fee => fee > 0) and total == fees.sum()

  port = player.press("\r")
  expect player.app.season.grants == [total]
  expect ["SEASON", "Nursery Bank", "EQUIPMENT"].all(words => dollars_after(port, words) == total)
}

// The last replay

test "with no last replay the port doesn't offer one, and r does nothing" {
  var player = Player.bound_for(each(:nursery_bank, :ice_edge), seed: 3, grant: 3000)
  port = player.screen()
  expect key_row(port) == "Enter dive   1-3 buy   ? how to play   q quit"
  expect player.press("r") == port
  below = player.press("\r")
  expect below.contains("LISTENING") and player.press("r") == below
}

test "r plays the last replay again as it was, as often as it's asked, and pays nothing" {
  var player = Player.at_nursery_replay()
  first = player.watch(25)
  port = player.press("\r")
  expect key_row(port) == "Enter dive   1-3 buy   ? how to play   r last replay   q quit"

  for _ in 0..2 {
    start = player.press("r")
    expect start.contains("Nursery Bank") and start.contains("0:00 of 0:25")
    expect key_row(start)
      == "Space play or pause   ←→ step   v depths   Enter return to port   q quit"
    expect player.watch(25) == first

    end = player.screen()
    expect end.contains("0:25 of 0:25") and dollars_after(end, "A humpback") == 1500
    expect end.lines()[4].contains("17 m off") and end.lines()[7].contains("no track")
    expect player.press("\r") == port and player.app.season.grants == [1500]
  }
}

test "r does nothing during a trip or a replay, even with a last replay" {
  var player = Player.at_nursery_replay()
  _ = player.press("\r" + each("\r", "\rv", "\re", "\rey", "\reyv", "r", "rv", "?"))
  before = player.wait(3)
  save = player.app.save()
  expect player.press("r") == before and player.app.save() == save
}

test "a replay that's watched again has its usual keys" {
  var player = Player.at_nursery_replay()
  _ = player.press("\rr")
  expect player.press(right + right + left).contains("0:05 of 0:25")
  _ = player.press(" ")
  expect player.wait(2).contains("0:07 of 0:25")
  page = player.press("v")
  expect page.contains("▸A humpback") and player.press("\r") == page
  expect player.escape().contains("REPLAY") and player.press("\r").contains("▸2")
}

test "the next trip replaces the last replay" {
  var player = Player.at_nursery_replay()
  _ = player.press("\r\rm4")
  _ = player.until(5m)
  expect player.press("ey").contains("Enter collect and return to port")
  expect player.press("\rr").contains("Glass Canyon") and player.wait(5).contains("0:05 of 0:05")
}

test "the last replay outlasts the season's end, but not the start of the next" {
  var player = Player.bound_for(:gale_rise, seed: 3, grant: 3000)
  _ = player.press("\rm4s{down.repeat(18)}")
  _ = player.until(15m)
  over = player.press("ey\r")
  expect over.contains("THE SEASON IS OVER")
  expect key_row(over) == "n start a new season   r last replay   q quit"

  replay = player.press("r")
  expect replay.contains("Gale Rise") and replay.contains("0:00 of 0:15")
  expect replay.count("no track") == 4 and replay.count("not a whale") == 1
  expect player.press("n") == replay and player.press("\r") == over

  fresh = player.press("n")
  expect fresh.contains("▸1") and not fresh.contains("r last replay") and player.press("r") == fresh
}

test "a propeller that's bought later doesn't change what the last replay says was drowned" {
  var player = Player.bound_for(:two_waters, seed: 3, grant: 3000)
  _ = player.press("\rm4s")
  _ = player.until(25m)
  _ = player.press("ey")
  _ = player.wait(25)
  first = player.press("v\t\t\t")
  expect first.contains("▸· beaked whale") and first.contains("4.6 km, 376 m deep, drowned")

  _ = player.press("v\r22r")
  _ = player.wait(25)
  expect player.app.season.kit.propeller == 2 and player.press("v\t\t\t") == first
}

test "a battery that's bought later doesn't lengthen the last replay of a trip that ran flat" {
  set_time_limit(120s)
  var player = Player.bound_for(:two_waters, seed: 3, grant: 3000)
  _ = player.press("\rm4s")
  expect player.until(180m).contains("0:00 of 3:00")
  _ = player.press("\r3r")
  end = player.wait(181)
  expect player.app.season.kit.battery == 1 and end.contains("3:00 of 3:00")
  expect dollars_after(end, "beaked whale") == 1500
  expect end.lines()[12].contains("beaked whale") and end.lines()[13].contains("no track, recorded")
}

test "after any play, purchases and a restart, r gives the very replay that ended the trip" (
  site: Site,
  seed: u32,
  purchases: [[kit.Gear; 2]; 2],
  moves: [u8; 12],
) {
  var player = Player.bound_for(site, seed, grant: 20_000)
  for gear in purchases[0] { player.app.buy(gear) }
  _ = player.press("\rm4")
  choices = ["a", "ddd", "w", "s", up, down, "\tm", "x", "l", "]]]l", "[[[l", "v{down}\r"]
  for move in moves {
    _ = player.wait(1)
    _ = player.press(choices[move % choices.size])
  }

  _ = player.press("ley")
  first = player.replay()
  start = player.watch(0)
  _ = player.press("\r")
  for gear in purchases[1] { player.app.buy(gear) }
  player.app = restarted(player.app.save())
  _ = player.press("r")
  again = player.replay()
  expect again.truths == first.truths and again.earnings() == first.earnings()
  (now, was) = (again.trip, first.trip)
  expect now.site == was.site and now.kit == was.kit and now.journal() == was.journal()
  expect now.logbook == was.logbook and now.wake == was.wake and now.helms == was.helms
  expect player.watch(0) == start
}
