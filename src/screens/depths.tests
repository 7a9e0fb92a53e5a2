// The DEPTHS page's keys, during a trip and in a replay.
import ../readback
import ../voyages { sail }
import ./player { Player, down, left, right, up }

// Returns the row and the column of each ◆.
fn diamonds(screen: Str) -> List<(Int, Int)> {
  var found = List<(Int, Int)>()
  for row, line in screen.lines() {
    if line.char_list().find('◆') is some(column) { found.push((row, column)) }
  }

  found
}

// During a trip

test "DEPTHS stops the clock and takes the keys, and Esc or v leaves the orders alone" {
  var player = Player.aboard(voyages.dive(15m), pressing: "v")
  _ = player.wait(30)
  expect readback.depths_with(player.press(down), "►") == [420]
  expect readback.depths_with(player.press(up.repeat(17) + "wme"), "►") == [80]
  back = if each(true, false) { player.escape() } else { player.press("v") }
  expect back.contains("Depth 420 m") and back.contains("Speed 2 kn")
  expect back.contains("Battery 2:45") and player.wait(20).contains("Battery 2:44")
}

test "Tab, Shift-Tab and the help work on DEPTHS" {
  var player = Player.aboard(voyages.dive(15m), pressing: "v")
  blue = player.press("\t")
  expect blue.contains("▸· blue whale") and blue.contains("moans heard")
  expect player.press("?").contains("v         open the DEPTHS page") and player.escape() == blue
  expect player.press("\x1b[Z\x1b[Z").contains("▸· sperm whale")
  expect player.escape().contains("▸· sperm whale")
}

test "no key on DEPTHS but Enter changes the trip, and the others that it lacks change nothing" {
  var player = Player.aboard(voyages.dive(15m), pressing: "v{up}")
  (page, save) = (player.frame().runs(), player.app.save())
  _ = player.press(" 1234adefklmnswxyz[],.{left}{right}")
  _ = player.wait(10)
  expect player.frame().runs() == page and player.app.save() == save

  for event in player.session.active_events() {
    var pressed = Player.of(player.app)
    pressed.session.send_event(event)
    _ = pressed.screen()
    expect (pressed.app.save() == save) == (event is not :key(:enter, _))
  }
}

test "looking from another depth leaves the station's screen as it was" {
  var player = Player.aboard(voyages.run(4, until: 0m))
  before = player.frame().runs()
  _ = player.press("v{down.repeat(12)}v")
  expect player.frame().runs() == before
  expect player.screen().contains("v depths") and player.screen().contains("? help")
}

test "DEPTHS doesn't open over the question before surfacing" {
  var player = Player.aboard(voyages.dive(1m), pressing: "ev")
  expect player.screen().contains("end this expedition?")
  expect player.press("n").contains("LISTENING")
}

test "Enter on DEPTHS orders the cursor's depth, and the page fills in on the way" {
  var player = Player.aboard(voyages.dive(15m), pressing: "v{up.repeat(17)}wme")
  ordered = player.press("\r")
  expect ordered.contains("Depth 420→80 m") and ordered.contains("Speed 2 kn")

  // The cursor starts at the ordered depth, wherever the boat is.
  page = player.press("v")
  expect readback.depths_with(page, "►") == [80] and readback.depths_with(page, "boat") == [420]
  expect readback.depths_with(player.press(up.repeat(9)), "►") == [20]

  _ = player.press("v4")
  expect player.wait(20).contains("Battery 2:35")
  _ = player.press("v")
  [_, _, beaked, sperm] = readback.depths_columns(player.frame()) else panic("four were heard")
  expect sperm.starts_with("80 –,") and sperm.contains("280 ▂▄▆★")
  expect beaked.starts_with("80 ▂,") and beaked.contains("340 ▂▄▆★")
}

test "Enter on DEPTHS keeps the ordered course and speed, and a pause" {
  var player = Player.aboard(voyages.run(4, until: 1m), pressing: " {right}wv{down}")
  back = player.press("\r")
  expect ["270→285°", "4→6 kn", "60→80 m", "PAUSED"].all(words => back.contains(words))
}

test "with nothing heard, Enter on DEPTHS still orders a depth" {
  var player = Player.aboard(sail(:glass_canyon, 3, [], until: 0m), pressing: "v\t{down}{down}")
  expect player.press("\r").contains("Depth 60→100 m")
}

// In a replay

test "v pauses the replay, and opens DEPTHS afresh on the boat's row and the first source" {
  var player = Player.aboard(voyages.dive(15m), pressing: "ey")
  _ = player.wait(2)
  page = player.press("v")
  expect page.contains("0:02 of 0:15") and readback.depths_with(page, "►") == [180]
  _ = player.press("\t{down}v")
  back = player.wait(5)
  expect back.contains("REPLAY") and back.contains("0:02 of 0:15")
  expect player.press("v") == page
}

test "in the replay, DEPTHS says where each source was and why it wasn't heard" {
  var player = Player.after_replay(voyages.dive(15m), seed: 3)
  expect player.screen().contains("v depths") and player.screen().contains("q quit")
  humpback = player.press("v{left}")
  expect humpback.contains("▸A humpback") and humpback.contains("0:10 of 0:15")
  expect humpback.contains("6.9 km, 103 m deep, out of reach")

  blue = player.press("\t")
  expect blue.contains("▸· blue whale") and blue.contains("8.2 km, 121 m deep, silent")
  start = player.press(left + left)
  expect start.contains("0:00 of 0:15") and start.contains("8.3 km, 65 m deep, heard")
  expect readback.depths_with(start, "►") == [420] and readback.depths_with(start, "boat") == [60]

  sperm = player.press("\t")
  expect sperm.contains("▸· sperm whale") and sperm.contains("7.9 km, 398 m deep, out of reach")
  expect readback.depths_columns(player.frame())[2..] == ["", ""]
  expect player.press("\r ") == sperm and player.wait(5) == sperm
  expect player.press("\x1b[Z".repeat(3)).contains("▸· beaked whale")

  expect player.escape().contains("REPLAY") and player.app.season.grants.size == 4
  expect player.press("\r").contains("▸6") and player.app.season.grants.size == 5
}

test "DEPTHS' cursor changes the replay's picture, and not the ◆ or its line" {
  var player = Player.after_replay(voyages.run(6, until: 20m), seed: 3)
  first = player.press("v")
  expect first.contains("2.7 km, 22 m deep, heard") and diamonds(first) == [(1, 52)]

  // That's the character from 2,000 to 2,667 m.
  replay = player.replay()
  expect replay.trip.boat.position.distance_to(replay.truths[0].path[120].position) < 2666.0

  second = player.press("\t")
  expect second.contains("8.9 km, 43 m deep, drowned") and diamonds(second) == [(2, 62)]

  moved = player.press(down.repeat(12))
  expect readback.depths_with(moved, "►") == [300] and moved.lines()[4] != second.lines()[4]
  expect moved.lines()[0] == second.lines()[0] and diamonds(moved) == diamonds(second)
}
