// What holds across the screens. Those in src/screens each test one subject, with the same Player.
import ./advice
import ./voyages
import ./screens/player { Player }

// Expects that the game went on from where it was. A trip keeps its orders and its time, and a
// replay keeps its trip until that's paid for.
fn expect_to_follow(before: App, after: App) {
  (was, now) = (before.save(), after.save())
  earlier = was.journal else return
  if before.scene is :surfaced(replay) and now.journal is none {
    expect now.season.grants == was.season.grants + [replay.earnings()]
    expect now.season.kit == was.season.kit and now.season.seed == was.season.seed
    return
  }

  later = now.journal else panic("the trip was dropped")
  expect now.season == was.season and later.tick >= earlier.tick
  expect later.entries.first_items(earlier.entries.size) == earlier.entries
  if before.scene is :surfaced(_) { expect after.scene is :surfaced(_) and later == earlier }
}

// The terminal

test "a small terminal is told so, and loses no time" {
  var player = Player((60, 20))
  expect player.wait(30).contains("at least 80 by 24")
  player.session.resize((80, 24))
  expect player.screen().contains("Battery 3:00")
}

test "every line of advice fits on the screen" {
  expect each(advice.Advice.all).text.size < min_columns
}

test "no keys or sizes break a screen" (choices: List<u8>, columns: u8, rows: u8) {
  var player = Player((80 + columns % 100, 24 + rows % 40))
  _ = player.press("m4")
  for choice in choices.first_items(40) {
    events = player.session.active_events()
    player.session.send_event(events[choice % events.size])
    expect not player.wait(1).is_blank()
  }
}

// The help page

test "the help stops the clock, and takes the keys" {
  var player = Player()
  expect player.press("4?w").contains("HOW TO PLAY")
  _ = player.wait(20)
  back = player.press("?")
  expect back.contains("Battery 3:00") and back.contains("Speed 4 kn")
}

test "the help says how near a boat under power disturbs a whale" {
  var player = Player()
  expect player.press("?")
    .contains("Over 2 knots, you disturb any whale within 150 m, and farther if loud.")
}

test "the help mentions r, and still leaves a row for a warning" {
  var player = Player()
  help = player.press("?")
  expect help.contains("In port, r plays the replay of your last expedition again.")
  expect help.lines()[21].contains("save and quit") and help.lines()[22].is_blank()
}

// Going from one scene to the next

test "Enter doesn't restart a trip, and 1 doesn't leave its replay" {
  var player = Player.aboard(voyages.run(4, until: 10m))
  expect player.press("\r").contains("Battery 2:50")
  expect player.press("ey1").contains("REPLAY") and player.app.season == App(1).season
}

test "no key restarts or drops a trip, or leaves its replay unpaid" {
  // It's the third trip, with funds for any purchase.
  var player = Player.bound_for(:ice_edge, seed: 1, grant: 4000)
  _ = player.press("\rmd4")
  _ = player.wait(10)
  expect player.press("l").contains("Battery 2:55")
  _ = player.press(each("", " ", "?", "v", "e", "ey", "ey?", "eyv"))
  for event in player.session.active_events() {
    var pressed = Player.of(player.app)
    pressed.session.send_event(event)
    _ = pressed.wait(1)
    expect_to_follow(player.app, pressed.app)
  }
}
