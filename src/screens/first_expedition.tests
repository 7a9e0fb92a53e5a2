// The first expedition that README.md takes a new player through. Change the two together.
import ./player { Player, dollars_after, left, right }

// What the player waits to see, and the keys that they then press.
const steps: List<(Text, Text)> = [
  ("BRIEFING", "\r"),
  ("Press m to mark", "m{left.repeat(6)}"),
  ("Turn sharply", left.repeat(6)),
  ("Battery 2:40", "l{right.repeat(7)}"),
  ("Battery 2:20", "s"),
  ("● rec", "ley"),
]

test "the README's first expedition earns $3,000, for a player who's quick or two seconds late" {
  set_time_limit(120s)
  beats_late = each(0, 20)
  var player = Player.bound_for(:nursery_bank, seed: 3)
  for (cue, keys) in steps {
    while not player.wait(1).contains(cue) { expect player.trip().tick < 360 }
    for _ in 0..beats_late { _ = player.wait(1) }
    _ = player.press(keys)
  }

  expect dollars_after(player.screen(), "Funding earned") == 3000
  expect player.press("\r").contains("$3,000 to spend")
}
