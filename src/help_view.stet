// The page that explains the game and lists its keys.
import extra/tui { Frame }
import ./paint { ink }

const steps = [
  ("Listen", "Each streak is a voice. It gives a direction, and never a distance."),
  ("Dive", "Layers bend sound. WATER shows where you can hear from your depth."),
  ("", "DEPTHS shows where you heard each voice: ★ loudest, – not in 3 minutes."),
  ("Fit", "Mark a voice, hold a course for ten minutes, then turn and hold again."),
  ("", "The violet bars are the distances that fit. Turning narrows them."),
  ("Log", "A track within 150 m earns $1,500, and one 1.5 km off earns nothing."),
  ("Drift", "Two minutes of calls within 600 m, at 2 knots or less, earn $1,500."),
  ("Hush", "Over 2 knots, you disturb any whale within 150 m, and farther if loud."),
  ("", "A disturbed whale flees. Its track pays half, and a recording nothing."),
  ("Learn", "In port, r plays the replay of your last expedition again."),
]

const boat_keys = [
  ("← → a d", "turn 15°"),
  ("↑ ↓", "rise or dive 20 m"),
  ("v", "open the DEPTHS page"),
  ("w s", "faster or slower"),
  ("1 2 3 4", "speed of the clock"),
  ("Space", "pause"),
  ("e", "end the trip"),
  ("q", "save and quit"),
]

const contact_keys = [
  ("Tab", "pick the next voice"),
  ("m", "mark it as a contact"),
  ("[ ] , .", "guess nearer or farther"),
  ("f", "follow the aid's guess"),
  ("l", "log the guessed track"),
  ("x", "drop old bearings"),
  ("z", "zoom the chart to the guess"),
]

pub fn draw(edit frame: Frame) {
  paint.heading(edit frame, "HOW TO PLAY")
  for index, (verb, text) in steps {
    frame.put(1, 2 + index, verb, paint.bold(paint.amber))
    frame.put(8, 2 + index, text, ink(paint.plain))
  }

  draw_keys(edit frame, 1, "The boat", boat_keys)
  draw_keys(edit frame, 40, "Contacts", contact_keys)
  paint.key_row(edit frame, [("Esc", "back")])
}

fn draw_keys(edit frame: Frame, column: Int, title: Str, keys: [(Str, Str)]) {
  top = steps.size + 3
  frame.put(column, top, title, paint.bold(paint.sea))
  for index, (key, action) in keys {
    paint.write(edit frame, column, top + 1 + index, [
      (key.pad_end(10), paint.plain),
      (action, paint.quiet),
    ])
  }
}
