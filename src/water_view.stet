// The water from the side: its temperature profile, and beside that, where a call would be heard
// from and where the propeller would disturb a whale. It's drawn from the Field that the sonar
// uses.
import extra/tui { Color, Frame, Style }
import ./boat { Helm, propeller_noise }
import ./ocean { Ocean, floor_depth }
import ./paint { Dots, ink }
import ./sound { max_range }
import ./sources { Species, is_disturbing }
import ./trip { Trip }

// The room for the depths, and for the profile after them.
const label_columns = 4
const profile_columns = 8
const reach_left = label_columns + profile_columns + 1

const cold = Color.rgb(90, 140, 255)
const warm = Color.rgb(255, 150, 70)
const barely_heard = Color.rgb(28, 78, 118)
const water = paint.mix(paint.night, barely_heard, 0.12)

// Shows how well a call of this species would be heard.
pub fn draw(edit frame: Frame, trip: Trip, species: Species) {
  paint.heading(edit frame, "WATER", [
    ("⣿", paint.sea),
    (" {species.sound} heard  ", paint.quiet),
    ("⢕", paint.red),
    (" you disturb ", paint.quiet),
  ])

  rows = frame.rows - 2
  draw_profile(edit frame, trip.ocean, rows)
  draw_reach(edit frame, trip, species, rows)
  for mark in 0..floor_depth by 100 {
    frame.put(0, 1 + mark * rows / floor_depth, "{mark}".pad_start(3), ink(paint.quiet))
  }

  depth = trip.boat.actual.depth
  boat_row = 1 + depth * rows / floor_depth
  frame.put(0, boat_row, "{depth}".pad_start(3), paint.bold(paint.plain))
  frame.put(reach_left - 1, boat_row, "►", paint.bold(paint.plain))

  // The nearest whales that are disturbed can be too near for any dot to show.
  if not warning_helm(trip).is_drifting() {
    frame.put(reach_left, boat_row, "⢕", Style { color: paint.red, background: water })
  }

  frame.put(2, frame.rows - 1, "m", ink(paint.quiet))
}

fn depth_at(y: Int, dots: Dots) -> F64 { (F64(y) + 0.5) * F64(floor_depth) / F64(dots.height) }

fn draw_profile(edit frame: Frame, ocean: Ocean, rows: Size) {
  temperatures = ocean.readings.map(reading => reading.celsius)
  coldest = temperatures.min_by(celsius => celsius) else panic("an ocean has readings")
  warmest = temperatures.max_by(celsius => celsius) else panic("an ocean has readings")
  var dots = Dots(profile_columns, rows), previous: Int? = none
  for y in 0..dots.height {
    warmth = (ocean.celsius_at(depth_at(y, dots)) - coldest) / (warmest - coldest)
    x = (warmth * F64(dots.width)).to_int_clamped(0, dots.width - 1)
    from = previous else x
    for joined in min(from, x)..=max(from, x) {
      dots.plot(joined, y, paint.mix(cold, warm, warmth))
    }

    previous = x
  }

  dots.show(edit frame, label_columns, 1, _ => paint.night)
  frame.put(
    label_columns,
    frame.rows - 1,
    "{warmest.to_fixed(0)}°".pad_start(profile_columns),
    ink(warm),
  )
  frame.put(label_columns, frame.rows - 1, "{coldest.to_fixed(0)}°", ink(cold))
}

fn draw_reach(edit frame: Frame, trip: Trip, species: Species, rows: Size) {
  var dots = Dots(frame.columns - reach_left - 1, rows)

  // This goes from far to near, so that the red by the boat colors its whole character.
  for x in reverse 0..dots.width {
    range = (F64(x) + 0.5) * F64(max_range) / F64(dots.width)
    for y in 0..dots.height {
      color = color_at(trip, species, range, depth_at(y, dots)) else continue

      // The red is checkered, so that it stands out on a terminal without colors too.
      if color != paint.red or (x + y) % 2 == 0 { dots.plot(x, y, color) }
    }
  }

  dots.show(edit frame, reach_left, 1, _ => water)
  for km in 0..max_range / 1000 by 5 {
    column = reach_left + km * 1000 * dots.width / max_range / 2
    frame.put(column, frame.rows - 1, if km == 15 { "15 km" } else { "{km}" }, ink(paint.quiet))
  }
}

// The red is shown as soon as more speed is ordered, so that there's time to think again.
fn warning_helm(trip: Trip) -> Helm {
  Helm { ..trip.boat.actual, knots: max(trip.boat.actual.knots, trip.boat.ordered.knots) }
}

// Returns none for a place that's out of hearing both ways.
fn color_at(trip: Trip, species: Species, range: F64, depth: F64) -> Color? {
  loss = trip.field.loss(range, depth)
  helm = warning_helm(trip)
  distance = range.hypot(depth - F64(helm.depth))
  if is_disturbing(helm, propeller_noise(helm.knots, trip.kit.quieting()), distance, loss) {
    return paint.red
  }

  strength = species.level - loss - trip.noise()
  if strength < 0.0 { return none }
  paint.mix(barely_heard, paint.sea, strength / 20.0)
}
