// The water from the side: its temperature profile, and beside that, where a call would be heard
// from and where the propeller would disturb a whale. It's drawn from the Field that the sonar
// uses.
import extra/tui { Color, Frame, Style }
import ./boat { Boat, Depth, Helm, propeller_noise }
import ./ocean { Ocean, floor_depth }
import ./paint { Area, Dots, ink }
import ./sound { Field, Patch, max_range }
import ./sources { Species, Voice, is_disturbing }
import ./trip { Trip }

// The room for WATER's depths.
const label_columns = 4

// A picture has the profile, a column for the boat, and then the water around it.
const profile_columns = 8
const reach_left = profile_columns + 1

// Water that falls short of disturbing a whale by less than this many decibels may be red too.
const red_margin = 0.1

const cold = Color.rgb(90, 140, 255)
const warm = Color.rgb(255, 150, 70)
const barely_heard = Color.rgb(28, 78, 118)
const water = paint.mix(paint.night, barely_heard, 0.12)

// The boat that a picture is drawn for. `noise` goes by its actual speed. `helm` has the ordered
// speed if that's higher, so that the red is shown while there's still time to think again.
pub type Vantage { ocean: Ocean, field: Field, helm: Helm, quieting: Int, noise: F64 }

fn Vantage.new(trip: Trip, boat: Boat, depth: Depth, field: Field) -> Vantage {
  Vantage {
    ocean: trip.ocean,
    field,
    helm: Helm { knots: max(boat.actual.knots, boat.ordered.knots), depth },
    quieting: trip.kit.quieting(),
    noise: trip.noise_at(boat.actual.knots),
  }
}

fn Vantage.of(trip: Trip) -> Vantage {
  Vantage(trip, trip.boat, trip.boat.actual.depth, trip.field)
}

// Returns the vantage that a boat with these speeds would have at another depth.
pub fn Vantage.at(trip: Trip, boat: Boat, depth: Depth) -> Vantage {
  Vantage(trip, boat, depth, Field(trip.ocean, depth))
}

// Returns whether a whale anywhere in the patch would be disturbed. Sound can be focused on a small
// part of one, so trying a few of its places wouldn't do.
fn Vantage.disturbs(self, patch: Patch) -> Bool {
  propeller = propeller_noise(@helm.knots, @quieting)
  (nearest, _) = patch.distances_from(F64(@helm.depth))
  (low, high) = @field.least_loss_bounds(patch)
  if not is_disturbing(@helm, propeller, nearest, low) { return false }
  if is_disturbing(@helm, propeller, nearest, high - red_margin) { return true }
  patch.halves().any(half => @disturbs(half))
}

// A picture for another depth goes by the sound paths, the noise and the propeller that a boat has
// when it's really there, in the same water and at the same speeds.
pub proof fn foresees_the_real_water(here: Trip, there: Trip) {
  require identical(here.ocean, there.ocean) and here.kit == there.kit
  require here.boat.actual.knots == there.boat.actual.knots
  require here.boat.ordered.knots == there.boat.ordered.knots

  claim if Vantage.at(here, here.boat, there.boat.actual.depth) returns foreseen {
    identical(foreseen.field, there.field)
      and identical(foreseen.noise, there.noise())
      and foreseen.quieting == there.kit.quieting()
      and foreseen.helm.depth == there.boat.actual.depth
      and foreseen.helm.knots == max(there.boat.actual.knots, there.boat.ordered.knots)
  }
}

// The water that a picture takes in, in meters down, and the rows that it has for that.
pub data Section { top: Int, bottom: Int, rows: Size }

// Returns the row that has this depth, or else the nearest.
pub fn Section.row_at(self, depth: F64) -> Int {
  ((depth - F64(@top)) * F64(@rows) / F64(@bottom - @top)).to_int_clamped(0, @rows - 1)
}

fn Section.depth_at(self, y: Int, dots: Dots) -> F64 {
  F64(@top) + (F64(y) + 0.5) * F64(@bottom - @top) / F64(dots.height)
}

// Returns the water that one character stands for, in a picture with this many columns.
fn Section.patch_at(self, column: Int, row: Int, columns: Size) -> Patch {
  Patch {
    near: F64(column * max_range) / F64(columns),
    far: F64((column + 1) * max_range) / F64(columns),
    top: F64(@top) + F64(row * (@bottom - @top)) / F64(@rows),
    bottom: F64(@top) + F64((row + 1) * (@bottom - @top)) / F64(@rows),
  }
}

// Returns the species that a picture is drawn for. A humpback stands in while no voice is selected.
pub fn pictured_species(selected: Voice?) -> Species { selected?.species else :humpback }

pub fn legend(species: Species) -> List<(Text, Color)> {
  [
    ("⣿", paint.sea),
    (" {species.sound} heard  ", paint.quiet),
    ("⢕", paint.red),
    (" you disturb ", paint.quiet),
  ]
}

// Shows how well a call of this species would be heard.
pub fn draw(edit frame: Frame, trip: Trip, species: Species) {
  paint.heading(edit frame, "WATER", legend(species))
  section = Section { top: 0, bottom: floor_depth, rows: frame.rows - 2 }
  picture = Area {
    column: label_columns,
    row: 1,
    columns: frame.columns - label_columns,
    rows: frame.rows - 1,
  }

  paint.within(
    edit frame,
    picture,
    (edit panel) => draw_picture(edit panel, Vantage.of(trip), species, section),
  )
  for mark in 0..floor_depth by 100 {
    frame.put(0, 1 + section.row_at(F64(mark)), "{mark}".pad_start(3), ink(paint.quiet))
  }

  depth = trip.boat.actual.depth
  frame.put(0, 1 + section.row_at(F64(depth)), "{depth}".pad_start(3), paint.bold(paint.plain))
  frame.put(2, frame.rows - 1, "m", ink(paint.quiet))
}

// Draws on the section's rows, and puts the scales on the one below them.
pub fn draw_picture(edit frame: Frame, vantage: Vantage, species: Species, section: Section) {
  draw_profile(edit frame, vantage.ocean, section)
  draw_reach(edit frame, vantage, species, section)
  draw_red(edit frame, vantage, section)
  boat_row = section.row_at(F64(vantage.helm.depth))
  frame.put(reach_left - 1, boat_row, "►", paint.bold(paint.plain))
}

// Puts a ◆ on a picture that's been drawn, unless it would be past the picture's far end.
pub fn mark_place(edit frame: Frame, section: Section, range: F64, depth: F64) {
  if range >= F64(max_range) { return }
  columns = reach_columns(frame)
  column = (range * F64(columns) / F64(max_range)).to_int_clamped(0, columns - 1)
  style = Style { color: paint.green, background: water, bold: true }
  frame.put(reach_left + column, section.row_at(depth), "◆", style)
}

fn reach_columns(frame: Frame) -> Size { frame.columns - reach_left - 1 }

fn draw_profile(edit frame: Frame, ocean: Ocean, section: Section) {
  temperatures = ocean.readings.map(reading => reading.celsius)
  coldest = temperatures.min_by(celsius => celsius) else panic("an ocean has readings")
  warmest = temperatures.max_by(celsius => celsius) else panic("an ocean has readings")
  var dots = Dots(profile_columns, section.rows), previous: Int? = none
  for y in 0..dots.height {
    warmth = (ocean.celsius_at(section.depth_at(y, dots)) - coldest) / (warmest - coldest)
    x = (warmth * F64(dots.width)).to_int_clamped(0, dots.width - 1)
    from = previous else x
    for joined in min(from, x)..=max(from, x) {
      dots.plot(joined, y, paint.mix(cold, warm, warmth))
    }

    previous = x
  }

  dots.show(edit frame, 0, 0, _ => paint.night)
  frame.put(0, section.rows, "{warmest.to_fixed(0)}°".pad_start(profile_columns), ink(warm))
  frame.put(0, section.rows, "{coldest.to_fixed(0)}°", ink(cold))
}

fn draw_reach(edit frame: Frame, vantage: Vantage, species: Species, section: Section) {
  var dots = Dots(reach_columns(frame), section.rows)

  // This goes from far to near, so that a character has the shade of its nearer half.
  for x in reverse 0..dots.width {
    range = (F64(x) + 0.5) * F64(max_range) / F64(dots.width)
    for y in 0..dots.height {
      color = color_at(vantage, species, range, section.depth_at(y, dots)) else continue
      dots.plot(x, y, color)
    }
  }

  dots.show(edit frame, reach_left, 0, _ => water)
  for km in 0..max_range / 1000 by 5 {
    column = reach_left + km * 1000 * dots.width / max_range / 2
    frame.put(column, section.rows, if km == 15 { "15 km" } else { "{km}" }, ink(paint.quiet))
  }
}

// Returns none for a place that's out of hearing.
fn color_at(vantage: Vantage, species: Species, range: F64, depth: F64) -> Color? {
  strength = species.level - vantage.field.loss(range, depth) - vantage.noise
  if strength < 0.0 { return none }
  paint.mix(barely_heard, paint.sea, strength / 20.0)
}

// The red covers whole characters. It's checkered, so that it stands out without colors too.
fn draw_red(edit frame: Frame, vantage: Vantage, section: Section) {
  columns = reach_columns(frame)
  for row in 0..section.rows {
    for column in 0..columns {
      if vantage.disturbs(section.patch_at(column, row, columns)) {
        frame.put(reach_left + column, row, "⢕", Style { color: paint.red, background: water })
      }
    }
  }
}
