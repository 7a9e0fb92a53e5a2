// How sound gets between the boat and any other place in the water.
//
// A fan of rays leaves the boat, and each bends toward slower water by Snell's law. Where they
// crowd together sound carries well, and where none goes there's a shadow. A path loses the same in
// both directions, so one Field says both what the boat hears and who hears the boat.
import ./ocean { Ocean, floor_depth }

// Nothing is heard from this far away, in meters.
pub const max_range = 20_000

// The Field is a grid of cells of this size, in meters.
const cell_width = 500
const cell_height = 20
const columns = max_range / cell_width
const rows = floor_depth / cell_height

// The fan reaches 12 degrees up and down. Steeper rays soon die in the mud.
const rays_each_way = 120
const ray_spacing = 0.1.to_radians()
const steps_per_cell = 10
const step_length = F64(cell_width / steps_per_cell)

// The share of a ray's energy that's left after a bounce, and the share at which it's given up.
const surface_echo = 0.85
const floor_echo = 0.004
const spent = 0.001

const absorption_per_km = 0.5

// Some sound is scattered into a shadow. It's this many decibels weaker than a direct path would
// be, for each kilometer and at most.
const shadow_per_km = 8.0
const deepest_shadow = 26.0

// `energy` has a column for each range. A cell holds the angle of the fan, in radians, whose sound
// passes through it.
pub type Field { pub readonly depth: Int, energy: List<F64> }
  claim @energy.size == columns * rows

// `slope` is in meters down for each meter out.
type Ray { depth: F64, slope: F64, energy: F64 = 1.0 }

// Traces the sound paths of a listener at this depth.
pub fn Field.new(ocean: Ocean, depth: Int) -> Field {
  claim result.depth == depth

  bends = List.filled_by(floor_depth, meter => bend_at(ocean, F64(meter)))
  var energy = List.filled(columns * rows, 0.0)
  for index in -rays_each_way..=rays_each_way {
    var ray = Ray { depth: F64(depth), slope: (F64(index) * ray_spacing).tan() }
    for step in 0..columns * steps_per_cell {
      ray.advance(bends)
      if ray.energy < spent { break }
      row = (ray.depth / F64(cell_height)).to_int_clamped(0, rows - 1)
      energy[step / steps_per_cell * rows + row] += ray.energy * ray_spacing / F64(steps_per_cell)
    }
  }

  Field { depth, energy }
}

// Returns how far a ray turns downward at this depth, in radians for each meter out.
fn bend_at(ocean: Ocean, depth: F64) -> F64 {
  speed = ocean.sound_speed_at(depth)
  (speed - ocean.sound_speed_at(depth + 1.0)) / speed
}

// Bending in the middle of the step keeps a trapped ray from drifting out of its layer.
fn Ray.advance(edit self, bends: [F64]) {
  @glide(step_length / 2.0)
  bend = bends[@depth.to_int_clamped(0, floor_depth - 1)]
  @slope += bend * (1.0 + @slope * @slope) * step_length
  @glide(step_length / 2.0)
}

fn Ray.glide(edit self, length: F64) {
  @depth += @slope * length
  if @depth < 0.0 { @bounce(0.0, surface_echo) }
  if @depth > F64(floor_depth) { @bounce(F64(floor_depth), floor_echo) }
}

fn Ray.bounce(edit self, wall: F64, echo: F64) {
  @depth = 2.0 * wall - @depth
  @slope = -@slope
  @energy *= echo
}

// Returns the decibels that are lost between the listener and a place at this range and depth.
pub fn Field.loss(self, range: F64, depth: F64) -> F64 {
  claim never panics

  if range >= F64(max_range) { return F64.infinity() }

  loss_over(range.hypot(depth - F64(@depth)), @energy_at(range, depth))
}

// The loss rises with the distance, and falls with the energy of the rays that arrive.
fn loss_over(meters: F64, energy: F64) -> F64 {
  distance = max(meters, 1.0)
  shadow = min(shadow_per_km * distance / 1000.0, deepest_shadow)
  scattered = intensity(-shadow) / (distance * distance)

  // The cells are too coarse for the first stretch, where nothing has had room to bend.
  carried = energy / (max(distance, F64(cell_width)) * F64(cell_height))
  absorption_per_km * distance / 1000.0 - decibels(max(carried, scattered))
}

// All the water between two ranges and two depths, in meters.
pub data Patch { near: F64, far: F64, top: F64, bottom: F64 }

// Returns the distances of its nearest and farthest places from a listener at this depth.
pub fn Patch.distances_from(self, depth: F64) -> (F64, F64) {
  (@near.hypot(depth - depth.clamp(@top, @bottom)), @far.hypot(max(depth - @top, @bottom - depth)))
}

// Cuts it across its longer side.
pub fn Patch.halves(self) -> [Patch; 2] {
  (range, depth) = ((@near + @far) / 2.0, (@top + @bottom) / 2.0)
  if @far - @near > @bottom - @top {
    [Patch { ..self, far: range }, Patch { ..self, near: range }]
  } else {
    [Patch { ..self, bottom: depth }, Patch { ..self, top: depth }]
  }
}

// Returns two figures that the least loss anywhere in a patch lies between, the lower one first.
// They close in as the patch shrinks. It has to be within `max_range`.
pub fn Field.least_loss_bounds(self, patch: Patch) -> (F64, F64) {
  // The energy runs straight between the cells' centers, so it peaks at a center or at an edge.
  depths = ends_and_centers(patch.top, patch.bottom, cell_height)
  var peak = 0.0
  for range in ends_and_centers(patch.near, patch.far, cell_width) {
    for depth in depths { peak = max(peak, @energy_at(range, depth)) }
  }

  (nearest, farthest) = patch.distances_from(F64(@depth))
  (loss_over(nearest, peak), loss_over(farthest, peak))
}

// Returns both ends of a stretch, and the centers of the cells of this size that lie between them.
fn ends_and_centers(from: F64, to: F64, cell_size: Int) -> List<F64> {
  size = F64(cell_size)
  var places: List<F64> = [from, to], center = ((from / size).round() + 0.5) * size
  while center < to {
    places.push(center)
    center += size
  }

  places
}

// Blends the four nearest cells, so that a sound fades and doesn't jump as its source moves.
fn Field.energy_at(self, range: F64, depth: F64) -> F64 {
  (column, across) = between_cells(range / F64(cell_width), columns)
  (row, down) = between_cells(depth / F64(cell_height), rows)
  near = column * rows + row
  far = near + rows
  blend(
    blend(@energy[near], @energy[near + 1], down),
    blend(@energy[far], @energy[far + 1], down),
    across,
  )
}

// Returns the cell whose center is just before this position, and how far it is toward the next.
fn between_cells(position: F64, count: Int) -> (Int, F64) {
  cell = (position - 0.5).to_int_clamped(0, count - 2)
  (cell, (position - 0.5 - F64(cell)).clamp(0.0, 1.0))
}

fn blend(from: F64, to: F64, share: F64) -> F64 { from + (to - from) * share }

fn intensity(level: F64) -> F64 { 10.0.pow(level / 10.0) }

fn decibels(power: F64) -> F64 { 10.0 * power.log10() }

// Returns the level of two sounds at once.
pub fn together(first: F64, second: F64) -> F64 { decibels(intensity(first) + intensity(second)) }
