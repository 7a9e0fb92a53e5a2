// A map with north at the top, on which the station and the replay draw.
import extra/tui { Color, Frame }
import ./geometry { Point }
import ./paint { Dots, ink }

// The scales in meters to a dot. There are few, so that the chart seldom jumps.
const scales = [
  20.0, 30.0, 50.0, 75.0, 100.0, 130.0, 170.0, 220.0, 280.0, 350.0, 450.0, 600.0, 900.0,
]

// The grid's steps in meters. After these it goes by powers of ten.
const grid_steps = [500.0, 1000.0, 2000.0, 5000.0, 10_000.0, 20_000.0, 50_000.0]

// The dots that the scale leaves spare at each edge.
const margin = 3

type Label { place: Point, text: Text, color: Color }

// `center` is drawn `center_y` dots from the top.
pub type Chart { dots: Dots, center: Point, center_y: Int, scale: F64, labels: List<Label> = [] }

// Makes the closest chart of this many characters that shows all of the places, of which there has
// to be one. The last row is kept for the legend.
pub fn Chart.around(places: [Point], columns: Size, rows: Size) -> Chart {
  var low = places[0], high = places[0]
  for place in places {
    low = Point { east: min(low.east, place.east), north: min(low.north, place.north) }
    high = Point { east: max(high.east, place.east), north: max(high.north, place.north) }
  }

  dots = Dots(columns, rows - 1)
  height = 4 * rows
  needed = max(
    (high.east - low.east) / F64(dots.width - 2 * margin),
    (high.north - low.north) / F64(height - 2 * margin),
  )
  scale = scales.first_where(step => step >= needed) else needed

  // Moving by whole characters keeps the lines from shimmering.
  middle = low.plus(high).times(0.5)
  notch = 4.0 * scale
  center = Point {
    east: (middle.east / notch).round() * notch,
    north: (middle.north / notch).round() * notch,
  }

  var chart = Chart { dots, center, center_y: height / 2, scale }

  // If a place would fall in the legend's row, the picture moves up into its top margin.
  chart.center_y -= max(chart.dot_at(low).1 - (chart.dots.height - 1), 0)
  chart.plot_grid()
  chart
}

// The meters between the grid's dots.
fn Chart.grid(self) -> F64 {
  least = 12.0 * @scale
  grid_steps.first_where(meters => meters >= least) else 10.0.pow(least.log10().ceil())
}

fn Chart.plot_grid(edit self) {
  grid = @grid()
  reach = (F64(max(@dots.width, @dots.height)) * @scale / grid / 2.0).to_int_clamped() + 1
  for across in -reach..=reach {
    for up in -reach..=reach {
      east = ((@center.east / grid).round() + F64(across)) * grid
      north = ((@center.north / grid).round() + F64(up)) * grid
      @plot(Point { east, north }, paint.faint)
    }
  }
}

fn Chart.dot_at(self, place: Point) -> (Int, Int) {
  offset = place.minus(@center).times(1.0 / @scale)
  (
    (F64(@dots.width / 2) + offset.east).floor().to_int_clamped(),
    (F64(@center_y) - offset.north).floor().to_int_clamped(),
  )
}

pub fn Chart.is_in_view(self, place: Point) -> Bool {
  (x, y) = @dot_at(place)
  0 <= x < @dots.width and 0 <= y < @dots.height
}

pub fn Chart.plot(edit self, place: Point, color: Color) {
  (x, y) = @dot_at(place)
  @dots.plot(x, y, color)
}

// Draws a line with a dot at each `spacing` dots, so that more than 1 makes it dotted.
pub fn Chart.line(edit self, from: Point, to: Point, color: Color, spacing: F64 = 1.0) {
  along = geometry.step(from.bearing_to(to), 1.0)

  // Only the stretch that passes the chart is walked, since a wild guess can be very long.
  nearest = @center.minus(from).dot(along)
  reach = F64(@dots.width + @dots.height) * @scale / 2.0
  start = max(nearest - reach, 0.0)
  length = min(nearest + reach, from.distance_to(to)) - start
  stride = spacing * @scale
  for index in 0..=(length / stride).floor().to_int_clamped() {
    @plot(from.plus(along.times(start + F64(index) * stride)), color)
  }
}

// Labels go over every dot, and a later one over an earlier.
pub fn Chart.label(edit self, place: Point, text: Str, color: Color) {
  @labels.push(Label { place, text, color })
}

// Marks the boat with an arrow along its course.
pub fn Chart.label_boat(edit self, place: Point, course: F64) {
  eighth = (course / 45.0).round().to_int_clamped() % 8
  @label(place, ["↑", "↗", "→", "↘", "↓", "↙", "←", "↖"][eighth], paint.plain)
}

// Fills the frame below its heading. The warning goes in the legend, beside the grid's label.
pub fn Chart.show(self, edit frame: Frame, warning: Str = "") {
  @dots.show(edit frame, 0, 1, _ => paint.night)
  frame.put(1, frame.rows - 1, warning, ink(paint.amber))
  key = "grid {(@grid() / 1000.0)} km"
  frame.put(frame.columns - key.size - 1, frame.rows - 1, key, ink(paint.faint))
  for label in @labels {
    if @is_in_view(label.place) {
      (x, y) = @dot_at(label.place)
      frame.put(x / 2, 1 + y / 4, label.text, paint.bold(label.color))
    }
  }
}

test "every place that a chart is made around is on it" (coordinates: [(i16, i16); 3]) {
  places = coordinates.map(((east, north)) => Point { east: F64(east), north: F64(north) })
  chart = Chart.around(places, 40, 9)
  for place in places {
    (x, y) = chart.dot_at(place)
    expect 0 <= x < 80 and 0 <= y < 32
  }
}

test "north is up, and east is right" {
  chart = Chart.around([Point {}], 40, 9)
  expect chart.dot_at(Point { east: 200.0, north: 100.0 }) == (50, 13)
}

test "a line from far away is drawn where it crosses the chart" {
  var chart = Chart.around([Point {}], 10, 3), frame = Frame.new((10, 4))
  chart.line(Point { east: -1e12, north: -10.0 }, Point { east: 1e12, north: -10.0 }, paint.plain)
  chart.show(edit frame)
  expect frame.text().lines()[2] == "⠤".repeat(10)
}

test "the grid has steps of 20 and 50 km between 10 and 100" {
  var steps = List<F64>()
  for kilometers in 1..1000 {
    chart = Chart.around([Point {}, Point { east: 1000.0 * F64(kilometers) }], 40, 9)
    _ = steps.push_unique(chart.grid() / 1000.0)
  }

  expect steps == [0.5, 1.0, 2.0, 5.0, 10.0, 20.0, 50.0, 100.0, 1000.0]
}

test "a wild guess makes a coarse grid, and not an endless one" {
  expect Chart.around([Point {}, Point { east: 1e12 }], 40, 9).grid() == 1e12
}

test "a letter in the bottom right corner leaves the grid's label whole" {
  corner = Point { east: 1700.0, north: -750.0 }
  var chart = Chart.around([Point { east: -1700.0, north: 750.0 }, corner], 40, 9)
  var frame = Frame.new((40, 10))
  chart.label(corner, "A", paint.amber)
  chart.show(edit frame)
  expect frame.text().contains("grid 1 km") and frame.text().contains("A")
}

test "the legend and the places never hide each other" (coordinates: [(i16, i16); 3]) {
  (columns, rows) = each((40, 9), (40, 12), (49, 21))
  places = coordinates.map(((east, north)) => Point { east: F64(east), north: F64(north) })
  var chart = Chart.around(places, columns, rows), frame = Frame.new((columns, rows + 1))

  // Letters cover the whole chart, and the water around it.
  for across in -columns..columns {
    for up in -rows..rows {
      offset = Point { east: F64(2 * across), north: F64(4 * up) }.times(chart.scale)
      chart.label(chart.center.plus(offset), "b", paint.green)
    }
  }

  chart.label(places[each(0..3)], "A", paint.amber)
  chart.show(edit frame, "off chart")
  for words in ["grid {chart.grid() / 1000.0} km", "off chart", "A"] {
    expect frame.text().contains(words)
  }
}
