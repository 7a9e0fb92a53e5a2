import random
import ./geometry { Point }
import ./kit { Kit }
import ./readback
import ./red_water { Intruder, expect_red_where_disturbing }
import ./sites { Site }
import ./sonar
import ./voyages { sail }

// The boat has followed any order for its speed and depth by then.
const settled = 400s

test "the picture is lit just where the sonar would hear a call" (
  site: Site,
  species: Species,
  knots: boat.Knots,
  depth: boat.Depth,
) {
  trip = sail(site, 1, [(0m, Helm { knots, depth })], until: settled)
  listener = sonar.Listener { tick: 0, position: Point {}, noise: trip.noise(), blur: 1.0 }
  var rng = random.new(1)
  for _ in 0..50 {
    call = sources.Call {
      voice: sources.Voice { species, pitch: 1 },
      position: Point { east: rng.float() * F64(max_range) },
      depth: rng.float() * F64(floor_depth),
      level: species.level,
      is_alarm: false,
    }

    color = color_at(Vantage.of(trip), species, call.position.east, call.depth)
    is_heard = not sonar.listen([call], listener, trip.field, edit rng).is_empty()
    expect is_heard == (color is not none)
  }
}

test "the warm layer is lit from inside it, and dark from below" {
  inside = Vantage.of(sail(:nursery_bank, 1, [(0m, Helm {})], until: settled))
  below = Vantage.of(sail(:nursery_bank, 1, [(0m, Helm { depth: 240 })], until: settled))
  expect color_at(inside, :humpback, 8000.0, 40.0) is not none
  expect color_at(below, :humpback, 8000.0, 40.0) is none
}

fn spot(range: F64, depth: F64) -> Patch {
  Patch { near: range, far: range, top: depth, bottom: depth }
}

test "ordering a sprint turns the water red at once" {
  var trip = sail(:nursery_bank, 1, [(0m, Helm {})], until: settled)
  expect not Vantage.of(trip).disturbs(spot(3000.0, 40.0))
  trip.obey(:steer(Helm { knots: 12 }))
  expect Vantage.of(trip).disturbs(spot(3000.0, 40.0))
}

test "the profile is labeled with this ocean's temperatures" {
  var frame = Frame.new((40, 9))
  draw(edit frame, sail(:nursery_bank, 1, [(0m, Helm {})], until: settled), :humpback)
  expect frame.text().contains("9°   24°") and frame.text().contains(" 60 ")
}

test "a slow boat crowds only what's near its own depth" {
  trip = sail(:nursery_bank, 1, [(0m, Helm {})], until: settled)
  expect Vantage.of(trip).disturbs(spot(100.0, 60.0))
  expect not Vantage.of(trip).disturbs(spot(100.0, 400.0))
}

fn drawn(trip: Trip, species: Species, size: (Int, Int)) -> Frame {
  var frame = Frame.new(size)
  draw(edit frame, trip, species)
  frame
}

test "the curve is at each depth's temperature, on the scale that's printed under it" {
  trip = Trip(each(Site.all), each(1, 2), Kit {})
  rows = each(7, 18)
  frame = drawn(trip, :humpback, (40, rows + 2))
  temperatures = trip.ocean.readings.map(reading => reading.celsius).sorted_by(celsius => celsius)
  (coldest, warmest) = (temperatures[0], temperatures[temperatures.size - 1])
  scale = frame.text().lines()[rows + 1].words().list()
  expect scale[1] == "{coldest.to_fixed(0)}°" and scale[2] == "{warmest.to_fixed(0)}°"

  // The scale is 16 dots wide. Each row of dots joins its own temperature to the one above.
  dots = readback.dots(frame, 4, 1)
  var above: Int? = none
  for y in 0..4 * rows {
    celsius = trip.ocean.celsius_at(480.0 * (F64(y) + 0.5) / F64(4 * rows))
    here = (16.0 * (celsius - coldest) / (warmest - coldest)).to_int_clamped(0, 15)
    from = above else here
    for x in 0..16 {
      expect dots.has((x, y)) == (min(from, here) <= x <= max(from, here))
    }

    above = here
  }
}

test "each dot of the picture is lit just when a call from its range and depth is heard" {
  (species, helm, columns, rows) = each<(Species, Helm, Int, Int)>(
    (:humpback, Helm { knots: 2, depth: 60 }, 39, 7),
    (:humpback, Helm { knots: 4, depth: 100 }, 39, 7),
    (:beaked, Helm { knots: 0, depth: 320 }, 64, 12),
    (:blue, Helm { knots: 8, depth: 220 }, 55, 9),
  )
  trip = sail(each(Site.all), 1, [(0m, helm)], until: settled)
  frame = drawn(trip, species, (columns, rows + 2))
  (dots, cells) = (readback.dots(frame, 13, 1), readback.cells(frame))
  listener = sonar.Listener { tick: 0, position: Point {}, noise: trip.noise(), blur: 1.0 }
  voice = sources.Voice { species, pitch: 1 }

  // The picture is 20 km across and 480 m down.
  (width, height) = (2 * (columns - 14), 4 * rows)
  for x in 0..width {
    for y in 0..height {
      range = 20_000.0 * (F64(x) + 0.5) / F64(width)
      depth = 480.0 * (F64(y) + 0.5) / F64(height)
      if cells[1 + y / 4][13 + x / 2].color == paint.red {
        expect dots.has((x, y)) == ((x + y) % 2 == 0)
      } else {
        position = Point { east: range }
        call = sources.Call { voice, position, depth, level: species.level, is_alarm: false }
        expect dots.has((x, y)) == (sonar.strength_of(call, listener, trip.field) >= 0.0)
      }
    }
  }

  intruder = Intruder { field: trip.field, helm, propeller: trip.propeller() }
  expect_red_where_disturbing(reach_of(frame), 0, 480, intruder)
}

// Returns the characters of WATER's picture that are right of the boat.
fn reach_of(frame: Frame) -> List<List<readback.Cell>> {
  readback.cells(frame)[1..frame.rows - 1].map(row => copy row[13..frame.columns - 1])
}

test "at any size, a character is red just when a whale somewhere in its water is disturbed" (
  site: Site,
  seed: u32,
  kit: Kit,
  helm: Helm,
  extra_columns: u8,
  extra_rows: u8,
) {
  var trip = Trip(site, seed, kit)
  trip.obey(:steer(helm))
  while trip.boat.actual != helm { trip.advance() }
  frame = drawn(trip, :humpback, (39 + extra_columns % 90, 9 + extra_rows % 24))
  intruder = Intruder { field: trip.field, helm, propeller: trip.propeller() }
  expect_red_where_disturbing(reach_of(frame), 0, 480, intruder)
}

test "every whale that's scared on a fast run was in the red for all the time that it took" {
  site = each(Site.all)
  var scared = 0
  for (course, knots, depth) in [(30, 10, 50), (120, 8, 100), (210, 10, 240), (300, 8, 320)] {
    var trip = Trip(site, 30, Kit {}), pictures = List<List<List<readback.Cell>>>()
    trip.obey(:steer(Helm { course, knots, depth }))
    for _ in 0..120 {
      pictures.push(reach_of(drawn(trip, :humpback, (39, 9))))
      trip.advance()
    }

    trip.obey(:surface)
    for truth in trip.truth() else panic("it's over") {
      cry = truth.activity[..120].find_where(done => done.call?.is_alarm == true) else continue
      scared += 1
      for tick in cry - 3..=cry {
        range = trip.wake[tick].distance_to(truth.path[tick].position)
        row = (truth.activity[tick].depth * 7.0 / 480.0).to_int_clamped()
        expect pictures[tick][row][(range * 25.0 / 20_000.0).to_int_clamped()].color == paint.red
      }
    }
  }

  expect scared > 0
}

test "the depths, the ranges and the boat are marked where they are in the picture" {
  // This makes each character 20 m tall and 500 m wide.
  depth = each<boat.Depth>(20, 250, 420)
  lines = drawn(sail(:two_waters, 1, [(0m, Helm { depth })], until: settled), :humpback, (54, 26))
    .text()
    .lines()
    .map(line => line.char_list())
  for meters in [0, 100, 200, 300, 400, Int(depth)] {
    expect lines[1 + meters / 20][..3] == "{meters}".pad_start(3).char_list()
  }

  expect lines[1 + depth / 20][12] == '►'
  expect lines[25][13..] == "0         5         10        15 km".char_list()
}

test "there's red beside the boat whenever it's under power, and none otherwise" (
  site: Site,
  kit: Kit,
  depth: boat.Depth,
  extra_columns: u8,
  extra_rows: u8,
) {
  for knots in [0, 2, 3, 4, 12] {
    var trip = Trip(site, 1, kit)
    trip.obey(:steer(Helm { knots: boat.Knots(knots), depth }))
    while trip.boat.actual != trip.boat.ordered { trip.advance() }
    for ordered in [0, 2, 3, 4] {
      trip.obey(:steer(Helm { knots: boat.Knots(ordered), depth }))
      frame = drawn(trip, :humpback, (39 + extra_columns % 40, 9 + extra_rows % 12))
      picture = readback.cells(frame)[1..frame.rows - 1].map(row => copy row[12..])
      if knots > 2 or ordered > 2 {
        // It's checkered like the legend, for a terminal without colors.
        danger = readback.Cell { char: '⢕', color: paint.red }
        expect picture.any(row => row[0].char == '►' and row[1] == danger)
      } else {
        expect picture.all(row => row.all(cell => cell.color != paint.red))
      }
    }
  }
}

test "the picture for another depth is the one that the boat has once it's there" (
  site: Site,
  species: Species,
  here: Helm,
  depth: boat.Depth,
  ordered: boat.Knots,
) {
  var before = sail(site, 1, [(0m, here)], until: settled)
  var after = sail(site, 1, [(0m, Helm { ..here, depth })], until: settled)
  before.obey(:steer(Helm { knots: ordered }))
  after.obey(:steer(Helm { knots: ordered }))
  var foreseen = Frame.new((35, 8)), seen = Frame.new((35, 8))
  section = Section { top: 0, bottom: floor_depth, rows: 7 }
  draw_picture(edit foreseen, Vantage.at(before, before.boat, depth), species, section)
  draw_picture(edit seen, Vantage.of(after), species, section)
  expect foreseen.runs() == seen.runs()
}
