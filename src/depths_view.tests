import ./boat { Helm }
import ./kit { Kit }
import ./readback { depths_columns, depths_with }
import ./red_water { Intruder, expect_red_where_disturbing }
import ./sites { Site }
import ./sonar
import ./sound
import ./geometry { Point }
import ./voyages { sail }

fn drawn(trip: Trip, cursor: Row = 60, size: (Int, Int) = (80, 24)) -> Frame {
  var frame = Frame.new(size)
  draw_for_station(edit frame, Station(trip), cursor)
  frame
}

fn style_at(frame: Frame, column: Int, row: Int) -> Style {
  frame.runs()[row].flat_map(run => run.text.char_list().map(_ => run.style))[column]
}

test "each voice in CONTACTS has a column, with what was last learned on each row" {
  frame = drawn(voyages.dive(15m))
  expect frame.text().starts_with("─ DEPTHS ▸A hump · blue · beak · sper─")
  [humpback, blue, beaked, sperm] = depths_columns(frame) else panic("four were heard")
  expect humpback == "60 ▂▄▆, 80 ▂▄▆★, 100 ▂▄▆, 120 ▂▄▆, 140 ▂▄, 160 ▂▄, 180 ▂, 420 –"
  expect sperm == "380 ▂▄★, 400 ▂▄, 420 ▂"
  expect blue.contains("100 ▂▄▆★") and beaked.contains("340 ▂▄▆★")
  expect depths_with(frame.text(), "") == soundings.rows.map(row => Int(row))
}

test "the selected voice stands out, and is named in full" {
  frame = drawn(voyages.dive(15m))
  expect frame.text().lines()[22].starts_with("▸A humpback")
  expect style_at(frame, 10, 4).color == paint.amber and style_at(frame, 17, 4).color == paint.green
}

test "the boat is marked on the row at or just above it" {
  (time, row) = each((0s, 60), (10s, 60), (20s, 80))
  expect depths_with(drawn(voyages.dive(time), 200).text(), "boat") == [row]
}

test "a dash takes three minutes, and a star goes with its call" {
  expect depths_columns(drawn(voyages.dive(8m + 50s)))[0].ends_with("180 ▂")
  columns = depths_columns(drawn(voyages.dive(9m)))
  expect columns[0].ends_with("420 –") and columns[3].ends_with("420 ▂▄▆★")
}

test "a cell is dimmed once it's over 30 minutes old, but not a dash that the boat is still on" {
  (fresh, stale) = (drawn(voyages.dive(30m + 30s)), drawn(voyages.dive(30m + 40s)))
  expect depths_columns(stale)[0].contains("80 ▂▄▆★")
  for column in 10..14 {
    expect style_at(fresh, column, 4) == ink(paint.amber)
    expect style_at(stale, column, 4).dim and style_at(stale, column, 4).color != paint.amber
  }

  late = drawn(voyages.dive(45m))
  expect depths_columns(late)[0].ends_with("420 –") and not style_at(late, 10, 21).dim
}

test "the propeller doesn't count against a depth, and a cry doesn't count for one" {
  fast = voyages.run(6, until: 14m)
  expect fast.logbook.latest(fast.logbook.voices[0]) is some(heard) and heard.strength < 7.0
  expect depths_columns(drawn(fast))[0] == "60 ▂▄▆★"
  expect depths_columns(drawn(voyages.run(6, until: 20m)))[1] == "60 ▂▄★"
  expect depths_columns(drawn(voyages.run(10, until: 20m)))[0] == "60 ▂▄★"
}

// Returns whether a character of the picture at 80 by 24 is blue. Each is 667 m wide.
fn is_blue(frame: Frame, depth: Int, across: Int) -> Bool {
  cell = readback.cells(frame)[depth / 20][49 + across]
  cell.char != ' ' and cell.color != paint.red
}

test "the picture is drawn from the cursor's depth" {
  (near, deep) = (drawn(voyages.run(4, until: 0m), 60), drawn(voyages.run(4, until: 0m), 300))
  for across in 3..9 { expect is_blue(near, 40, across) }
  for across in 9..30 { expect not is_blue(deep, 40, across) }
  [arrow, beside, ..] = readback.cells(deep)[15][48..] else panic("the row is whole")
  expect arrow.char == '►' and beside == readback.Cell { char: '⢕', color: paint.red }
}

test "each dot agrees with what the boat would hear and disturb once it's at the cursor's depth" {
  (knots, ordered, cursor, columns, rows) = each<(boat.Knots, boat.Knots, Row, Int, Int)>(
    (2, 2, 20, 80, 24),
    (2, 8, 100, 80, 24),
    (6, 0, 420, 101, 47),
  )
  var trip = Trip(each(Site.all), 1, Kit { propeller: 1 })
  trip.obey(:steer(Helm { knots, depth: 240 }))
  for _ in 0..20 { trip.advance() }
  var there = copy trip
  there.obey(:steer(Helm { knots, depth: cursor }))
  while there.boat.actual.depth != cursor { there.advance() }
  trip.obey(:steer(Helm { knots: ordered, depth: 240 }))

  frame = drawn(trip, cursor, (columns, rows))
  left = columns / 2 + 9
  (dots, cells) = (readback.dots(frame, left, 1), readback.cells(frame))
  voice = trip.logbook.voices.first() else Voice { species: :humpback, pitch: 1 }
  listener = sonar.Listener { tick: 0, position: Point {}, noise: there.noise(), blur: 1.0 }
  helm = Helm { knots: max(knots, ordered), depth: cursor }
  propeller = boat.propeller_noise(helm.knots, 4)

  // The picture is 20 km across, and runs from 10 to 430 m down.
  (width, height) = (2 * (columns - left - 1), if rows < 45 { 84 } else { 168 })
  for x in 0..width {
    for y in 0..height {
      range = 20_000.0 * (F64(x) + 0.5) / F64(width)
      depth = 10.0 + 420.0 * (F64(y) + 0.5) / F64(height)
      if cells[1 + y / 4][left + x / 2].color == paint.red {
        expect dots.has((x, y)) == ((x + y) % 2 == 0)
      } else {
        position = Point { east: range }
        call = sources.Call { voice, position, depth, level: voice.species.level, is_alarm: false }
        expect dots.has((x, y)) == (sonar.strength_of(call, listener, there.field) >= 0.0)
      }
    }
  }

  picture = cells[1..=height / 4].map(row => copy row[left..columns - 1])
  expect_red_where_disturbing(picture, 10, 430, Intruder { field: there.field, helm, propeller })

  lines = frame.text().lines()
  expect lines.any(line => line.contains("►") and line[4..8].trim() == "{cursor}")
}

test "at any size, and in the replay, a character is red just where a whale would be disturbed" (
  site: Site,
  kit: Kit,
  ordered: boat.Knots,
  cursor: Row,
  extra_columns: u8,
  extra_rows: u8,
  is_replay: Bool,
) {
  var trip = Trip(site, 1, kit)
  trip.obey(:steer(Helm { knots: ordered }))
  size = (80 + extra_columns % 150, 24 + extra_rows % 50)
  var frame = drawn(trip, cursor, size), cells = readback.cells(frame)
  if is_replay {
    frame = Frame.new(size)
    draw_for_replay(edit frame, replayed(trip, 0), Choice { cursor, source: 0 })
    for row, line in readback.cells(frame) {
      for column, cell in line {
        // The ◆ is put over the picture, so the station's character stands in for that one.
        if cell.char != '◆' { cells[row][column] = cell }
      }
    }
  }

  // The boat dives at 4 knots.
  helm = Helm { knots: max(ordered, 4), depth: cursor }
  propeller = boat.propeller_noise(helm.knots, kit.quieting())
  intruder = Intruder { field: sound.Field(trip.ocean, cursor), helm, propeller }
  rows = (frame.rows - 3) / 21 * 21
  picture = cells[1..=rows].map(row => copy row[frame.columns / 2 + 9..frame.columns - 1])
  expect_red_where_disturbing(picture, 10, 430, intruder)
}

test "with nothing heard there are no columns, and the picture is for a humpback" {
  frame = drawn(sail(:glass_canyon, 3, [], until: 0m))
  expect depths_columns(frame).is_empty()
  expect frame.text().contains("song heard") and frame.text().contains("Nothing heard yet")
}

test "five columns and the picture all fit" {
  frame = drawn(sail(:gale_rise, 3, [(0m, voyages.to_the_bottom)], until: 15m))
  expect frame.text().starts_with("─ DEPTHS ▸A fin · blu · fre · bea · spe─")
  stars = depths_columns(frame).map(column => {
    starred = column.split_text(", ").first_where(cell => cell.ends_with("★"))
    starred?.cut(' ').0.to_int()
  })

  expect stars == [60, 80, 100, 360, 340]
  expect frame.text().lines()[22].ends_with("4°   12° 0      5       10     15 km")
}

fn replayed(take trip: Trip, minutes: Int) -> Replay {
  trip.obey(:surface)
  var replay = Replay.of(trip) else panic("it's over")
  replay.skip(minutes)
  replay
}

fn drawn_again(replay: Replay, choice: Choice) -> Frame {
  var frame = Frame.new((80, 24))
  draw_for_replay(edit frame, replay, choice)
  frame
}

test "the replay has the page as it stood then, with that time's speeds" {
  // The first order at 0:10 is replaced at once.
  orders = [
    (0m, Helm { course: 270 }),
    (10m, Helm { knots: 0 }),
    (10m, Helm { course: 270, knots: 8, depth: 120 }),
    (15m, Helm { knots: 2, depth: 200 }),
  ]
  minutes = each(0, 9, 10, 11, 15, 20, 45, 50)
  then = drawn(sail(:nursery_bank, 3, orders, until: 1m * minutes), 100)
  replay = replayed(sail(:nursery_bank, 3, orders, until: 50m), minutes)
  again = drawn_again(replay, Choice { cursor: 100, source: 0 })
  (was, now) = (readback.cells(then), readback.cells(again))
  for row in 1..22 {
    for column in 0..80 {
      expect now[row][column] == was[row][column] or now[row][column].char == '◆'
    }
  }
}

test "the ◆ is in the character nearest to the truth, unless that's 20 km off or more" {
  trip = sail(each(:trade_lane, :gale_rise), 3, [(0m, Helm { knots: 8 })], until: 90m)
  var replay = replayed(trip, 0), seen = Set<Bool>()
  for _ in 0..9 {
    for source, truth in replay.truths {
      range = trip.wake[replay.tick].distance_to(truth.path[replay.tick].position)
      depth = truth.activity[replay.tick].depth
      frame = drawn_again(replay, Choice { cursor: 60, source })
      lines = frame.text().lines()
      seen.add(range < 20_000.0)
      expect lines[0].contains("{paint.kilometers(range)} km, {depth.round()} m deep, ")
      expect frame.text().count("◆") == if range < 20_000.0 { 1 } else { 0 }
      if range < 20_000.0 {
        row = max((depth / 20.0).round().to_int_clamped(), 1)
        expect lines[row].char_list()[49 + (range * 30.0 / 20_000.0).to_int_clamped()] == '◆'
      }
    }

    replay.skip(10)
  }

  expect seen.size == 2
}
