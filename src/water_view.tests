import random
import ./geometry { Point }
import ./kit { Kit }
import ./sites { Site }
import ./sonar

fn settled(site: Site, seed: Int, helm: Helm) -> Trip {
  var trip = Trip(site, seed, Kit {})
  trip.obey(:steer(helm))
  for _ in 0..40 { trip.advance() }
  trip
}

test "the picture is lit just where the sonar would hear a call" (
  site: Site,
  species: Species,
  knots: boat.Knots,
  depth: boat.Depth,
) {
  trip = settled(site, 1, Helm { knots, depth })
  listener = sonar.Listener { tick: 0, position: Point {}, noise: trip.noise(), blur: 1.0 }
  var rng = random.new(1)
  for _ in 0..50 {
    call = sources.Call {
      voice: sources.Voice { species, pitch: 1 },
      position: Point { east: rng.float() * F64(max_range) },
      depth: rng.float() * F64(floor_depth),
      level: species.level,
      is_alarm: false,
    }

    color = color_at(trip, species, call.position.east, call.depth)
    is_heard = not sonar.listen([call], listener, trip.field, edit rng).is_empty()
    expect color == paint.red or is_heard == (color is not none)
  }
}

test "the warm layer is lit from inside it, and dark from below" {
  expect color_at(settled(:nursery_bank, 1, Helm {}), :humpback, 8000.0, 40.0) is not none
  expect color_at(settled(:nursery_bank, 1, Helm { depth: 240 }), :humpback, 8000.0, 40.0) is none
}

test "ordering a sprint turns the water red at once" {
  var trip = settled(:nursery_bank, 1, Helm {})
  expect color_at(trip, :humpback, 3000.0, 40.0) != paint.red
  trip.obey(:steer(Helm { knots: 12 }))
  expect color_at(trip, :humpback, 3000.0, 40.0) == paint.red
}

test "the profile is labeled with this ocean's temperatures" {
  var frame = Frame.new((40, 9))
  draw(edit frame, settled(:nursery_bank, 1, Helm {}), :humpback)
  expect frame.text().contains("9°   24°") and frame.text().contains(" 60 ")
}

test "a slow boat crowds only what's near its own depth" {
  trip = settled(:nursery_bank, 1, Helm {})
  expect color_at(trip, :humpback, 100.0, 60.0) == paint.red
  expect color_at(trip, :humpback, 100.0, 400.0) != paint.red
}
