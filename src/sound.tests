import ./boat

// A well-mixed warm layer, over water that gets quickly colder.
fn layered() -> Ocean {
  Ocean([(0.0, 20.0), (100.0, 20.0), (180.0, 11.0), (480.0, 6.0)], 60.0)
}

// A cold tongue at 240 meters, between warmer waters.
fn channeled() -> Ocean { Ocean([(0.0, 16.0), (240.0, 5.0), (480.0, 9.0)], 60.0) }

test "a shallow call rings clear inside the warm layer, and vanishes below it" {
  // Rays leak out of a layer this thick for six kilometers, so only then is the shadow deep.
  (range, drop) = each((5000.0, 10.0), (6500.0, 25.0), (8000.0, 25.0), (12_000.0, 25.0))
  inside = Field(layered(), 50).loss(range, 40.0)
  below = Field(layered(), 200).loss(range, 40.0)
  expect below - inside > drop
}

test "the shadow comes from the temperatures, and goes when the water is mixed" {
  mixed = Ocean([(0.0, 20.0)], 60.0)
  expect Field(layered(), 200).loss(8000.0, 40.0) - Field(mixed, 200).loss(8000.0, 40.0) > 15.0
}

test "a cold tongue carries sound along itself" {
  expect Field(channeled(), 20).loss(10_000.0, 240.0)
      - Field(channeled(), 240).loss(10_000.0, 240.0)
    > 15.0
}

test "close by, sound spreads as it would in open water" {
  range = each(100.0, 400.0, 1000.0)
  expect (Field(layered(), 300).loss(range, 300.0) - 20.0 * range.log10()).abs() < 3.5
}

test "a path loses about the same in both directions" {
  (upper, lower) = each((150, 310), (210, 270), (190, 390))
  down = Field(channeled(), upper)
  up = Field(channeled(), lower)
  ranges = List.filled_by(20, index => 2000.0 + 500.0 * F64(index))
  one_way = ranges.sum(range => intensity(-down.loss(range, F64(lower))))
  other_way = ranges.sum(range => intensity(-up.loss(range, F64(upper))))
  expect (decibels(one_way) - decibels(other_way)).abs() < 1.5
}

test "a ray obeys Snell's law" {
  ocean = channeled()
  bends = List.filled_by(floor_depth, meter => bend_at(ocean, F64(meter)))
  var ray = Ray { depth: 240.0, slope: each(-0.1, 0.03, 0.1) }
  constant = ray.slope.atan().cos() / ocean.sound_speed_at(ray.depth)
  for _ in 0..400 {
    ray.advance(bends)
    ratio = ray.slope.atan().cos() / ocean.sound_speed_at(ray.depth) / constant
    expect (ratio - 1.0).abs() < 0.001
  }
}

test "every place in range loses something, and nothing comes from beyond" (
  range: u16,
  depth: u16,
) {
  loss = Field(layered(), 60).loss(F64(range), F64(Int(depth) % (floor_depth + 1)))
  expect loss >= 0.0 and loss.is_finite() == (range < max_range)
}

test "no place in a patch loses less than its lower bound, and some place meets the upper" (
  depth: boat.Depth,
  ranges: [u16; 2],
  depths: [u16; 2],
) {
  // The places are 50 m by 2 m apart, which takes in each cell's center.
  field = Field(each(layered(), channeled()), depth)
  (near, top) = (Int(ranges[0]) % 360 * 50, Int(depths[0]) % 200 * 2)
  (far, bottom) = (near + Int(ranges[1]) % 40 * 50, top + Int(depths[1]) % 41 * 2)
  var least = F64.infinity()
  for range in near..=far by 50 {
    for down in top..=bottom by 2 { least = min(least, field.loss(F64(range), F64(down))) }
  }

  patch = Patch { near: F64(near), far: F64(far), top: F64(top), bottom: F64(bottom) }
  (low, high) = field.least_loss_bounds(patch)
  expect low - 1e-9 <= least <= high + 1e-9
}

test "two equal sounds are three decibels louder than one" {
  expect (together(60.0, 60.0) - 63.0).abs() < 0.02
}
