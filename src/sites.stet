// The season's six expeditions: the water at each, and what lives there.
import random { Rng }
import ./geometry { step, ticks_per_minute }
import ./ocean { Ocean }
import ./sources { Plan, Source, Species, Voice }

// `whales_turn` says whether they change course of their own accord.
pub table Site | title: Str       | sea_noise: F64 | whales_turn: Bool {
  nursery_bank | "Nursery Bank"   | 63.0           | false
  glass_canyon | "Glass Canyon"   | 60.0           | false
  ice_edge     | "The Ice Edge"   | 63.0           | false
  trade_lane   | "The Trade Lane" | 64.0           | true
  two_waters   | "Two Waters"     | 62.0           | true
  gale_rise    | "Gale Rise"      | 68.0           | true
}

pub table briefing(site: Site) -> Str {
  :nursery_bank => "Humpbacks sing in a warm surface layer that carries their song for miles. Dive under it and they vanish, but then they can't hear your propeller either."
  :glass_canyon => "The sun has heated the surface, which bends every sound downward. Sperm whales hunt in a cold tongue far below. Go down to them."
  :ice_edge     => "Meltwater lies on a warmer sea, so sound curves up and skips along under the surface. Bowheads keep to the top, and something larger swims beneath."
  :trade_lane   => "Fin whales cross a shipping lane, and nobody pays for a freighter. From here on whales change course, so drop old bearings when a fit goes bad."
  :two_waters   => "Two currents make two sound channels, one above the other. A whale that's faint in one may ring clear in the other."
  :gale_rise    => "A gale has stirred the sea deep and made it loud. Beaked whales chirp faintly near the bottom. It's the last trip of the season."
}

// Pairs of a depth and a temperature.
table profile(site: Site) -> List<(F64, F64)> {
  :nursery_bank => [(0.0, 24.0), (85.0, 24.0), (160.0, 14.0), (480.0, 9.0)]
  :glass_canyon => [(0.0, 21.0), (60.0, 16.0), (300.0, 6.0), (480.0, 8.5)]
  :ice_edge     => [(0.0, -1.0), (90.0, 0.0), (150.0, 4.0), (240.0, 1.5), (480.0, 3.0)]
  :trade_lane   => [(0.0, 17.0), (80.0, 17.0), (130.0, 11.0), (220.0, 8.0), (480.0, 9.0)]
  :two_waters   => [(0.0, 15.0), (90.0, 8.0), (190.0, 13.0), (340.0, 6.0), (480.0, 9.0)]
  :gale_rise    => [(0.0, 12.0), (160.0, 12.0), (230.0, 7.0), (350.0, 4.0), (480.0, 6.0)]
}

// Pairs of a species and its usual depth.
table cast(site: Site) -> List<(Species, F64)> {
  :nursery_bank => [(:humpback, 35.0), (:humpback, 45.0)]
  :glass_canyon => [(:sperm, 290.0), (:sperm, 310.0), (:fin, 250.0)]
  :ice_edge     => [(:bowhead, 40.0), (:bowhead, 55.0), (:blue, 240.0)]
  :trade_lane   => [(:fin, 40.0), (:fin, 220.0), (:sperm, 260.0), (:freighter, 8.0)]
  :two_waters   => [(:humpback, 90.0), (:blue, 95.0), (:sperm, 330.0), (:beaked, 340.0)]
  :gale_rise    => [(:fin, 70.0), (:blue, 100.0), (:beaked, 350.0), (:sperm, 340.0), (:freighter, 8.0)]
}

// The layers lie a little higher or lower each season.
pub fn Site.ocean(self, edit rng: Rng) -> Ocean {
  stretch = 0.9 + 0.2 * rng.float()
  Ocean(profile(self).map(((depth, celsius)) => (depth * stretch, celsius)), @sea_noise)
}

// Places the sources on all sides of the boat, each on a course that passes a few kilometers off.
pub fn Site.sources(self, edit rng: Rng) -> List<Source> {
  members = cast(self)
  first_bearing = 360.0 * rng.float()
  var placed = List<Source>()
  for index, (species, usual_depth) in members {
    bearing = first_bearing + 360.0 * (F64(index) + 0.5 * rng.float()) / F64(members.size)
    side = if rng.chance(0.5) { 1.0 } else { -1.0 }
    turn_at = ticks_per_minute * rng.between(50, 140)
    plan = Plan {
      // Each place in the cast has its own band of pitch, so no two voices are alike.
      voice: Voice { species, pitch: species.pitch + species.pitch * index / 10 + index },
      position: step(bearing, 4000.0 + 800.0 * species.knots + 2000.0 * rng.float()),
      course: bearing + 180.0 + side * (25.0 + 30.0 * rng.float()),
      usual_depth,
      turn_at: if @whales_turn and species.is_whale() { turn_at } else { none },
    }

    placed.push(Source(plan, rng.below(1 << 48)))
  }

  placed
}

test "no two sources share a voice, and none leaves the water" (site: Site, seed: u32) {
  var rng = random.new(seed)
  placed = site.sources(edit rng)
  expect Set.of(placed.map(source => source.voice)).size == placed.size
  for (species, depth) in cast(site) {
    expect species.dive < depth < F64(ocean.floor_depth) - species.dive
  }
}
