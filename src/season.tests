import ./trip { Entry, Journal }

// Returns a season whose next expedition is to this site, after each earlier one paid this grant.
// Like one from an early save, it has no last trip.
pub fn bound_for(site: Site, seed: u32, grant: Grant) -> Season {
  Season { seed, grants: List.filled(Int(site), grant) }
}

const shortest_trip = PastTrip {
  kit: Kit {},
  journal: Journal { tick: 0, entries: [Entry { tick: 0, order: :surface }] },
}

test "each expedition pays once, in order, and the sixth ends the season" {
  var season = Season(1)
  season.collect(:ice_edge, 100, shortest_trip)
  for site in Site.all {
    expect season.next_site() == site
    season.collect(site, 1000, shortest_trip)
    season.collect(site, 1000, shortest_trip)
  }

  expect season.funds() == 6000 and season.next_site() is none
}

test "upgrades cost more each time, and spending doesn't lower what was earned" {
  var season = Season(1)
  expect season.buy(:battery) fails :too_dear
  season.collect(:nursery_bank, 6000, shortest_trip)
  season.buy(:battery)
  season.buy(:battery)
  expect season.buy(:battery) fails :already_best
  expect season.funds() == 0 and season.earned() == 6000 and season.kit.battery == 2
}

test "each purchase raises the grade of what was asked for" {
  var season = Season(1)
  season.collect(:nursery_bank, 11_500, shortest_trip)
  season.buy(:hydrophones)
  expect season.kit == Kit { hydrophones: 1 } and season.funds() == 9000
  season.buy(:propeller)
  season.buy(:propeller)
  expect season.kit == Kit { hydrophones: 1, propeller: 2 } and season.funds() == 0
}
