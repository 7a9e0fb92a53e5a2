import ./kit { Kit }
import ./season
import ./trip { PastTrip }

// Returns the game that a new start has, once this has been through the save's format.
pub fn restarted(save: Save) -> App {
  App.resume(json.decode_saved<Save>(json.encode(save))) catch _ { panic("it's a fair save") }
}

test "what's bought in port goes on the next trip" {
  var app = App { season: season.bound_for(:glass_canyon, seed: 1, grant: 2000) }
  app.buy(:battery)
  expect app.scene is :in_port("Battery upgraded.") and app.season.funds() == 0
  app.dive()
  expect app.scene is :below(station) and station.trip.kit.battery == 1
}

test "the season keeps just its last trip, with the kit that it had, and the next has none" {
  var app = App { season: season.bound_for(:glass_canyon, seed: 1, grant: 6000) }
  for batteries in [0, 1, 2, 2, 2] {
    app.dive()
    :below(station) = edit app.scene else panic("it dived")
    for _ in 0..4 * app.season.grants.size { station.on_beat() }
    station.surface()
    journal = station.trip.journal()
    app.surface_if_over()
    app.return_to_port()
    app.buy(:battery)
    expect app.season.last_trip == PastTrip { kit: Kit { battery: batteries }, journal }
  }

  app.start_next_season()
  expect app.season.last_trip is none
}
