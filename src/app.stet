// The whole game's state: the season, and which scene the player is in. This module knows nothing
// about the screen.
import ./kit { Gear }
import ./replay { Replay }
import ./season { Season }
import ./station { Station }
import ./trip { Trip }

// In port, `notice` says how the last purchase went.
pub type Scene = in_port(notice: Text) | below(Station) | surfaced(Replay)

pub type App { pub readonly season: Season, pub scene: Scene = :in_port("") }

pub fn App.new(seed: u32) -> App { App { season: Season(seed) } }

pub fn App.on_beat(edit self) {
  match edit @scene {
    :in_port(_) => {}
    :below(station) => station.on_beat()
    :surfaced(replay) => replay.on_beat()
  }

  @surface_if_over()
}

pub fn App.buy(edit self, gear: Gear) {
  @season.buy(gear) catch refusal {
    @scene = :in_port(match refusal {
      :already_best => "There's nothing better to buy."
      :too_dear => "You can't afford that yet."
    })

    return
  }

  @scene = :in_port("{gear.title} upgraded.")
}

pub fn App.dive(edit self) {
  site = @season.next_site() else return
  @scene = :below(Station(Trip(site, @season.seed, @season.kit)))
}

pub fn App.surface_if_over(edit self) {
  if @scene is :below(station) and Replay.of(station.trip) is some(replay) {
    @scene = :surfaced(replay)
  }
}

// Leaves the replay, and takes the pay.
pub fn App.return_to_port(edit self) {
  :surfaced(replay) = @scene else return
  @season.collect(replay.trip.site, replay.earnings())
  @scene = :in_port("")
}

// Only a finished season can be replaced.
pub fn App.start_next_season(edit self) {
  claim if (old @season).grants.size < 6 { @season == old @season }

  if @season.next_site() is none { self = App(@season.seed +% 1) }
}

test "what's bought in port goes on the next trip" {
  var app = App(1)
  app.season.collect(:nursery_bank, 2000)
  app.buy(:battery)
  expect app.scene is :in_port("Battery upgraded.") and app.season.funds() == 0
  app.dive()
  expect app.scene is :below(station) and station.trip.kit.battery == 1
}
