// The whole game's state. This module knows nothing about the screen.
import ./kit { Kit }
import ./replay { Replay }
import ./station { Station }
import ./trip { Trip }

pub type Scene = below(Station) | surfaced(Replay)

pub data App { scene: Scene }

pub fn App.new(seed: u32) -> App {
  App { scene: :below(Station(Trip(:nursery_bank, seed, Kit {}))) }
}

pub fn App.on_beat(edit self) {
  match edit @scene {
    :below(station) => station.on_beat()
    :surfaced(replay) => replay.on_beat()
  }

  @surface_if_over()
}

pub fn App.surface_if_over(edit self) {
  if @scene is :below(station) and Replay.of(station.trip) is some(replay) {
    @scene = :surfaced(replay)
  }
}
