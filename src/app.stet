// The whole game's state: the season, and which scene the player is in. This module knows nothing
// about the screen.
import json { Json }
import ./kit { Gear }
import ./pay
import ./replay { Replay }
import ./season { Season }
import ./sites { Site }
import ./station { Station }
import ./trip { Journal, Trip }

// In port, `notice` says how the last purchase went. A trip's first replay is `surfaced`, and is
// the only one that pays.
pub type Scene = in_port(notice: Text) | below(Station) | surfaced(Replay) | rewatching(Replay)

pub type App {
  pub readonly season: Season,
  pub scene: Scene = :in_port(""),
  pub shows_help: Bool = false,
  // Whether the player is being asked to confirm a quit that couldn't save.
  pub is_asking_to_quit: Bool = false,
}
  // Pay comes only from leaving a replay, and only a purchase changes the equipment.
  claim every method except [return_to_port, start_next_season] {
    @season.grants == (old @season).grants
  }
  claim every method except [buy, start_next_season] { @season.kit == (old @season).kit }

pub fn App.new(seed: u32) -> App { App { season: Season(seed) } }

// A trip under way is never restarted or dropped, and its first replay is left only by collecting
// its pay. Watching it again starts and ends in port, and changes nothing.
pub spec fn App.follows(self, before: App) -> Bool {
  match (before.scene, @scene) {
    (:in_port(_), :rewatching(_)) | (:rewatching(_), :in_port(_)) =>
      identical(@season, before.season)
    (:rewatching(was), :rewatching(now)) =>
      identical(now.trip, was.trip) and identical(@season, before.season)
    (:rewatching(_), _) | (_, :rewatching(_)) => false
    (:in_port(_), _) => @is_on_due_trip() and @season.keeps_last_trip(before.season)
    (:below(was), :below(now)) => now.trip.continues(was.trip) and identical(@season, before.season)
    (:below(was), :surfaced(now)) =>
      now.trip.continues(was.trip) and identical(@season, before.season)
    (:surfaced(was), :surfaced(now)) =>
      identical(now.trip, was.trip) and identical(@season, before.season)
    (:surfaced(was), :in_port(_)) => if before.is_on_due_trip() {
      pay.earnings(was.trip) is some(earned)
        and @season.grants == before.season.grants + [earned]
        and @season.last_trip is some(past)
        and past.kit == was.trip.kit
        and identical(past.journal, was.trip.journal())
    }
    (:below(_), :in_port(_)) | (:surfaced(_), :below(_)) => false
  }
}

// Any unpaid trip that it has is the season's next, which is the only one that can be paid.
spec fn App.is_on_due_trip(self) -> Bool {
  match @scene {
    :in_port(_) | :rewatching(_) => true
    :below(station) => Int(station.trip.site) == @season.grants.size
    :surfaced(replay) => Int(replay.trip.site) == @season.grants.size
  }
}

// What's kept between runs. There's a journal from the dive until the pay is collected, so the pay
// and the end of the trip are always saved together.
pub data Save { season: Season, journal: Journal? = none }

pub Save is Json { is_saved = true }

pub fn App.save(self) -> Save {
  claim identical(result.season, @season)

  // A trip is saved from the dive until its pay is collected.
  claim match @scene {
    :in_port(_) | :rewatching(_) => result.journal is none
    :below(station) => identical(result.journal, some(station.trip.journal()))
    :surfaced(replay) => identical(result.journal, some(replay.trip.journal()))
  }

  journal: Journal? = match @scene {
    :in_port(_) | :rewatching(_) => none
    :below(station) => station.trip.journal()
    :surfaced(replay) => replay.trip.journal()
  }

  Save { season: @season, journal }
}

// A trip that was under way comes back paused.
pub fn App.resume(save: Save) -> App {
  claim if succeeds {
    identical(result.season, save.season) and result.is_on_due_trip()
  }

  claim succeeds == (save.journal is none or save.season.grants.size < 6)

  var app = App { season: save.season }
  journal = save.journal else return app
  var resumed = app.next_trip() else fail NoSuchTrip {}
  resumed.catch_up(journal)
  var station = Station(resumed)
  station.toggle_pause()
  app.scene = :below(station)
  app.surface_if_over()
  app
}

// A save has a journal, though its season is over.
pub data NoSuchTrip {}

fn App.next_trip(self) -> Trip? { Trip(try @season.next_site(), @season.seed, @season.kit) }

pub fn App.on_beat(edit self) {
  match edit @scene {
    :in_port(_) => {}
    :below(station) => station.on_beat()
    :surfaced(replay) | :rewatching(replay) => replay.on_beat()
  }

  @surface_if_over()
}

pub fn App.buy(edit self, gear: Gear) {
  proved require @scene is :in_port(_)

  @season.buy(gear) catch refusal {
    @scene = :in_port(match refusal {
      :already_best => "There's nothing better to buy."
      :too_dear => "You can't afford that yet."
    })

    return
  }

  @scene = :in_port("{gear.title} upgraded.")
}

pub fn App.dive(edit self) {
  proved require @scene is :in_port(_)

  @scene = :below(Station(@next_trip() else return))
}

pub fn App.surface_if_over(edit self) {
  if @scene is :below(station) and Replay.of(station.trip) is some(replay) {
    @scene = :surfaced(replay)
  }
}

// Leaves a replay. If it was the trip's first, this takes the pay and keeps the trip.
pub fn App.return_to_port(edit self) {
  proved require @scene is :surfaced(_) | :rewatching(_)

  // The trip that was due pays all that it earned, and its replay can't be left a second time.
  claim if old @scene is :surfaced(left) and Int(left.trip.site) == (old @season).grants.size {
    pay.earnings(left.trip) is some(earned) and @season.grants == (old @season).grants + [earned]
  } else {
    identical(@season, old @season)
  }

  claim @scene is :in_port(_)

  if @scene is :surfaced(replay) {
    @season.collect(replay.trip.site, replay.earnings(), replay.trip.as_past())
  }

  @scene = :in_port("")
}

// The trip is rebuilt here, and not as the game starts, since a long one can take a second.
pub fn App.rewatch(edit self) {
  proved require @scene is :in_port(_)

  // It plays from the start, at the site that paid last, with the kit that the trip had.
  claim if (old @season).last_trip is some(kept) {
    @scene is :rewatching(replay)
      and replay.tick == 0
      and replay.is_playing
      and Int(replay.trip.site) + 1 == @season.grants.size
      and replay.trip.kit == kept.kit
  } else {
    identical(self, old self)
  }

  past = @season.last_trip else return
  var rebuilt = Trip(Site.all[@season.grants.size - 1], @season.seed, past.kit)
  rebuilt.catch_up(past.journal)
  @scene = :rewatching(Replay.of(rebuilt) else panic("a past trip is finished"))
}

// Only a finished season can be replaced.
pub fn App.start_next_season(edit self) {
  claim if (old @season).grants.size < 6 { identical(@season, old @season) }
  claim if (old @season).grants.size == 6 {
    @season.grants.is_empty() and @season.funds() == 0 and @season.last_trip is none
  }

  if @season.next_site() is none { self = App(@season.seed +% 1) }
}
