import random
import ./geometry { Track, step, ticks_per_minute }
import ./kit { Kit }
import ./trip { Trip }

const ticks_between_logs = 10 * ticks_per_minute

// Logs a track for the first whale every ten minutes, at each of these places.
fn replay_of(seed: Int, guesses: [Point]) -> Replay {
  var trip = Trip(:nursery_bank, seed, Kit {})
  voice = sources.Voice { species: :humpback, pitch: 300 }
  for position in guesses {
    for _ in 0..ticks_between_logs { trip.advance() }
    trip.obey(:mark(voice))
    trip.obey(:log(voice, Track { tick: trip.tick, position, velocity: Point {} }))
  }

  trip.obey(:surface)
  Replay.of(trip) else panic("it's over")
}

test "the map takes in the paths and a last guess within 30 km, and says when a guess is off it" {
  var seen = Set<(Bool, Bool)>()
  for seed in 0..40 {
    // The two guesses each miss by anything from 100 m to 1,000 km.
    var rng = random.stream(seed, 9)
    misses = List.filled_by(2, _ => step(360.0 * rng.float(), 100.0 * 1e4.pow(rng.float())))
    path = replay_of(seed, [Point {}, Point {}]).truths[0].path
    guesses = [1, 2].map(nth => path[nth * ticks_between_logs].position.plus(misses[nth - 1]))
    var replay = replay_of(seed, guesses)

    var due =
      replay.trip.wake + replay.truths.flat_map(truth => truth.path.map(track => track.position))
    is_close = misses[1].length() <= 30_000.0
    if is_close { due.push(guesses[1]) }
    chart = Chart.around(due, 49, 21)
    expect Chart.around(places_to_show(replay), 49, 21) == chart

    for logged in 0..=2 {
      var frame = Frame.new((49, 22))
      draw_map(edit frame, replay)
      is_off = guesses[..logged].any(guess => not chart.is_in_view(guess))
      expect frame.text().contains("off chart") == is_off
      seen.add((is_close, is_off))
      replay.skip(10)
    }
  }

  expect seen.size == 4
}
