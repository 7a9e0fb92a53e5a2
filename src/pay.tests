import ./geometry { Point }
import ./kit { Kit }

const singer = Voice { species: :humpback, pitch: 300 }

test "a fee is the track's share and the recording, and disturbance cuts both" {
  mark = Mark { voice: singer, error: 825, is_recorded: true, was_disturbed: false }
  expect mark.fee() == 750 + 1500
  expect Mark { ..mark, was_disturbed: true }.fee() == 375
}

test "a track in the right place with the wrong course is marked down" {
  real = Track { tick: 0, position: Point {}, velocity: Point { east: 10.0 } }
  truth = Truth { voice: singer, path: [real], activity: [], was_disturbed: false }
  expect error_of(real, truth) == 0
  expect error_of(Track { ..real, velocity: Point { east: -10.0 } }, truth) == 600
}

// The same seed gives the same whales, so a first trip can tell a second one the answer.
fn true_track(voice: Voice) -> Track {
  var spy = Trip(:nursery_bank, 1, Kit {})
  spy.obey(:surface)
  truths = spy.truth() else panic("it's over")
  (truths.first_where(truth => truth.voice == voice) else panic("it's there")).path[0]
}

test "only the last track that's logged for a whale is paid, and only once" {
  right = true_track(singer)
  wrong = Track { ..right, position: Point {} }
  (guesses, expected) = each<(List<Track>, Int)>(
    ([], 0),
    ([right, right], 1500),
    ([wrong, right], 1500),
    ([right, wrong], 0),
  )
  var played = Trip(:nursery_bank, 1, Kit {})
  for _ in 0..30 { played.advance() }
  played.obey(:mark(singer))
  for guess in guesses { played.obey(:log(singer, guess)) }
  expect earnings(played) is none

  played.obey(:surface)
  played.obey(:log(singer, right))
  expect earnings(played) == expected
}
