// What an expedition earns, in dollars.
import ./geometry { Track, ticks_per_minute }
import ./sources { Voice }
import ./trip { Trip, Truth }

pub const track_grant = 1500
pub const recording_grant = 1500

// A track earns the whole grant if it's within the first of these, in meters, and nothing beyond
// the second.
pub const exact_error = 150
pub const useless_error = 1500

// A track is judged where it was logged and this much later, so its course and speed count too.
pub const look_ahead = 10 * ticks_per_minute

pub type Fee = Int where 0 <= it <= track_grant + recording_grant

// How the crew did with one source. `error` is in meters, and is none if no track was logged.
pub data Mark { voice: Voice, error: Size?, is_recorded: Bool, was_disturbed: Bool }

pub fn track_fee(error: Size) -> Int {
  claim if error <= 150 { result == 1500 }
  claim if error >= 1500 { result == 0 }

  // In between it falls evenly, and is rounded up to a whole dollar.
  claim if 150 <= error <= 1500 { 0 <= 1350 * result - 1500 * (1500 - error) < 1350 }

  missed = error.clamp(exact_error, useless_error) - exact_error
  track_grant - track_grant * missed / (useless_error - exact_error)
}

// A disturbed whale pays half for its track, and nothing for a recording.
pub fn Mark.fee(self) -> Fee {
  claim if @voice.species is :freighter or (@error is none and not @is_recorded) { result == 0 }
  claim if @voice.species is not :freighter and @is_recorded and not @was_disturbed {
    result >= 1500
  }

  claim if @voice.species is not :freighter {
    track = if @error is some(error) { track_fee(error) } else { 0 }
    result == if @was_disturbed { track / 2 } else if @is_recorded { track + 1500 } else { track }
  }

  if not @voice.species.is_whale() { return 0 }
  for_track = if @error is some(error) { track_fee(error) } else { 0 }
  if @was_disturbed { return for_track / 2 }
  for_track + if @is_recorded { recording_grant } else { 0 }
}

pub proof fn a_better_track_never_earns_less(mark: Mark, better: Size, worse: Size) {
  require better <= worse

  claim Mark { ..mark, error: better }.fee() >= Mark { ..mark, error: worse }.fee()
}

pub proof fn disturbing_never_earns_more(mark: Mark) {
  claim Mark { ..mark, was_disturbed: true }.fee() <= Mark { ..mark, was_disturbed: false }.fee()
}

// Compares a logged track with the course and speed that the source had just then.
pub fn error_of(guess: Track, truth: Truth) -> Size {
  real = truth.path[guess.tick]
  later = guess.tick + look_ahead
  now_off = guess.position.distance_to(real.position)
  later_off = guess.at(later).distance_to(real.at(later))
  ((now_off + later_off) / 2.0).round().to_int_clamped(0, Size.largest())
}

pub fn mark_for(finished: Trip, truth: Truth) -> Mark {
  // A source is judged by its own recording, its own fright and the last track logged for it.
  claim result.voice == truth.voice and result.was_disturbed == truth.was_disturbed
  claim result.is_recorded == finished.has_recorded(truth.voice)
  claim if finished.logbook.contact(truth.voice)?.logged.last() is some(last) {
    result.error == error_of(last, truth)
  } else {
    result.error is none
  }

  guess = finished.logbook.contact(truth.voice)?.logged.last()
  Mark {
    voice: truth.voice,
    error: guess.map(track => error_of(track, truth)),
    is_recorded: finished.has_recorded(truth.voice),
    was_disturbed: truth.was_disturbed,
  }
}

// Returns none until the trip is over.
pub fn earnings(finished: Trip) -> Size? {
  // Every source's fee is counted, once.
  claim (result is not none) == finished.is_over
  claim if finished.truth() is some(truths) {
    result == truths.sum(truth => Int(mark_for(finished, truth).fee()))
  }

  (try finished.truth()).sum(truth => Int(mark_for(finished, truth).fee()))
}
