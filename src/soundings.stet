// What the crew has learned of a voice at each depth. It's worked out from the logbook's traces and
// the boat's own movements, so it gives nothing away, and a save needs nothing more to restore it.
import ./boat { Depth, Helm, deepest, shallowest }
import ./geometry { ticks_per_minute }
import ./sources { Voice }
import ./trip { Trip }

pub const row_height = 20
pub const row_count = (deepest - shallowest) / row_height + 1

// A row is named by its depth.
pub type Row = Int where shallowest <= it <= deepest and it % row_height == 0

pub const rows: List<Row> = List.filled_by(row_count, index => Row(shallowest + index * row_height))

// A voice counts as unheard on a row after drifting there for this long.
const patience = 3 * ticks_per_minute

const stale_after = 30 * ticks_per_minute

// Something that was learned on a row. `loudness` is a call's, in decibels above the sea's noise,
// or none if the voice went unheard.
pub data Finding { row: Row, tick: Size, loudness: F64? }

pub fn Finding.is_stale(self, now: Size) -> Bool {
  claim result == ((now - @tick) * geometry.seconds_per_tick > 30 * 60)

  now - @tick > stale_after
}

// Returns the row that's at or just above a depth.
pub fn row_of(depth: Depth) -> Row {
  claim result % 20 == 0 and result <= depth < result + 20

  depth - depth % row_height
}

// Returns the row that's this many further down, and stops at the ends.
pub fn moved(row: Row, places: Int) -> Row {
  (row + places * row_height).clamp(shallowest, deepest)
}

// Returns the last thing that had been learned of a voice by the tick `now`, for each row where
// anything had been.
pub fn column(trip: Trip, voice: Voice, now: Size) -> List<Finding> {
  last_findings(trip.helms[..now + 1], calm_calls(trip, voice, now))
}

// Returns the loudness of the voice's call at each tick, or none where no calm call was heard.
fn calm_calls(trip: Trip, voice: Voice, now: Size) -> List<F64?> {
  claim result.size == now + 1
  claim every tick, call in result {
    (call is not none) == any heard in trip.logbook.traces {
      heard.voice == voice and not heard.is_alarm and heard.bearing.tick == tick
    }
  }

  var calls = List<F64?>.filled(now + 1, none)
  for heard in trip.logbook.traces {
    tick = heard.bearing.tick
    if heard.voice == voice and not heard.is_alarm and tick <= now {
      calls[tick] = heard.strength + (trip.noise_at(trip.helms[tick].knots) - trip.ocean.sea_noise)
    }
  }

  calls
}

// `helms` and `calls` each have an item for every tick.
fn last_findings(helms: [Helm], calls: [F64?]) -> List<Finding> {
  require helms.size == calls.size

  // No row is left out, and nothing else is put in.
  claim every row: Row {
    if last_finding(helms, calls, row) is some(found) {
      any finding in result { identical(finding, found) }
    }
  }

  claim every finding in result {
    identical(last_finding(helms, calls, finding.row), some(finding))
  }

  rows.filter_map(row => last_finding(helms, calls, row))
}

// At this tick the boat is on the row, and it either hears the voice or has drifted there for three
// minutes without hearing it.
spec fn teaches(helms: [Helm], calls: [F64?], row: Int, tick: Int) -> Bool {
  row <= helms[tick].depth < row + 20
    and (calls[tick] is not none
      or (tick >= 18
        and every at in tick - 18..=tick {
          helms[at].knots <= 2 and row <= helms[at].depth < row + 20
        }
        and every at in tick - 17..=tick { calls[at] is none }))
}

fn last_finding(helms: [Helm], calls: [F64?], row: Row) -> Finding? {
  require helms.size == calls.size

  // It's the newest thing that was learned on that row, and is none only if nothing was.
  claim if result is some(found) {
    found.row == row
      and found.tick < helms.size
      and teaches(helms, calls, row, found.tick)
      and identical(found.loudness, calls[found.tick])
  }

  claim every tick in 0..helms.size {
    if teaches(helms, calls, row, tick) { result is some(found) and found.tick >= tick }
  }

  for tick in reverse 0..helms.size {
    if row_of(helms[tick].depth) != row { continue }
    if calls[tick] is some(loudness) { return Finding { row, tick, loudness } }
    if has_waited_in_vain(helms, calls, tick) { return Finding { row, tick, loudness: none } }
  }

  none
}

fn has_waited_in_vain(helms: [Helm], calls: [F64?], tick: Size) -> Bool {
  start = Size.of(tick - patience) else return false
  row = row_of(helms[tick].depth)
  helms[start..tick + 1].all(helm => helm.is_drifting() and row_of(helm.depth) == row)
    and calls[start + 1..tick + 1].all(call => call is none)
}

// Returns the row of a column's loudest call, and of the newer if they tie.
pub fn best_row(findings: [Finding]) -> Row? {
  claim (result is none) == every finding in findings { finding.loudness is none }
  claim if result is some(row) {
    any best in findings {
      best.row == row and best.loudness is some(loudest) and every other in findings {
        if other.loudness is some(loudness) {
          not (loudness > loudest) and not (loudness == loudest and other.tick > best.tick)
        }
      }
    }
  }

  calls = findings.filter_map(finding => (try finding.loudness, finding.tick, finding.row))
  (try calls.max_by(((loudness, tick, _)) => (loudness, tick))).2
}
