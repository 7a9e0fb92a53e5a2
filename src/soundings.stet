// What the crew has learned of a voice at each depth. It's worked out from the logbook's traces and
// the boat's own movements, so it gives nothing away, and a save needs nothing more to restore it.
import ./boat { Depth, Helm, deepest, shallowest }
import ./geometry { ticks_per_minute }
import ./sources { Voice }
import ./trip { Trip }

pub const row_height = 20
pub const row_count = (deepest - shallowest) / row_height + 1

// A row is named by its depth.
pub type Row = Int where shallowest <= it <= deepest and it % row_height == 0

pub const rows: List<Row> = List.filled_by(row_count, index => Row(shallowest + index * row_height))

// A voice counts as unheard on a row after drifting there for this long.
const patience = 3 * ticks_per_minute

const stale_after = 30 * ticks_per_minute

// Something that was learned on a row. `loudness` is a call's, in decibels above the sea's noise,
// or none if the voice went unheard.
pub data Finding { row: Row, tick: Size, loudness: F64? }

pub fn Finding.is_stale(self, now: Size) -> Bool { now - @tick > stale_after }

// Returns the row that's at or just above a depth.
pub fn row_of(depth: Depth) -> Row { depth - depth % row_height }

// Returns the row that's this many further down, and stops at the ends.
pub fn moved(row: Row, places: Int) -> Row {
  (row + places * row_height).clamp(shallowest, deepest)
}

// Returns the last thing that had been learned of a voice by the tick `now`, for each row where
// anything had been.
pub fn column(trip: Trip, voice: Voice, now: Size) -> List<Finding> {
  last_findings(trip.helms[..now + 1], calm_calls(trip, voice, now))
}

// Returns the loudness of the voice's call at each tick, or none where no calm call was heard.
fn calm_calls(trip: Trip, voice: Voice, now: Size) -> List<F64?> {
  var calls = List<F64?>.filled(now + 1, none)
  for heard in trip.logbook.traces {
    tick = heard.bearing.tick
    if heard.voice == voice and not heard.is_alarm and tick <= now {
      calls[tick] = heard.strength + (trip.noise_at(trip.helms[tick].knots) - trip.ocean.sea_noise)
    }
  }

  calls
}

// `helms` and `calls` each have an item for every tick.
fn last_findings(helms: [Helm], calls: [F64?]) -> List<Finding> {
  rows.filter_map(row => last_finding(helms, calls, row))
}

fn last_finding(helms: [Helm], calls: [F64?], row: Row) -> Finding? {
  for tick in reverse 0..helms.size {
    if row_of(helms[tick].depth) != row { continue }
    if calls[tick] is some(loudness) { return Finding { row, tick, loudness } }
    if has_waited_in_vain(helms, calls, tick) { return Finding { row, tick, loudness: none } }
  }

  none
}

fn has_waited_in_vain(helms: [Helm], calls: [F64?], tick: Size) -> Bool {
  start = Size.of(tick - patience) else return false
  row = row_of(helms[tick].depth)
  helms[start..tick + 1].all(helm => helm.is_drifting() and row_of(helm.depth) == row)
    and calls[start + 1..tick + 1].all(call => call is none)
}

// Returns the row of a column's loudest call, and of the newer if they tie.
pub fn best_row(findings: [Finding]) -> Row? {
  calls = findings.filter_map(finding => (try finding.loudness, finding.tick, finding.row))
  (try calls.max_by(((loudness, tick, _)) => (loudness, tick))).2
}
