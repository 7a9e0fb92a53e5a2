import ./kit { Kit }
import ./sites { Site }
import ./voyages { sail }

// Returns the cell for the voice that's at this place in CONTACTS.
fn cell(trip: Trip, place: Int, row: Row) -> Finding? {
  column(trip, trip.logbook.voices[place], trip.tick).first_where(finding => finding.row == row)
}

fn stars(trip: Trip) -> List<Row?> {
  trip.logbook.voices.map(voice => best_row(column(trip, voice, trip.tick)))
}

expect rows.size == 21 and rows[0] == 20 and rows[20] == 420
expect row_of(60) == 60 and row_of(70) == 60 and row_of(79) == 60 and row_of(420) == 420

test "a dive finds the depth at which each voice is loudest" {
  expect stars(voyages.dive(15m)) == [80, 100, 340, 380]
  expect stars(sail(:gale_rise, 3, [(0m, voyages.to_the_bottom)], until: 15m))
    == [60, 80, 100, 360, 340]
}

test "a voice is unheard three minutes after the boat reaches a row, and no sooner" {
  expect cell(voyages.dive(8m + 50s), 0, 420) is none
  expect cell(voyages.dive(9m), 0, 420) == Finding { row: 420, tick: 54, loudness: none }
}

test "a row loses its star to a fainter call there" {
  expect stars(voyages.dive(9m))[3] == 420 and stars(voyages.dive(15m))[3] == 380
}

test "a cell is stale once it's over 30 minutes old" {
  found = cell(voyages.dive(15m), 0, 80) else panic("it was heard there")
  expect found.tick == 3 and not found.is_stale(183) and found.is_stale(184)
}

test "the star goes by exact loudness, then to the newer, and never to an unheard cell" {
  older = Finding { row: 40, tick: 1, loudness: 8.0 }
  newer = Finding { row: 60, tick: 2, loudness: 8.0 }
  unheard = Finding { row: 80, tick: 30, loudness: none }
  expect best_row([older, newer, unheard]) == 60 and best_row([unheard, newer, older]) == 60
  expect best_row([Finding { ..older, loudness: 8.001 }, newer]) == 40
  expect best_row([unheard]) is none and best_row([]) is none
}

test "speed, another row and a call each restart the three minutes" {
  drift = Helm { knots: 2, depth: 60 }
  (helm, call, first_unheard) = each<(Helm, F64?, Int)>(
    (drift, none, 18),
    (Helm { knots: 0, depth: 70 }, none, 18),
    (Helm { ..drift, knots: 3 }, none, 29),
    (Helm { ..drift, depth: 50 }, none, 29),
    (drift, 5.0, 28),
  )
  var helms = List.filled(40, drift), calls = List<F64?>.filled(40, none)
  (helms[10], calls[10]) = (helm, call)
  for now in 0..40 {
    found = last_findings(helms[..now + 1], calls[..now + 1])
    expect found.has(Finding { row: 60, tick: now, loudness: none }) == (now >= first_unheard)
  }
}

test "a call is as loud whatever the propeller's noise" {
  // The two boats part by only 30 m in this half minute.
  (slow, fast) = (
    sail(:nursery_bank, 3, [(0m, Helm { knots: 1 })], until: 30s),
    sail(:nursery_bank, 3, [(0m, Helm { knots: 4 })], until: 30s),
  )
  expect fast.noise() > slow.noise() + 3.0
  expect cell(slow, 0, 60) is some(Finding { tick: 3, loudness: some(calm), .. })
    and cell(fast, 0, 60) is some(Finding { tick: 3, loudness: some(masked), .. })
    and calm.is_near(masked, 0.2)
}

test "a cry isn't a call" {
  scared = voyages.run(10, until: 20m)
  cry = scared.logbook.latest(scared.logbook.voices[0]) else panic("it was heard")
  expect cry.is_alarm and cell(scared, 0, 60) is some(calm) and calm.tick < cry.bearing.tick - 5
}

// Keeps one voice's column by hand, as the trip goes on.
type Clerk { voice: Voice, cells: Map<Int, Finding> = Map(), row: Int = 0, waited: Int? = none }

fn Clerk.note(edit self, trip: Trip) {
  (helm, tick) = (trip.boat.actual, trip.tick)
  row = Row(helm.depth / 20 * 20)
  heard = trip.logbook.traces.last_where(
    dot => dot.voice == @voice and dot.bearing.tick == tick and not dot.is_alarm
  )
  @waited = if helm.knots > 2 {
    none
  } else if row == @row and heard is none and @waited is some(seconds) {
    seconds + 10
  } else {
    0
  }

  @row = row
  if heard is some(call) {
    loudness = call.strength + (trip.noise() - trip.ocean.sea_noise)
    @cells[row] = Finding { row, tick, loudness }
  } else if @waited is some(seconds) and seconds >= 180 {
    @cells[row] = Finding { row, tick, loudness: none }
  }
}

// Expects the columns to be the clerks' at every tick, both then and looking back from the end.
fn expect_clerks_columns(take trip: Trip, legs: [(Helm, Int)]) {
  var over = copy trip
  over.obey(:surface)
  var clerks = (over.truth() else panic("it's over")).map(truth => Clerk { voice: truth.voice })
  var pages = List<(Voice, Size, List<Finding>)>()
  for (helm, ticks) in legs {
    trip.obey(:steer(helm))
    for _ in 0..ticks {
      for edit clerk in clerks {
        clerk.note(trip)
        kept = clerk.cells.values().sorted_by(finding => finding.row)
        expect column(trip, clerk.voice, trip.tick) == kept
        pages.push((clerk.voice, trip.tick, kept))
      }

      trip.advance()
    }
  }

  for (voice, tick, kept) in pages { expect column(trip, voice, tick) == kept }
}

test "a column is the one that a clerk would have kept" (
  site: Site,
  seed: u16,
  kit: Kit,
  legs: [(Helm, Bool, u8); 4],
) {
  expect_clerks_columns(
    Trip(site, seed, kit),
    legs.map(((helm, is_slow, ticks)) => {
      (Helm { ..helm, knots: if is_slow { helm.knots % 4 } else { helm.knots } }, Int(ticks % 48))
    }),
  )
}

test "a column is the clerk's where a whale cries out beside a boat that then drifts" {
  var scared = voyages.run(10, until: 10m)
  while not scared.logbook.has_cried_out(scared.logbook.voices[0]) { scared.advance() }
  legs = [(Helm { course: 270 }, 60), (Helm { course: 270, knots: 10 }, scared.tick - 60)]
  expect_clerks_columns(voyages.run(10, until: 0m), legs + [(Helm { knots: 0 }, 40)])
}
