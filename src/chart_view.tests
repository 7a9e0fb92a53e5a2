import ./boat { Helm }
import ./readback
import ./voyages { after, stages }

// Returns the column and the row of a place, or none if it's off the chart.
fn cell_of(place: Point, take chart: Chart, size: (Int, Int)) -> (Int, Int)? {
  var frame = Frame.new(size)
  chart.label(place, "#", paint.plain)
  chart.show(edit frame)
  for row, line in frame.text().lines() {
    if line.char_list().find('#') is some(column) { return (column, row) }
  }

  none
}

// The violet on the chart has to be just where the tracks that fit are now.
fn expect_all_that_fits(station: Station, size: (Int, Int)) {
  var frame = Frame.new(size)
  draw(edit frame, station)
  found = station.fit else panic("there are enough bearings")
  chart = Chart.around(places_to_show(station), size.0, size.1 - 1)
  var due = Set<(Int, Int)>()
  for candidate in found.candidates {
    if not found.is_plausible(candidate) { continue }
    cell = cell_of(candidate.track.at(station.trip.tick), chart, size)
    due.add(cell else panic("the track at {candidate.distance} m is off the chart"))
  }

  for row, cells in readback.cells(frame) {
    for column, cell in cells {
      // The guess, the boat and its wake are drawn on top.
      is_covered = [paint.amber, paint.plain, wake_color].has(cell.color)
      if not is_covered {
        expect (cell.color == paint.violet) == due.has((column, row))
      }
    }
  }
}

test "the chart shows every position that fits, and no other" {
  expect_all_that_fits(after(each(1..7), each(stages)), each((40, 13), (80, 38)))
}

test "the chart still shows every position that fits after the contact has faded" {
  faded = (Helm { depth: 240 }, each(5, 30))
  expect_all_that_fits(after(each(1..7), [(Helm {}, each(2, 12)), faded]), each((40, 13), (80, 38)))
}
