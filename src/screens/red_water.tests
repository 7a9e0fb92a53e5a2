// The red in WATER's and DEPTHS' pictures, at 80 by 24.
import extra/tui { Frame }
import ../boat { Helm }
import ../paint
import ../readback { Cell }
import ../voyages { sail, sail_on }
import ./player { Player }

fn is_red(cell: Cell) -> Bool { cell.char != ' ' and cell.color == paint.red }

// Returns the red characters on a row of a picture, by their distance from the boat's column.
fn reds_in(row: [Cell]) -> List<Int> {
  List.filled_by(row.size, place => place).filter(place => is_red(row[place]))
}

// Returns the characters of WATER's picture at 80 by 24, each row with the boat's column first.
fn water_in(frame: Frame) -> List<List<Cell>> {
  readback.cells(frame)[14..21].map(row => copy row[12..39])
}

// Returns a row of DEPTHS' picture at 80 by 24, with the boat's column first.
fn depths_row(frame: Frame, depth: Int) -> List<Cell> {
  copy readback.cells(frame)[depth / 20][48..79]
}

fn is_red_beside_boat(frame: Frame) -> Bool {
  water_in(frame).any(row => row[0].char == '►' and is_red(row[1]))
}

test "WATER shows red beside the boat at 4 knots, and none while it drifts" {
  var player = Player.aboard(voyages.run(4, until: 2m))
  expect is_red_beside_boat(player.frame())
  _ = player.press("s")
  expect player.wait(20).contains("Battery 2:57")
  expect not water_in(player.frame()).any(row => row.any(is_red))
  expect player.press(" w").contains("PAUSED") and is_red_beside_boat(player.frame())
}

test "at 4 knots, WATER is red on each row that has water within 150 m" {
  (knots, rows) = each<(boat.Knots, Int)>((4, 4), (2, 0))
  helm = Helm { course: 270, knots }
  var player = Player.aboard(sail(:nursery_bank, 3, [(0m, helm)], until: 5m))
  for index, row in water_in(player.frame()) {
    expect reds_in(row) == if index < rows { [1] } else { [] }
  }
}

test "WATER's red reaches as far as the propeller disturbs" {
  helm = Helm { course: 300, knots: 8, depth: 100 }
  var player = Player.aboard(sail(:two_waters, 2, [(0m, helm)], until: 12m))
  row = water_in(player.frame())[1]
  expect row[0].char == '►' and reds_in(row) == [1, 2, 3, 4, 5, 6, 7]
}

test "DEPTHS' red reaches as far as the propeller disturbs" {
  helm = Helm { course: 90, knots: 8, depth: 60 }
  var player = Player.aboard(sail(:two_waters, 6, [(0m, helm)], until: 14m), pressing: "v")
  row = depths_row(player.frame(), 60)
  expect row[0].char == '►' and [1, 2, 4, 5, 6].all(place => is_red(row[place]))
  expect row[7].char != ' ' and not is_red(row[7])
}

test "water that's out of hearing is red where the propeller disturbs a whale" {
  helm = Helm { course: 210, knots: 10, depth: 320 }
  var trip = sail(:ice_edge, 5, [(0m, helm)], until: 7m - 10s)
  var player = Player.aboard(trip)
  expect is_red(water_in(player.frame())[3][12])
  _ = player.press("v")
  expect is_red(depths_row(player.frame(), 240)[14])

  sail_on(edit trip, until: 7m + 30s)
  trip.obey(:surface)
  truths = trip.truth() else panic("it's over")
  expect truths.any(truth => truth.voice.species is :blue and truth.was_disturbed)
}

test "the replay's ◆ stays green in red water" {
  var player = Player.after_a_charge()
  _ = player.press("ey")
  _ = player.wait(25)
  _ = player.press("v")
  expect depths_row(player.frame(), 20)[6] == Cell { char: '◆', color: paint.green }
  _ = player.press("\t")
  expect depths_row(player.frame(), 20)[6] == Cell { char: '⢕', color: paint.red }
}
