// Helpers that read a drawn frame back, as a player sees it.
import extra/tui { Color, Frame }

pub data Cell { char: Char, color: Color }

// Returns the characters, a row at a time.
pub fn cells(frame: Frame) -> List<List<Cell>> {
  frame.runs().map(runs => {
    var row =
      runs.flat_map(run => run.text.char_list().map(char => Cell { char, color: run.style.color }))
    row.grow_to(frame.columns, Cell { char: ' ', color: :usual })
    row
  })
}

// Returns the Braille dots, counted across and down from the character at `left` and `top`.
pub fn dots(frame: Frame, left: Int, top: Int) -> Set<(Int, Int)> {
  var found = Set<(Int, Int)>()
  for row, line in frame.text().lines() {
    for column, char in line.char_list() {
      if char is not '⠁'..='⣿' { continue }
      for bit, (x, y) in [(0, 0), (0, 1), (0, 2), (1, 0), (1, 1), (1, 2), (0, 3), (1, 3)] {
        if ((Int(char) >> bit) & 1) == 1 {
          found.add(((column - left) * 2 + x, (row - top) * 4 + y))
        }
      }
    }
  }

  found
}

// Returns the color behind one character.
pub fn background(frame: Frame, column: Int, row: Int) -> Color {
  frame.runs()[row].flat_map(run => run.text.char_list().map(_ => run.style.background))[column]
}

// Returns the columns of DEPTHS at 80 by 24, each as its cells from the top, like "60 ▂▄, 80 ▂★".
pub fn depths_columns(frame: Frame) -> List<Text> {
  lines = cells(frame).map(row => row.map(cell => "{cell.char}"))
  var columns = List<Text>()
  for left in 9..40 {
    if lines[0][left] is not "·" | "A" | "B" { continue }
    var filled = List<Text>()
    for line in lines[1..22] {
      text = line[left..left + 5].join("")
      if not text.is_blank() { filled.push("{line[5..8].join("").trim()} {text.trim()}") }
    }

    columns.push(filled.join(", "))
  }

  columns
}

// Returns the depth of each row of DEPTHS that has this text.
pub fn depths_with(screen: Str, text: Str) -> List<Int> {
  screen.lines()[1..22]
    .filter(line => line.contains(text))
    .map(line => line[4..8].trim().to_int() else panic("the row has no depth"))
}
