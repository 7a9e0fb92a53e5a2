// The colors, and the drawing tools that the screens share.
import extra/tui { Color, Frame, Style }
import ./geometry { seconds_per_tick }

pub const night = Color.rgb(5, 12, 22)
pub const faint = Color.rgb(44, 66, 88)
pub const quiet = Color.rgb(118, 144, 166)
pub const plain = Color.rgb(214, 228, 238)
pub const sea = Color.rgb(84, 190, 230)
pub const green = Color.rgb(110, 235, 160)
pub const amber = Color.rgb(255, 198, 84)
pub const red = Color.rgb(255, 104, 96)
pub const violet = Color.rgb(160, 126, 230)

pub fn ink(color: Color) -> Style { Style { color, background: night } }

pub fn bold(color: Color) -> Style { Style { color, background: night, bold: true } }

// Returns the color that's this share of the way from one to another.
pub fn mix(from: Color, to: Color, share: F64) -> Color {
  (:rgb(r1, g1, b1), :rgb(r2, g2, b2)) = (from, to) else panic("the palette is all RGB")
  :rgb(mix_part(r1, r2, share), mix_part(g1, g2, share), mix_part(b1, b2, share))
}

fn mix_part(from: u8, to: u8, share: F64) -> u8 {
  u8((F64(from) + (F64(to) - F64(from)) * share.clamp(0.0, 1.0)).to_int_clamped(0, 255))
}

pub fn clear(edit frame: Frame) {
  blank = " ".repeat(frame.columns)
  for row in 0..frame.rows { frame.put(0, row, blank, ink(plain)) }
}

pub data Area { column: Size, row: Size, columns: Size, rows: Size }

// Lets `draw` paint one area of the frame, as if it were a frame of its own.
pub fn within(edit frame: Frame, area: Area, draw: fn(edit Frame)) {
  var inner = Frame.new((area.columns, area.rows))
  clear(edit inner)
  draw(edit inner)
  frame.put_frame(area.column, area.row, inner)
}

// Writes pieces of text one after another, each in its own color.
pub fn write(edit frame: Frame, column: Int, row: Int, pieces: [(Text, Color)]) {
  var at = column
  for (text, color) in pieces {
    frame.put(at, row, text, ink(color))
    at += text.char_count()
  }
}

// Rules off the top row, with a title and a remark.
pub fn heading(edit frame: Frame, title: Str, remark: [(Text, Color)] = []) {
  frame.put(0, 0, "─".repeat(frame.columns), ink(faint))
  frame.put(1, 0, " {title} ", bold(sea))
  write(edit frame, title.char_count() + 3, 0, remark)
}

// Lists pairs of a key and what it does, on the bottom row.
pub fn key_row(edit frame: Frame, keys: [(Str, Str)]) {
  tight = keys.sum(((key, action)) => key.char_count() + action.char_count() + 2)
  gap = if tight + 2 * keys.size <= frame.columns { 3 } else { 1 }
  var at = 1
  for (key, action) in keys {
    write(edit frame, at, frame.rows - 1, [(key, plain), (" {action}", quiet)])
    at += key.char_count() + 1 + action.char_count() + gap
  }
}

// A picture in Braille characters, each of which has two dots across and four down. The dots are
// about as far apart in both directions. A character takes the color of its latest dot.
pub type Dots {
  pub readonly width: Size,
  pub readonly height: Size,
  patterns: List<u8>,
  colors: List<Color>,
}

const dot_bits: [[u8; 2]; 4] = [[0x01, 0x08], [0x02, 0x10], [0x04, 0x20], [0x40, 0x80]]

pub fn Dots.new(columns: Size, rows: Size) -> Dots {
  Dots {
    width: columns * 2,
    height: rows * 4,
    patterns: List.filled(columns * rows, 0),
    colors: List.filled(columns * rows, night),
  }
}

// A dot outside the picture is left out.
pub fn Dots.plot(edit self, x: Int, y: Int, color: Color) {
  if not (0 <= x < @width and 0 <= y < @height) { return }
  cell = y / 4 * (@width / 2) + x / 2
  @patterns[cell] |= dot_bits[y % 4][x % 2]
  @colors[cell] = color
}

// `background` gives the color behind each row of characters.
pub fn Dots.show(self, edit frame: Frame, column: Int, row: Int, background: fn(Int) -> Color) {
  columns = @width / 2
  for down in 0..@height / 4 {
    behind = background(down)
    for across in 0..columns {
      cell = down * columns + across
      glyph = if @patterns[cell] == 0 { ' ' } else { braille(@patterns[cell]) }
      style = Style { color: @colors[cell], background: behind }
      frame.put(column + across, row + down, "{glyph}", style)
    }
  }
}

fn braille(pattern: u8) -> Char {
  Char.of(0x2800 + u32(pattern)) else panic("it's a character")
}

pub fn compass(degrees: F64) -> Text { "{(degrees.round().to_int_clamped() % 360).zero_pad(3)}°" }

pub fn bars(decibels: F64) -> Str {
  ["▂", "▂▄", "▂▄▆", "▂▄▆█"][(decibels / 7.0).to_int_clamped(0, 3)]
}

pub fn kilometers(meters: F64) -> Text {
  (meters / 1000.0).to_fixed(if meters < 9950.0 { 1 } else { 0 })
}

pub fn hours_and_minutes(ticks: Int) -> Text {
  minutes = ticks * seconds_per_tick / 60
  "{minutes / 60}:{(minutes % 60).zero_pad(2)}"
}

// Says how far a replay has got, as in "0:10 of 0:15".
pub fn time_of(tick: Int, last_tick: Int) -> List<(Text, Color)> {
  [("{hours_and_minutes(tick)} ", plain), ("of {hours_and_minutes(last_tick)}", quiet)]
}

pub fn dollars(amount: Int) -> Text { "${amount.with_commas()}" }

test "dots make Braille characters, and those outside are left out" {
  var dots = Dots(2, 1), frame = Frame.new((2, 1))
  for (x, y) in [(0, 0), (1, 3), (2, 1), (4, 0), (-1, 0), (0, 4)] { dots.plot(x, y, plain) }
  dots.show(edit frame, 0, 0, _ => night)
  expect frame.text().trim() == "⢁⠂"
}

expect compass(359.7) == "000°" and compass(45.2) == "045°"
expect kilometers(1240.0) == "1.2" and kilometers(12_400.0) == "12"
expect hours_and_minutes(390) == "1:05"
