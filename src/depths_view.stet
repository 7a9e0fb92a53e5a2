// The DEPTHS page. On the left is what was heard at each depth, and on the right, lined up with it,
// is what would be heard from the cursor's.
import extra/term_ui as ui
import extra/tui { Color, Frame, Style }
import ./boat { Boat, deepest, shallowest }
import ./depths_controls { DepthsControls }
import ./paint { Area, ink }
import ./replay { Choice, Replay }
import ./soundings { Finding, Row, row_count, row_height }
import ./sources { Species, Voice }
import ./station { Station }
import ./trip { Trip }
import ./water_view { Section, Vantage }

// The room for the boat's mark and the depths, and the most that a voice's whole name needs.
const label_columns = 9
const widest_column = 16

const highlight = paint.mix(paint.night, paint.faint, 0.6)

// The trip as it stood at `tick`, when the boat was `boat`. Each of the voices has a column.
type Page {
  trip: read Trip,
  tick: Size,
  boat: Boat,
  voices: [Voice],
  selected: Voice?,
  cursor: Row,
  // The selected source's true distance and depth, which only a replay has.
  place: (F64, F64)? = none,
}

pub fn handle_keys(edit owner: any DepthsControls) {
  if ui.is_pressed(:up) { owner.move_cursor(-1) }
  if ui.is_pressed(:down) { owner.move_cursor(1) }
  if ui.is_pressed(:tab) { owner.select_next(1) }
  if ui.is_pressed(:tab, mods: :shift) { owner.select_next(-1) }
  if ui.is_pressed(:char('v')) or ui.is_pressed(:escape) { owner.close_depths() }
}

pub fn draw_for_station(edit frame: Frame, station: Station, cursor: Row) {
  trip = station.trip
  voices = trip.logbook.voices
  page = Page { trip, tick: trip.tick, boat: trip.boat, voices, selected: station.selected, cursor }
  draw(edit frame, page, water_view.legend(page.species()), [("★ loudest  – unheard", paint.quiet)])
}

pub fn draw_for_replay(edit frame: Frame, replay: Replay, choice: Choice) {
  (trip, tick, truth) = (replay.trip, replay.tick, replay.truths[choice.source])
  boat = trip.boat_at(tick)
  range = boat.position.distance_to(truth.path[tick].position)
  depth = truth.activity[tick].depth
  voices = replay.truths.map(source => source.voice)
  page = Page {
    trip,
    tick,
    boat,
    voices,
    selected: truth.voice,
    cursor: choice.cursor,
    place: (range, depth),
  }

  caption: List<(Text, Color)> = [
    ("{paint.kilometers(range)} km, {depth.to_fixed(0)} m deep, ", paint.plain),
    ("{replay.hearing(truth).text} ", paint.amber),
  ]

  draw(edit frame, page, caption, paint.time_of(tick, trip.tick))
}

// The caption goes over the picture, and the remark under the columns.
fn draw(edit frame: Frame, page: Page, caption: [(Text, Color)], remark: [(Text, Color)]) {
  // Each depth is in the middle of its own stretch of the picture, which a tall terminal enlarges.
  section = Section {
    top: shallowest - row_height / 2,
    bottom: deepest + row_height / 2,
    rows: (frame.rows - 3) / row_count * row_count,
  }

  half = frame.columns / 2
  paint.heading(edit frame, "DEPTHS")
  draw_labels(edit frame, page, section, half)
  for index, voice in page.voices {
    width = min((half - label_columns) / page.voices.size, widest_column)
    draw_column(edit frame, page, section, voice, label_columns + index * width, width)
  }

  picture = Area { column: half, row: 1, columns: frame.columns - half, rows: section.rows + 1 }
  paint.write(edit frame, half + 1, 0, [(" ", paint.quiet)] + caption)
  paint.within(edit frame, picture, (edit panel) => {
    vantage = Vantage.at(page.trip, page.boat, page.cursor)
    water_view.draw_picture(edit panel, vantage, page.species(), section)
    if page.place is some((range, depth)) {
      water_view.mark_place(edit panel, section, range, depth)
    }
  })

  voice =
    page.selected else return frame.put(1, picture.rows, "Nothing heard yet", ink(paint.quiet))
  frame.put(0, picture.rows, page.name(voice), paint.bold(paint.amber))
  paint.write(edit frame, widest_column + 1, picture.rows, remark)
}

fn Page.species(self) -> Species { water_view.pictured_species(@selected) }

fn line_of(row: Row, section: Section) -> Int { 1 + section.row_at(F64(row)) }

// The cursor's row is shaded.
fn Page.ink(self, row: Row, color: Color) -> Style {
  Style { color, background: if row == @cursor { highlight } else { paint.night } }
}

fn Page.name(self, voice: Voice) -> Text {
  mark = if @selected == voice { "▸" } else { " " }
  "{mark}{@trip.logbook.letter(voice) else '·'} {voice.species.title}"
}

fn draw_labels(edit frame: Frame, page: Page, section: Section, width: Size) {
  for row in soundings.rows {
    has_boat = row == soundings.row_of(page.boat.actual.depth)
    label = (if has_boat { "boat" } else { "    " }) + "{row}".pad_start(4)
    color = if has_boat or row == page.cursor { paint.plain } else { paint.quiet }
    frame.put(0, line_of(row, section), label.pad_end(width), page.ink(row, color))
  }
}

fn draw_column(
  edit frame: Frame,
  page: Page,
  section: Section,
  voice: Voice,
  left: Int,
  width: Size,
) {
  is_selected = page.selected == voice
  title = page.name(voice).pad_end(width).char_list()[..width].map(char => "{char}").join("")
  frame.put(left, 0, title, if is_selected { paint.bold(paint.amber) } else { ink(paint.plain) })

  findings = soundings.column(page.trip, voice, page.tick)
  best = soundings.best_row(findings)
  for finding in findings {
    color = if is_selected { paint.amber } else { paint.green }
    style = page.ink(finding.row, color)
    frame.put(
      left + 1,
      line_of(finding.row, section),
      cell_text(finding, finding.row == best),
      if finding.is_stale(page.tick) { dimmed(style) } else { style },
    )
  }
}

fn cell_text(finding: Finding, is_best: Bool) -> Text {
  loudness = finding.loudness else return "–"
  paint.bars(loudness) + if is_best { "★" } else { "" }
}

// Some terminals have no colors, and some can't dim, so this does both.
fn dimmed(style: Style) -> Style {
  Style { ..style, color: paint.mix(paint.night, style.color, 0.65), dim: true }
}
