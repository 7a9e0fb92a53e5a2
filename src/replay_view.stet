// The screen after a trip: the true paths beside the guesses, and what each whale paid.
import extra/term_ui as ui
import extra/tui { Color, Frame }
import ./chart { Chart }
import ./depths_view
import ./geometry { Point }
import ./paint { Area, dollars, ink }
import ./pay { Mark, look_ahead }
import ./replay { Replay }
import ./trip { Truth }
import ./sources

const depths_keys = [
  ("↑↓", "choose a depth"),
  ("←→", "step"),
  ("Tab", "pick a source"),
  ("Esc", "back"),
  ("?", "help"),
]

// The map doesn't widen for a guess that's more than this many meters from the truth.
const reach = 30_000.0

const report_columns = 30
const old_guess = Color.rgb(130, 100, 50)
const ship = Color.rgb(84, 92, 104)

pub fn handle_keys(edit replay: Replay) {
  claim identical(replay.trip, (old replay).trip)

  if ui.is_pressed(:left) { replay.skip(-5) }
  if ui.is_pressed(:right) { replay.skip(5) }
  if replay.choice is not none { return depths_view.handle_keys(edit replay) }
  if ui.is_pressed(:char(' ')) { replay.toggle() }
  if ui.is_pressed(:char('v')) { replay.open_depths() }
}

// `leaving` says what Enter does.
pub fn draw(edit frame: Frame, replay: Replay, leaving: Str) {
  if replay.choice is some(choice) {
    depths_view.draw_for_replay(edit frame, replay, choice)
    return paint.key_row(edit frame, depths_keys)
  }

  frame.put(1, 0, replay.trip.site.title, paint.bold(paint.plain))
  paint.write(edit frame, 19, 0, paint.time_of(replay.tick, replay.trip.tick))

  map = Area {
    column: 0,
    row: 1,
    columns: frame.columns - report_columns - 1,
    rows: frame.rows - 2,
  }

  report = Area { ..map, column: map.columns + 1, columns: report_columns }
  paint.within(edit frame, map, (edit panel) => draw_map(edit panel, replay))
  paint.within(edit frame, report, (edit panel) => draw_report(edit panel, replay))
  paint.key_row(edit frame, [
    ("Space", "play or pause"),
    ("←→", "step"),
    ("v", "depths"),
    ("Enter", leaving),
    ("q", "quit"),
  ])
}

fn draw_map(edit frame: Frame, replay: Replay) {
  paint.heading(edit frame, "REPLAY", [
    ("⠒ truth ", paint.green),
    ("⠒ your guess ", paint.amber),
    ("⠒ boat ", paint.sea),
  ])

  var chart = Chart.around(places_to_show(replay), frame.columns, frame.rows - 1)
  for place in replay.trip.wake[..replay.tick + 1] { chart.plot(place, paint.sea) }
  for truth in replay.truths { draw_truth(edit chart, replay, truth) }
  for truth in replay.truths { draw_guesses(edit chart, replay, truth) }
  chart.label(replay.trip.wake[replay.tick], "◆", paint.plain)
  chart.show(edit frame, if is_a_guess_off(chart, replay) { "off chart" } else { "" })
}

// A ship's path is left out, since it's long enough to shrink everything else.
fn places_to_show(replay: Replay) -> List<Point> {
  whales = replay.truths.filter(truth => truth.voice.species.is_whale())
  replay.trip.wake
    + whales.flat_map(truth => truth.path.map(track => track.position))
    + replay.truths.filter_map(truth => guess_within_reach(replay, truth))
}

// Returns where the last track for this source was logged, unless that was far from the truth.
fn guess_within_reach(replay: Replay, truth: Truth) -> Point? {
  guess = try replay.trip.logbook.contact(truth.voice)?.logged.last()
  miss = guess.position.distance_to(truth.path[guess.tick].position)
  if miss <= reach { guess.position } else { none }
}

fn is_a_guess_off(chart: Chart, replay: Replay) -> Bool {
  guesses = replay.trip.logbook.contacts.flat_map(contact => contact.logged)
  guesses.any(guess => guess.tick <= replay.tick and not chart.is_in_view(guess.position))
}

fn letter_of(replay: Replay, truth: Truth) -> Text {
  "{replay.trip.logbook.letter(truth.voice) else '?'}"
}

fn draw_truth(edit chart: Chart, replay: Replay, truth: Truth) {
  usual = if truth.voice.species.is_whale() { paint.green } else { ship }
  for track in truth.path[..replay.tick + 1] {
    is_fleeing = truth.voice.species.is_whale() and track.knots() > sources.flight_knots - 0.1
    chart.plot(track.position, if is_fleeing { paint.red } else { usual })
  }

  chart.label(truth.path[replay.tick].position, letter_of(replay, truth), usual)
}

// A guess appears when it was logged. It's solid as far ahead as it's judged, and the latest one
// goes on in dots to show how it would have fared.
fn draw_guesses(edit chart: Chart, replay: Replay, truth: Truth) {
  contact = replay.trip.logbook.contact(truth.voice) else return
  shown = contact.logged.filter(guess => guess.tick <= replay.tick)
  for index, guess in shown {
    color = if index == shown.size - 1 { paint.amber } else { old_guess }
    chart.line(guess.at(guess.tick - 2 * look_ahead), guess.at(guess.tick + look_ahead), color)
  }

  latest = shown.last() else return
  chart.line(latest.position, latest.at(replay.tick), paint.amber, spacing: 3.0)
  chart.line(latest.position, truth.path[latest.tick].position, paint.quiet, spacing: 2.0)
  chart.label(latest.position, letter_of(replay, truth).lower_ascii(), paint.amber)
}

fn draw_report(edit frame: Frame, replay: Replay) {
  paint.heading(edit frame, "REPORT")
  for index, truth in replay.truths {
    row = 2 + 3 * index
    mark = pay.mark_for(replay.trip, truth)
    frame.put(1, row, "{letter_of(replay, truth)} {truth.voice.species.title}", ink(paint.plain))
    draw_amount(edit frame, row, mark.fee())
    paint.write(edit frame, 3, row + 1, remarks(mark))
  }

  total_row = 2 + 3 * replay.truths.size
  frame.put(1, total_row, "Funding earned", paint.bold(paint.plain))
  draw_amount(edit frame, total_row, replay.earnings())
}

fn draw_amount(edit frame: Frame, row: Int, amount: Int) {
  color = if amount > 0 { paint.green } else { paint.quiet }
  frame.put(frame.columns - 9, row, dollars(amount).pad_start(8), paint.bold(color))
}

fn remarks(mark: Mark) -> List<(Text, Color)> {
  if not mark.voice.species.is_whale() { return [("not a whale", paint.quiet)] }
  track: (Text, Color) = match mark.error {
    none => ("no track", paint.quiet)
    some(meters) if meters < 1000 => ("{meters} m off", paint.amber)
    some(meters) => ("{paint.kilometers(F64(meters))} km off", paint.amber)
  }

  if mark.was_disturbed { return [track, (", disturbed", paint.red)] }
  if mark.is_recorded { [track, (", recorded", paint.green)] } else { [track] }
}
