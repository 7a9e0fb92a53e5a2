// The screen between trips: the season so far, the next briefing, and the equipment for sale.
import extra/term_ui as ui
import extra/tui { Frame, Run }
import ./app { App }
import ./kit { Gear, top_grade }
import ./paint { Area, dollars, ink }
import ./season { Season }
import ./sites { Site }

// The page is this size, and sits in the middle of a larger terminal.
const page_columns = 78
const page_rows = 23

const whale = [
  `        ___.------.____            _ `,
  `   _.-''               ''--..___.-' /`,
  ` <__  o                      ___    \`,
  `    ''--...__  \  \___...--''   '-._/`,
  `             ''-\_/                  `,
]

fn keys_for(season: Season) -> List<(Str, Str)> {
  claim result.has(("r", "last replay")) == (season.last_trip is not none)

  var keys: List<(Str, Str)> = if season.next_site() is none {
    [("n", "start a new season")]
  } else {
    [("Enter", "dive"), ("1-3", "buy"), ("?", "how to play")]
  }

  if season.last_trip is not none { keys.push(("r", "last replay")) }
  keys.push(("q", "quit"))
  keys
}

pub fn handle_keys(edit app: App) {
  proved require app.scene is :in_port(_)

  claim app.follows(old app)

  if ui.is_pressed(:char('r')) { return app.rewatch() }
  if app.season.next_site() is none {
    if ui.is_pressed(:char('n')) { app.start_next_season() }
    return
  }

  for index, gear in Gear.all {
    if ui.is_pressed(:char(Char(u8('1' + index)))) { app.buy(gear) }
  }

  if ui.is_pressed(:enter) { app.dive() }
}

pub fn draw(edit frame: Frame, season: Season, notice: Str) {
  page = Area {
    column: (frame.columns - page_columns) / 2,
    row: (frame.rows - 1 - page_rows) / 2,
    columns: page_columns,
    rows: page_rows,
  }

  paint.within(edit frame, page, (edit inner) => draw_page(edit inner, season, notice))
  paint.key_row(edit frame, keys_for(season))
}

fn draw_page(edit frame: Frame, season: Season, notice: Str) {
  frame.put(2, 2, "L I S T E N I N G", paint.bold(paint.plain))
  frame.put(2, 3, "f o r   W H A L E S", paint.bold(paint.sea))
  frame.put(33, 3, "( ( (", ink(paint.green))
  for row, line in whale { frame.put(39, 1 + row, line, ink(paint.sea)) }

  list = Area { column: 0, row: 7, columns: 32, rows: 9 }
  news = Area { ..list, column: 33, columns: page_columns - 33 }
  shop = Area { column: 0, row: 16, columns: page_columns, rows: 6 }
  paint.within(edit frame, list, (edit panel) => draw_expeditions(edit panel, season))
  paint.within(edit frame, news, (edit panel) => draw_briefing(edit panel, season))
  if season.next_site() is not none {
    paint.within(edit frame, shop, (edit panel) => draw_shop(edit panel, season, notice))
  }
}

fn draw_expeditions(edit frame: Frame, season: Season) {
  paint.heading(edit frame, "SEASON", [("{dollars(season.earned())} earned ", paint.quiet)])
  for index, site in Site.all {
    is_next = season.next_site() == site
    grant = season.grants.get(index)
    color = if is_next { paint.amber } else if grant is none { paint.quiet } else { paint.plain }
    paint.write(edit frame, 1, 2 + index, [
      ("{if is_next { "▸" } else { " " }}{index + 1} {site.title.pad_end(17)}", color),
      (if grant is some(amount) { dollars(amount).pad_start(8) } else { "" }, paint.green),
    ])
  }
}

fn draw_briefing(edit frame: Frame, season: Season) {
  (title, text): (Str, Text) = match season.next_site() {
    some(site) => ("BRIEFING", sites.briefing(site))
    none => (
      "THE SEASON IS OVER",
      "You brought in {dollars(season.earned())}, and the institute ranks you: {season.standing()}.",
    )
  }

  paint.heading(edit frame, title)
  for row, line in tui.wrap([Run { text, style: ink(paint.plain) }], frame.columns - 3) {
    frame.put_row(2, 2 + row, line)
  }
}

fn draw_shop(edit frame: Frame, season: Season, notice: Str) {
  paint.heading(edit frame, "EQUIPMENT", [("{dollars(season.funds())} to spend ", paint.green)])
  for index, gear in Gear.all {
    grade = season.kit.grade(gear)
    price = season.price(gear)
    is_affordable = price is some(amount) and amount <= season.funds()
    paint.write(edit frame, 2, 2 + index, [
      ("{index + 1} {gear.title.pad_end(13)}", paint.plain),
      ("{"●".repeat(grade)}{"○".repeat(top_grade - grade)}  ", paint.sea),
      (gear.benefit.pad_end(30), paint.quiet),
      (
        if price is some(amount) { dollars(amount) } else { "the best" },
        if is_affordable { paint.green } else { paint.quiet },
      ),
    ])
  }

  frame.put(2, 5, notice, ink(paint.amber))
}
