// What the screen shows, and what each key does.
import extra/term_ui as ui
import extra/tui { Frame, Key, Run, Style }
import ./app { Action, App }
import ./chart
import ./explanation { explanation }
import ./readings { readings }
import ./report
import ./wording { Line }

const bindings: List<(Key, Action)> = [
  (:left, :move(:column(:back))),
  (:right, :move(:column(:forward))),
  (:char('M'), :move(:mark(:back))),
  (:char('m'), :move(:mark(:forward))),
  (:char('S'), :move(:scratch(:back))),
  (:char('s'), :move(:scratch(:forward))),
  (:home, :move(:end(:back))),
  (:end, :move(:end(:forward))),
  (:char(' '), :switch_cursor),
  (:char('['), :look(:pan(:back))),
  (:char(']'), :look(:pan(:forward))),
  (:page_up, :look(:pan(:back))),
  (:page_down, :look(:pan(:forward))),
  (:char('+'), :look(:widen(:forward))),
  (:char('='), :look(:widen(:forward))),
  (:char('-'), :look(:widen(:back))),
  (:up, :look(:heighten(:forward))),
  (:down, :look(:heighten(:back))),
  (:char('b'), :look(:next_band)),
  (:char('f'), :look(:fit)),
  (:char('c'), :next_cutoff),
  (:char('r'), :switch_stretch),
  (:char('w'), :explain),
]

const only_c_measures: Bool =
  bindings.all(((key, action)) => (action is :next_cutoff) == (key == :char('c')))

// `App.apply` claims that no other action changes what was measured.
pub proof fn no_other_key_measures() { claim only_c_measures }

const key_help: List<(Text, Text)> = [
  ("← →", "cursor"),
  ("space", "A or B"),
  ("m M", "mark"),
  ("s S", "scratch"),
  ("+ -", "magnify H"),
  ("↑ ↓", "magnify V"),
  ("b", "band"),
  ("[ ]", "pan"),
  ("f", "fit"),
  ("c", "cutoff"),
  ("r", "stretch"),
  ("w", "why"),
  ("q", "quit"),
]

// This runs again after every key, so the state changes only inside a handler.
pub fn show(edit app: App) {
  // Whatever is pressed, it's the same trace and the same job.
  claim identical(app.inspection.trace, old app.inspection.trace)
    and app.inspection.job == old app.inspection.job

  if ui.is_pressed(:char('q')) { ui.quit() }

  ui.with_size((columns, rows) => {
    for (key, action) in bindings {
      if ui.is_pressed(key) {
        app.apply(action, chart.room(columns, plan(app, columns, rows).chart_rows))
      }
    }

    ui.canvas((edit frame) => draw(edit frame, app))
  })
}

// The screen is a heading, the chart, and lines of text.
data Plan { chart_top: Size, chart_rows: Size, footer: List<Line> }

// On a small screen, the chart keeps its rows and the end of the footer is lost.
fn plan(app: App, columns: Size, rows: Size) -> Plan {
  (findings, help) =
    (wrapped(report.findings(app.inspection), columns), tui.wrap(help_line(), columns))
  usual = findings + details(app, columns) + help
  footer = if app.diagnosis is some(why) {
    findings + wrapped(explanation(why, app.inspection.job), columns) + help
  } else {
    usual
  }

  // The causes may take rows from the chart, but not a band and its magnifications.
  has_all_bands = rows > chart.rows_for_all_bands + usual.size
  least = if has_all_bands { chart.rows_for_all_bands } else { chart.min_rows }
  Plan {
    chart_top: if rows > least + footer.size { 1 } else { 0 },
    chart_rows: max(rows - 1 - footer.size, min(rows, least)),
    footer,
  }
}

fn details(app: App, columns: Size) -> List<Line> {
  marks = report.marks_line(app.inspection).map(line => tui.wrap(line, columns)) else []

  // The readings don't wrap, since the chart would then change size as a cursor moved.
  at_cursors = readings(app.inspection, app.cursors, app.band, app.shows_stretch)
  marks + at_cursors.map(line => cut_to_fit(line, columns))
}

fn wrapped(lines: [Line], columns: Size) -> List<Line> {
  lines.flat_map(line => tui.wrap(line, columns))
}

// This cuts between words, since part of a number would read as another number.
fn cut_to_fit(line: Line, columns: Size) -> Line { tui.wrap(line, columns).first() else [] }

// Spaces that don't break keep a key beside what it does.
fn help_line() -> Line {
  key_help.flat_map(((keys, meaning)) => [
    Run { text: keys.replace(" ", "\u{a0}"), style: Style { bold: true } },
    Run { text: " {meaning}".replace(" ", "\u{a0}") + "  ", style: Style { dim: true } },
  ])
}

fn draw(edit frame: Frame, app: App) {
  parts = plan(app, frame.columns, frame.rows)
  if parts.chart_top > 0 { draw_heading(edit frame, app) }

  var picture = Frame.new((frame.columns, parts.chart_rows))
  chart.draw(edit picture, app)
  frame.put_frame(0, parts.chart_top, picture)
  for i, line in parts.footer {
    frame.put_row(0, parts.chart_top + parts.chart_rows + i, line)
  }
}

fn draw_heading(edit frame: Frame, app: App) {
  settings = tui.truncate(report.settings(app.inspection), frame.columns)
  start = frame.columns - tui.display_width(settings)
  frame.put(0, 0, " ".repeat(frame.columns), Style { reverse: true })
  frame.put(0, 0, tui.truncate(app.name, max(start - 2, 0)), Style { reverse: true, bold: true })
  frame.put(start, 0, settings, Style { reverse: true })
}
