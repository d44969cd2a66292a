// The rows below the bands. They show the cursors, the scratches and each turn of the feed, then
// the sampling lengths, and then the position along the part.
import extra/tui { Frame, Style }
import ./app { App }
import ./cursors { Cursor }
import ./magnification { dots_per_column }
import ./sampling { Layout }
import ./stylus { Trace }
import ./units { nearest }
import ./viewport { Window }

pub const rows = 3

const faint = Style { dim: true }
const min_columns_per_label = 10
const min_columns_per_turn = 2

pub fn draw(edit frame: Frame, top: Int, app: App, window: Window) {
  draw_turns(edit frame, top, app, window)
  draw_cursors(edit frame, top, app, window)
  draw_lengths(edit frame, top + 1, app.inspection.layout, window)
  for scratch in app.inspection.scratches {
    frame.put(window.column_of(F64(scratch.sample)), top + 1, "▲", Style {
      color: :red,
      bold: true,
    })
  }

  draw_positions(edit frame, top + 2, app.inspection.trace, window)
}

// A tick for each turn of the feed, counted from cursor A. Feed marks stay in line with the ticks,
// and other marks drift away from them.
fn draw_turns(edit frame: Frame, row: Int, app: App, window: Window) {
  trace = app.inspection.trace
  per_turn = F64(app.inspection.job.feed.units) / trace.step
  if per_turn < F64(min_columns_per_turn * dots_per_column) * window.samples_per_dot { return }

  start = F64(app.cursors.a)
  end = min(window.sample_at(window.dots), F64(trace.heights.size - 1))
  for turn in nearest(((window.left - start) / per_turn).ceil())..=nearest(
    ((end - start) / per_turn).floor()
  ) {
    frame.put(window.column_of(start + F64(turn) * per_turn), row, "╵", Style { color: :magenta })
  }
}

// The active cursor is drawn last, in case the two share a column.
fn draw_cursors(edit frame: Frame, row: Int, app: App, window: Window) {
  for cursor in Cursor.all.sorted_by(cursor => cursor == app.cursors.active) {
    style = Style { color: :yellow, bold: true, reverse: cursor == app.cursors.active }
    frame.put(
      window.column_of(F64(app.cursors.sample(cursor))),
      row,
      cursor.name.upper_ascii(),
      style,
    )
  }
}

// The unreliable ends are shaded, each complete length is bracketed, and the rest is dotted.
fn draw_lengths(edit frame: Frame, row: Int, layout: Layout, window: Window) {
  for column in 0..min(frame.columns, window.column_of(F64(layout.total - 1)) + 1) {
    sample = nearest(window.sample_at(column * dots_per_column + 1))
    if layout.is_used(sample) {
      frame.put(column, row, "─", Style {})
    } else {
      frame.put(
        column,
        row,
        if layout.head <= sample < layout.reliable_end() { "·" } else { "░" },
        faint,
      )
    }
  }

  if layout.lengths == 0 or layout.per_length < window.samples_in(2 * dots_per_column) { return }
  for edge in 0..=layout.lengths {
    column = window.column_of(F64(layout.head + edge * layout.per_length))
    frame.put(
      column,
      row,
      if edge == 0 { "├" } else if edge == layout.lengths { "┤" } else { "┼" },
      Style {},
    )
  }
}

fn draw_positions(edit frame: Frame, row: Int, trace: Trace, window: Window) {
  least = window.magnification.nanometers_per_dot() * F64(min_columns_per_label * dots_per_column)
  interval = round_interval(least)
  first = trace.origin + nearest(window.left * trace.step)
  last = min(
    trace.origin + nearest(window.sample_at(window.dots) * trace.step),
    trace.position(trace.heights.size - 1),
  )
  var free_from = 0
  for tick in first.ceil_div(interval)..=last.floor_div(interval) {
    column = window.column_of(F64(tick * interval - trace.origin) / trace.step)
    number = units.Millimeters.units(tick * interval).text().without_trailing_zeros()
    label = if free_from == 0 { "╵{number} mm" } else { "╵{number}" }

    // Part of a number would read as another number.
    if column < free_from or column + label.char_count() > frame.columns { continue }
    frame.put(column, row, label, faint)
    free_from = column + label.char_count()
  }
}

// Returns the first of 1, 2, 5, 10, 20, 50… that's at least this large.
fn round_interval(least: F64) -> Int {
  var power = 1
  loop {
    for digit in [1, 2, 5] {
      if F64(digit * power) >= least { return digit * power }
    }

    power *= 10
  }
}
