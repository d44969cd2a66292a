// The rows below the bands, which show the sampling lengths and the position along the part.
import extra/tui { Frame, Style }
import ./app { App }
import ./magnification { dots_per_column }
import ./sampling { Layout }
import ./stylus { Trace }
import ./units { nearest }
import ./viewport { Window }

pub const rows = 2

const faint = Style { dim: true }
const min_columns_per_label = 10

pub fn draw(edit frame: Frame, top: Int, app: App, window: Window) {
  draw_lengths(edit frame, top, app.inspection.layout, window)
  draw_positions(edit frame, top + 1, app.inspection.trace, window)
}

// The unreliable ends are shaded, each complete length is bracketed, and the rest is dotted.
fn draw_lengths(edit frame: Frame, row: Int, layout: Layout, window: Window) {
  for column in 0..min(frame.columns, window.column_of(F64(layout.total - 1)) + 1) {
    sample = nearest(window.sample_at(column * dots_per_column + 1))
    if layout.is_used(sample) {
      frame.put(column, row, "─", Style {})
    } else {
      frame.put(
        column,
        row,
        if layout.head <= sample < layout.reliable_end() { "·" } else { "░" },
        faint,
      )
    }
  }

  if layout.lengths == 0 or layout.per_length < window.samples_in(2 * dots_per_column) { return }
  for edge in 0..=layout.lengths {
    column = window.column_of(F64(layout.head + edge * layout.per_length))
    frame.put(
      column,
      row,
      if edge == 0 { "├" } else if edge == layout.lengths { "┤" } else { "┼" },
      Style {},
    )
  }
}

fn draw_positions(edit frame: Frame, row: Int, trace: Trace, window: Window) {
  least = window.magnification.nanometers_per_dot() * F64(min_columns_per_label * dots_per_column)
  interval = round_interval(least)
  first = trace.origin + nearest(window.left * trace.step)
  last = min(
    trace.origin + nearest(window.sample_at(window.dots) * trace.step),
    trace.position(trace.heights.size - 1),
  )
  var free_from = 0
  for tick in first.ceil_div(interval)..=last.floor_div(interval) {
    column = window.column_of(F64(tick * interval - trace.origin) / trace.step)
    number = units.Millimeters.units(tick * interval).text().without_trailing_zeros()
    label = if free_from == 0 { "╵{number} mm" } else { "╵{number}" }

    // Part of a number would read as another number.
    if column < free_from or column + label.char_count() > frame.columns { continue }
    frame.put(column, row, label, faint)
    free_from = column + label.char_count()
  }
}

// Returns the first of 1, 2, 5, 10, 20, 50… that's at least this large.
fn round_interval(least: F64) -> Int {
  var power = 1
  loop {
    for digit in [1, 2, 5] {
      if F64(digit * power) >= least { return digit * power }
    }

    power *= 10
  }
}
