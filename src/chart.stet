// Draws the three bands, each under a title that has its two magnifications.
import extra/tui { Color, Frame, Style }
import ./app { App }
import ./bands { Band }
import ./cursors { Cursor }
import ./curve { Axes }
import ./inspection { Inspection }
import ./magnification { Magnification, dots_per_column, dots_per_row }
import ./rulers
import ./units { microns, nearest }
import ./viewport { Room, Window, middle_height }

// A title, two rows of one band, and the rulers.
pub const min_rows = 3 + rulers.rows

// With fewer rows than this, only the selected band is drawn.
pub const rows_for_all_bands = 9 + rulers.rows

const faint = Style { dim: true }
const cursor_style = Style { color: :yellow, bold: true }

table color(band: Band) -> Color {
  :shape     => :blue
  :waviness  => :green
  :roughness => :cyan
}

// Roughness gets about half of the rows.
pub fn room(columns: Size, rows: Size) -> Room {
  if rows < rows_for_all_bands {
    return Room { columns: max(columns, 1), rows: [max(rows - 1 - rulers.rows, 1); 3] }
  }

  free = rows - Band.all.size - rulers.rows
  (shape, waviness) = (max(free / 5, 2), max(free * 3 / 10, 2))
  Room { columns: max(columns, 1), rows: [shape, waviness, free - shape - waviness] }
}

pub fn draw(edit frame: Frame, app: App) {
  space = room(frame.columns, frame.rows)
  var row = 0
  for band in Band.all {
    if frame.rows < rows_for_all_bands and band != app.band { continue }

    vertical = app.viewport.vertical_for(app.inspection, band, space)
    draw_title(edit frame, row, app, band, app.window(space).magnification, vertical)
    plot = band_plot(app, band, vertical, space)
    frame.put_frame(0, row + 1, plot)
    row += 1 + plot.rows
  }

  rulers.draw(edit frame, row, app, app.window(space))
}

// When the title doesn't fit, the magnifications are the last part to go. If they're cut, an
// ellipsis says so, since part of a number would read as another number.
fn draw_title(
  edit frame: Frame,
  row: Int,
  app: App,
  band: Band,
  horizontal: Magnification,
  vertical: Magnification,
) {
  brief = "H {horizontal.label()} V {vertical.label()}"
  full = " H {horizontal.label()} ({horizontal.scale(dots_per_column)}/col)"
    + "  V {vertical.label()} ({vertical.scale(dots_per_row)}/row)"
  name = if band == app.band { "▶ {band.title} " } else { "  {band.title} " }
  noted = "{name}{note(app.inspection, band)}"
  (left, right) = [(noted, full), (name, full), (name, " {brief}")].first_where(
    ((start, end)) => tui.display_width(start + end) <= frame.columns
  ) else ("", tui.truncate(brief, frame.columns))

  frame.put(0, row, "─".repeat(frame.columns), faint)
  frame.put(0, row, left, Style { color: color(band), bold: band == app.band })
  frame.put(max(frame.columns - tui.display_width(right), 0), row, right, Style {
    bold: band == app.band,
  })
}

fn note(found: Inspection, band: Band) -> Text {
  if band is :shape {
    heights = found.bands.shape
    last = heights.size - 1
    tilt = F64(heights[last] - heights[0]) / F64(found.trace.distance(last)) * 1000.0
    return "tilt {tilt.to_fixed(2)} µm/mm "
  }

  range = microns(found.total_height(band) else return "")
  if band is :waviness { "Wt {range} " } else { "Rt {range} " }
}

fn band_plot(app: App, band: Band, vertical: Magnification, space: Room) -> Frame {
  var plot = Frame.new((space.columns, space.rows[Int(band)]))
  heights = app.inspection.bands.heights(band)
  window = app.window(space)
  span = F64(plot.rows * dots_per_row - 1) * vertical.nanometers_per_dot()
  active = app.cursors.active_sample()
  kept = heights[if window.shows(active) { active } else { window.middle() }]
  axes = Axes { window, vertical, middle: middle_height(heights, span, kept) }
  columns = Cursor.all.map(cursor => window.column_of(F64(app.cursors.sample(cursor))))

  // The curve goes over the cursors' lines, so they hide none of it.
  for column in columns {
    for row in 0..plot.rows { plot.put(column, row, "┊", Style { color: :yellow }) }
  }

  curve.draw(edit plot, heights, axes, column => {
    if columns.has(column) {
      cursor_style
    } else {
      column_style(app.inspection, band, window, column)
    }
  })

  plot
}

// What's excluded from the measurement is drawn faintly. The shape is one line, ends and all.
fn column_style(found: Inspection, band: Band, window: Window, column: Int) -> Style {
  sample = nearest(window.sample_at(column * dots_per_column + 1))
  if band is :shape or found.layout.is_used(sample) { Style { color: color(band) } } else { faint }
}
