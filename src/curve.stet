// Draws a list of heights as a line of Braille dots.
import extra/tui { Frame, Style }
import ./magnification { Magnification, dots_per_column, dots_per_row }
import ./statistics { extremes }
import ./units { Nanometers, nearest }
import ./viewport { Window }

const blank_braille = 0x2800

// The bit for each dot of a Braille character, by its column and then its row.
const dot_bits: [[u8; 4]; 2] = [[0x01, 0x02, 0x04, 0x40], [0x08, 0x10, 0x20, 0x80]]

// `middle` is the height that's halfway up the frame.
pub data Axes { window: Window, vertical: Magnification, middle: F64 }

// Each column of dots covers every sample that falls in it, so a narrow scratch shows at any
// magnification. Where the line is out of the frame, an arrow points to it.
pub fn draw(edit frame: Frame, heights: [Nanometers], axes: Axes, style_at: fn(Int) -> Style) {
  dot_rows = frame.rows * dots_per_row
  for column in 0..frame.columns {
    var cells = List.filled(frame.rows, u8(0)), is_above = false, is_below = false
    for side in 0..dots_per_column {
      dot = column * dots_per_column + side
      (low, high) =
        span(heights, axes.window.sample_at(dot), axes.window.sample_at(dot + 1)) else continue
      (top, bottom) = (dot_row(high, axes, dot_rows), dot_row(low, axes, dot_rows))
      is_above = is_above or top < 0
      is_below = is_below or bottom >= dot_rows
      for y in max(top, 0)..min(bottom + 1, dot_rows) {
        cells[y / dots_per_row] |= dot_bits[side][y % dots_per_row]
      }
    }

    style = style_at(column)
    for row, dots in cells {
      if dots != 0 { frame.put(column, row, braille(dots), style) }
    }

    if is_above { frame.put(column, 0, "˄", style) }
    if is_below { frame.put(column, frame.rows - 1, "˅", style) }
  }
}

fn braille(dots: u8) -> Text {
  "{Char.of(u32(blank_braille + Int(dots))) else panic("every pattern is a character")}"
}

fn dot_row(height: F64, axes: Axes, dot_rows: Int) -> Int {
  below_middle = (axes.middle - height) / axes.vertical.nanometers_per_dot()
  nearest((F64(dot_rows) / 2.0 + below_middle).floor())
}

// Returns the lowest and highest points of the line between two positions, or none past its end.
fn span(heights: [Nanometers], from: F64, to: F64) -> (F64, F64)? {
  last = F64(heights.size - 1)
  if from > last { return none }

  end = min(to, last)
  (left, right) = (height_at(heights, from), height_at(heights, end))
  between = heights[nearest(from.ceil())..nearest(end.floor()) + 1]
  if between.is_empty() { return (min(left, right), max(left, right)) }

  (low, high) = extremes(between)
  (min(min(left, right), F64(low)), max(max(left, right), F64(high)))
}

fn height_at(heights: [Nanometers], position: F64) -> F64 {
  (before, after) = (heights[nearest(position.floor())], heights[nearest(position.ceil())])
  F64(before) + F64(after - before) * (position - position.floor())
}
