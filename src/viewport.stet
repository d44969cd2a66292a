// Which part of the trace is on the screen, and how large. Nothing that measures imports this.
import ./bands { Band }
import ./inspection { Inspection }
import ./magnification { Magnification, dots_per_column, dots_per_row }
import ./statistics { extremes, peak_to_valley }
import ./stylus { Trace }
import ./units { nearest }

// Magnifying further than this would only stretch the line between two samples.
const max_dots_per_sample = 16.0

pub type Cells = Int where 1 <= it <= 65_535

// The room that the bands have on the screen. `rows` is in the order of `Band`.
pub data Room { columns: Cells, rows: [Cells; 3] }

// A magnification that's none fits the whole band, and follows the size of the screen.
pub type Viewport {
  center: Int = 0,
  horizontal: Magnification? = none,
  vertical: [Magnification?; 3] = [none; 3],
}

pub fn Viewport.new() -> Viewport { Viewport {} }

// The part of the trace that's in view. Positions are in samples, and may fall between two.
pub data Window { left: F64, samples_per_dot: F64, dots: Int, magnification: Magnification }

pub fn Window.sample_at(self, dot: Int) -> F64 { @left + F64(dot) * @samples_per_dot }

pub fn Window.dot_of(self, sample: F64) -> Int {
  nearest(((sample - @left) / @samples_per_dot).floor())
}

pub fn Window.column_of(self, sample: F64) -> Int { @dot_of(sample).floor_div(dots_per_column) }

pub fn Window.shows(self, sample: Int) -> Bool { 0 <= @dot_of(F64(sample)) < @dots }

pub fn Window.middle(self) -> Int { nearest(@sample_at(@dots / 2)) }

// This is at least 1, so that a key always moves something.
pub fn Window.samples_in(self, dots: Int) -> Int { max(nearest(F64(dots) * @samples_per_dot), 1) }

fn whole_trace(trace: Trace, room: Room) -> Magnification {
  length = F64(trace.heights.size - 1) * trace.step
  Magnification.to_fit(length, F64(room.columns * dots_per_column - 1))
}

pub fn Viewport.window(self, trace: Trace, room: Room) -> Window {
  chosen = @horizontal else whole_trace(trace, room)
  samples_per_dot = chosen.nanometers_per_dot() / trace.step
  dots = room.columns * dots_per_column

  // The window stops with the last sample in the middle of its last dot.
  last_left = F64(trace.heights.size - 1) - (F64(dots) - 0.5) * samples_per_dot
  left = max(min(F64(@center) - F64(dots / 2) * samples_per_dot, last_left), 0.0)
  Window { left, samples_per_dot, dots, magnification: chosen }
}

pub fn Viewport.vertical_for(self, found: Inspection, band: Band, room: Room) -> Magnification {
  if @vertical[Int(band)] is some(chosen) { return chosen }

  range = peak_to_valley(found.bands.heights(band))
  Magnification.to_fit(F64(range), F64(room.rows[Int(band)] * dots_per_row - 1))
}

// Returns the height at the middle of a band that has room for `span` nanometers. If the band
// doesn't fit, it slides just far enough to keep the height `kept` in view.
pub fn middle_height(heights: [Int], span: F64, kept: Int) -> F64 {
  (low, high) = extremes(heights)
  (F64(low + high) / 2.0).clamp(F64(kept) - span / 2.0, F64(kept) + span / 2.0)
}

pub fn Viewport.center_on(edit self, sample: Int) { @center = sample }

// Moves a quarter of the screen in this direction, which is 1 or -1.
pub fn Viewport.pan(edit self, direction: Int, trace: Trace, room: Room) {
  window = @window(trace, room)
  @center = window.middle() + direction * window.samples_in(window.dots / 4)
}

// Magnifies about `focus` if that's in view, and otherwise about the middle of the screen.
pub fn Viewport.widen(edit self, steps: Int, focus: Int, trace: Trace, room: Room) {
  window = @window(trace, room)
  next = window.magnification.plus(steps)
  if steps > 0 and trace.step / next.nanometers_per_dot() > max_dots_per_sample { return }

  @center = if window.shows(focus) { focus } else { window.middle() }
  @horizontal = if next.step > whole_trace(trace, room).step { next } else { none }
}

pub fn Viewport.heighten(edit self, steps: Int, found: Inspection, band: Band, room: Room) {
  @vertical[Int(band)] = @vertical_for(found, band, room).plus(steps)
}
