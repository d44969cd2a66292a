// Reads a stylus trace from text.
import ./caption { is_comment }
import ./heading { are_comments_usable, has_usable_units, names_microns_for_heights }
import ./sheet { Row, Sheet }
import ./units { Nanometers, nearest }

// No stylus travels a meter up or down, or a kilometer along.
const max_height_microns = 1_000_000.0
const max_position_millimeters = 1_000_000.0

pub type Height = Nanometers where -1_000_000_000 <= it <= 1_000_000_000

// The distance between samples in nanometers, which needn't be whole.
pub type Step = F64 where 1.0 <= it <= 2.0e12

// Evenly spaced heights. `origin` is the position of the first.
pub data Trace { origin: Nanometers = 0, step: Step, heights: List<Height> } where heights.size >= 2

pub fn Trace.distance(self, samples: Int) -> Nanometers { nearest(F64(samples) * @step) }

pub fn Trace.position(self, sample: Int) -> Nanometers { @origin + @distance(sample) }

pub table Problem | message: LogLine {
  not_numbers     | "expected a height, or a position and a height, with . as the decimal point"
  empty_cell      | "there's an empty cell before a number, so a position or a height may be missing"
  out_of_range    | "that's too large for a position in mm or a height in µm"
  wrong_units     | "the heading has to give positions in mm and heights in µm, even with --um"
  unstated_units  | "name µm for the heights on the last line above the samples, or give --um"
  needs_step      | "there's a height but no position, so give --step, or add the position"
  extra_step      | "there are two columns, but --step is for a file of heights alone"
  too_few         | "a trace needs at least two samples"
  not_rising      | "each position has to be at least a nanometer past the one before"
  uneven          | "the positions aren't evenly spaced"
}

pub data BadTrace { problem: Problem, line: Int? = none }

data Sample { line: Int, position: F64, height: Height }

// Each line has a position in mm and a height in µm, or just the height if `step` is given.
// `is_in_microns` says that the user has stated the heights' unit, so the file needn't.
pub fn parse(text: Str, step: Step?, is_in_microns: Bool = false) -> Trace {
  // The heights' unit is never assumed.
  claim if succeeds { is_in_microns or names_microns_for_heights returned true }

  // If several things are wrong with a file, this order decides which one is reported.
  (file, has_positions) = (Sheet.new(text), step is none)
  check_heading(file, has_positions)
  samples = read_samples(file, has_positions)
  check_comments(file, has_positions)
  spacing = step_between(samples, step)
  if not is_in_microns { check_unit_is_stated(file, has_positions) }

  Trace {
    origin: nearest(samples[0].position),
    step: spacing,
    heights: samples.map(sample => sample.height),
  }
}

fn check_heading(file: Sheet, has_positions: Bool) {
  if file.heading is some(heading) and not has_usable_units(heading.text, has_positions) {
    fail BadTrace { problem: :wrong_units, line: heading.number }
  }
}

// The comments are judged together, and two may be wrong only side by side. So the refusal names
// line 1, for the top of the file, and not the comment that caused it.
fn check_comments(file: Sheet, has_positions: Bool) {
  if not are_comments_usable(file.comments, file.heading?.text, has_positions) {
    fail BadTrace { problem: :wrong_units, line: 1 }
  }
}

fn check_unit_is_stated(file: Sheet, has_positions: Bool) {
  if not names_microns_for_heights(file.last_caption(), has_positions) {
    fail BadTrace { problem: :unstated_units }
  }
}

fn read_samples(file: Sheet, has_positions: Bool) -> List<Sample> {
  var samples = List<Sample>()
  is_indented = file.is_indented()
  for index in file.first_sample..file.lines.size {
    text = file.lines[index]
    if text.is_blank() or is_comment(text) { continue }

    samples.push(read_sample(Row.new(text, is_indented), index + 1, has_positions))
  }

  samples
}

fn read_sample(row: Row, line: Int, has_positions: Bool) -> Sample {
  if row.has_empty_cell { fail BadTrace { problem: :empty_cell, line } }

  numbers =
    row.fields.map(field => field.to_float() else fail BadTrace { problem: :not_numbers, line })
  (position, height) = match numbers {
    [x, z] if has_positions => (x, z)
    [_, _] => fail BadTrace { problem: :extra_step, line }
    [_] if has_positions => fail BadTrace { problem: :needs_step, line }
    [z] => (0.0, z)
    else => fail BadTrace { problem: :not_numbers, line }
  }

  if position.abs() > max_position_millimeters or height.abs() > max_height_microns {
    fail BadTrace { problem: :out_of_range, line }
  }

  Sample {
    line,
    position: position * units.per_millimeter,
    height: nearest(height * units.per_micron),
  }
}

// Returns the step that was given, or else the one between the samples' positions.
fn step_between(samples: [Sample], given: Step?) -> Step {
  if samples.size < 2 { fail BadTrace { problem: :too_few } }

  step = given else return even_step(samples)
  if step * F64(samples.size - 1) > max_position_millimeters * units.per_millimeter {
    fail BadTrace { problem: :out_of_range }
  }

  step
}

// Positions are rounded when they're written, so each may be up to half a step from its place.
fn even_step(samples: [Sample]) -> Step {
  require samples.size >= 2

  for i in 1..samples.size {
    if samples[i].position <= samples[i - 1].position {
      fail BadTrace { problem: :not_rising, line: samples[i].line }
    }
  }

  first = samples[0].position
  mean_step = (samples[samples.size - 1].position - first) / F64(samples.size - 1)
  step = Step.of(mean_step) else fail BadTrace { problem: :not_rising }

  // A gap moves every sample from its place, so look for gaps first, to name the right line.
  for i in 1..samples.size {
    if not (samples[i].position - samples[i - 1].position).is_near(step, step / 2.0) {
      fail BadTrace { problem: :uneven, line: samples[i].line }
    }
  }

  for i, sample in samples {
    if not sample.position.is_near(first + F64(i) * step, step / 2.0) {
      fail BadTrace { problem: :uneven, line: sample.line }
    }
  }

  step
}
