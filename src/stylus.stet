// Reads a stylus trace from text.
import ./heading { are_comments_usable, has_usable_units, names_microns_for_heights }
import ./units { Nanometers, nearest }

// No stylus travels a meter up or down, or a kilometer along.
const max_height_microns = 1_000_000.0
const max_position_millimeters = 1_000_000.0

pub type Height = Nanometers where -1_000_000_000 <= it <= 1_000_000_000

// The distance between samples in nanometers, which needn't be whole.
pub type Step = F64 where 1.0 <= it <= 2.0e12

// Evenly spaced heights. `origin` is the position of the first.
pub data Trace { origin: Nanometers = 0, step: Step, heights: List<Height> } where heights.size >= 2

pub fn Trace.distance(self, samples: Int) -> Nanometers { nearest(F64(samples) * @step) }

pub fn Trace.position(self, sample: Int) -> Nanometers { @origin + @distance(sample) }

pub table Problem | message: LogLine {
  not_numbers     | "expected a height, or a position and a height, with . as the decimal point"
  empty_cell      | "there's an empty cell before a number, so a position or a height may be missing"
  out_of_range    | "that's too large for a position in mm or a height in µm"
  wrong_units     | "the heading has to give positions in mm and heights in µm, even with --um"
  unstated_units  | "name µm for the heights on the last line above the samples, or give --um"
  needs_step      | "there's a height but no position, so give --step, or add the position"
  extra_step      | "there are two columns, but --step is for a file of heights alone"
  too_few         | "a trace needs at least two samples"
  not_rising      | "each position has to be at least a nanometer past the one before"
  uneven          | "the positions aren't evenly spaced"
}

pub data BadTrace { problem: Problem, line: Int? = none }

data Sample { line: Int, position: F64, height: Height }

const separators = ascii_set(",; \t")
const punctuation = ascii_set(",;")
const quotes = ascii_set("\"'")

// Each line has a position in mm and a height in µm, or just the height if `step` is given.
// `is_in_microns` says that the user has stated the heights' unit, so the file needn't.
pub fn parse(text: Str, step: Step?, is_in_microns: Bool = false) -> Trace {
  // The heights' unit is never assumed.
  claim if succeeds { is_in_microns or names_microns_for_heights returned true }

  has_positions = step is none
  (last_line_above, samples) = read_samples(text, has_positions)
  if samples.size < 2 { fail BadTrace { problem: :too_few } }
  if step is some(given)
      and given * F64(samples.size - 1) > max_position_millimeters * units.per_millimeter {
    fail BadTrace { problem: :out_of_range }
  }

  spacing = step else even_step(samples)
  if not is_in_microns and not names_microns_for_heights(last_line_above, has_positions) {
    fail BadTrace { problem: :unstated_units }
  }

  Trace {
    origin: nearest(samples[0].position),
    step: spacing,
    heights: samples.map(sample => sample.height),
  }
}

// Also returns the last heading or comment above the samples, which is empty if there's none.
fn read_samples(text: Str, has_positions: Bool) -> (Str, List<Sample>) {
  var samples = List<Sample>(), comments = List<Str>(), titles: Str? = none, last_above: Str = ""
  lines = text.trim_prefix("\u{feff}").lines()
  is_indented = is_indented_by_tabs(lines)
  for index, content in lines {
    if content.is_blank() { continue }
    if content.trim().starts_with("#") {
      if samples.is_empty() {
        comments.push(content.trim())
        last_above = content.trim()
      }

      continue
    }

    line = index + 1
    fields = content.split_in(separators).filter(field => not field.is_empty())
    if samples.is_empty() and titles is none and is_heading(fields) {
      if not has_usable_units(content, has_positions) {
        fail BadTrace { problem: :wrong_units, line }
      }

      titles = content
      last_above = content
    } else {
      if has_empty_cell(content, is_indented) { fail BadTrace { problem: :empty_cell, line } }

      samples.push(read_sample(fields, line, has_positions))
    }
  }

  if not are_comments_usable(comments, titles, has_positions) {
    fail BadTrace { problem: :wrong_units, line: 1 }
  }

  (last_above, samples)
}

// A tab at the start of a line is only an indent if all the samples have one, and so does any other
// line that has tabs in it.
fn is_indented_by_tabs(lines: [Str]) -> Bool {
  lines.all(
    line => line.starts_with("\t") or not (line.has('\t') or starts_like_number(line.trim()))
  )
}

// Returns whether a filled cell comes after an empty one, and so would be read in its place.
fn has_empty_cell(line: Str, is_indented: Bool) -> Bool {
  filled = line.trim_end_chars(separators)
  if filled.is_empty() { return false }

  // Among commas or semicolons, a single tab is only padding.
  cells = filled.split_in(punctuation)
  tabbed = if is_indented or cells.size > 1 { filled.trim_prefix("\t") } else { filled }
  cells.any(cell => cell.is_blank()) or tabbed.split('\t').any(cell => cell.is_blank())
}

fn is_heading(fields: [Str]) -> Bool {
  not fields.any(field => starts_like_number(field) or is_number(field.trim_chars(quotes)))
}

fn is_number(field: Str) -> Bool {
  (field.to_float() else field.bytes.to_inf_or_nan()) is not none
}

fn starts_like_number(field: Str) -> Bool {
  field.bytes.first() is some('0'..='9' | '+' | '-' | '.')
    or field.bytes.to_inf_or_nan() is not none
}

fn read_sample(fields: [Str], line: Int, has_positions: Bool) -> Sample {
  numbers = fields.map(field => field.to_float() else fail BadTrace { problem: :not_numbers, line })
  (position, height) = match numbers {
    [x, z] if has_positions => (x, z)
    [_, _] => fail BadTrace { problem: :extra_step, line }
    [_] if has_positions => fail BadTrace { problem: :needs_step, line }
    [z] => (0.0, z)
    else => fail BadTrace { problem: :not_numbers, line }
  }

  if position.abs() > max_position_millimeters or height.abs() > max_height_microns {
    fail BadTrace { problem: :out_of_range, line }
  }

  Sample {
    line,
    position: position * units.per_millimeter,
    height: nearest(height * units.per_micron),
  }
}

// Positions are rounded when they're written, so each may be up to half a step from its place.
fn even_step(samples: [Sample]) -> Step {
  require samples.size >= 2

  for i in 1..samples.size {
    if samples[i].position <= samples[i - 1].position {
      fail BadTrace { problem: :not_rising, line: samples[i].line }
    }
  }

  first = samples[0].position
  mean_step = (samples[samples.size - 1].position - first) / F64(samples.size - 1)
  step = Step.of(mean_step) else fail BadTrace { problem: :not_rising }

  // A gap moves every sample from its place, so look for gaps first, to name the right line.
  for i in 1..samples.size {
    if not (samples[i].position - samples[i - 1].position).is_near(step, step / 2.0) {
      fail BadTrace { problem: :uneven, line: samples[i].line }
    }
  }

  for i, sample in samples {
    if not sample.position.is_near(first + F64(i) * step, step / 2.0) {
      fail BadTrace { problem: :uneven, line: sample.line }
    }
  }

  step
}
