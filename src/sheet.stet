// Sorts the lines of a trace file, and divides them into fields. It doesn't judge their units or
// read their numbers.
import ./caption { is_comment }

// `number` counts from 1.
pub data Heading { text: Str, number: Int }

pub type Sheet {
  pub readonly lines: List<Str>,
  // The lines before this one are blank, comments or the heading.
  pub readonly first_sample: Size,
  pub readonly heading: Heading?,
  // Comments among the samples aren't included.
  pub readonly comments: List<Str>,
}

pub fn Sheet.new(text: Str) -> Sheet {
  lines = text.trim_prefix("\u{feff}").lines()
  var heading: Heading? = none, comments = List<Str>(), first_sample = 0
  for line in lines {
    if is_comment(line) {
      comments.push(line.trim())
    } else if not line.is_blank() {
      if heading is not none or not is_heading(line) { break }

      heading = Heading { text: line, number: first_sample + 1 }
    }

    first_sample += 1
  }

  Sheet { lines, first_sample, heading, comments }
}

// Returns the heading or the comment that's nearest the samples, which is empty if there's none.
pub fn Sheet.last_caption(self) -> Str {
  line = @lines[..@first_sample].last_where(line => not line.is_blank()) else return ""
  if is_comment(line) { line.trim() } else { line }
}

// A tab at the start of a line is only an indent if all the samples have one, and so does any other
// line that has tabs in it.
pub fn Sheet.is_indented(self) -> Bool {
  @lines.all(
    line => line.starts_with("\t") or not (line.has('\t') or starts_like_number(line.trim()))
  )
}

// A heading has nothing that was meant as a number. So a first sample that can't be read is refused
// as any other would be, and isn't skipped.
fn is_heading(line: Str) -> Bool {
  not Row.new(line).fields.any(field => starts_like_number(field) or is_quoted_number(field))
}

// This includes a damaged number, and the NaN that an instrument writes for one that it lost.
fn starts_like_number(field: Str) -> Bool {
  field.bytes.first() is some('0'..='9' | '+' | '-' | '.')
    or field.bytes.to_inf_or_nan() is not none
}

const quotes = ascii_set("\"'")

fn is_quoted_number(field: Str) -> Bool {
  inside = field.trim_chars(quotes)
  (inside.to_float() else inside.bytes.to_inf_or_nan()) is not none
}

const separators = ascii_set(",; \t")
const commas = ascii_set(",;")

// `has_empty_cell` is whether a field comes after an empty cell, and so would be read in its place.
pub data Row { fields: List<Str>, has_empty_cell: Bool }

// Any separator ends a field. A comma, a semicolon or a tab also ends a cell, which is empty if
// there's been no text since the last of its kind, or since the start of the line.
pub fn Row.new(line: Str, is_indented: Bool = false) -> Row {
  filled = without_indent(line.trim_end_chars(separators), is_indented)
  if filled.is_empty() { return Row { fields: [], has_empty_cell: false } }

  var fields = List<Str>(), has_empty_cell = false, end = -1
  var is_blank_since_comma = true, is_blank_since_tab = true
  for piece in filled.split_in(separators) {
    if not piece.is_empty() {
      fields.push(piece)
      if not piece.is_blank() { (is_blank_since_comma, is_blank_since_tab) = (false, false) }
    }

    end += piece.size + 1
    match filled.get(end) {
      some(' ') => {}
      some('\t') => {
        if is_blank_since_tab { has_empty_cell = true }
        is_blank_since_tab = true
      }
      some(_) => {
        if is_blank_since_comma { has_empty_cell = true }

        // A single tab beside a comma is only padding.
        (is_blank_since_comma, is_blank_since_tab) = (true, false)
      }
      none => if is_blank_since_comma or is_blank_since_tab { has_empty_cell = true }
    }
  }

  Row { fields, has_empty_cell }
}

// In a line that has commas, a tab at the start is padding even if the file isn't indented.
fn without_indent(line: Str, is_indented: Bool) -> Str {
  rest = line.strip_prefix("\t") else return line
  if is_indented or rest.find_in(commas) is not none { rest } else { line }
}
