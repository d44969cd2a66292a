// The rules on the units in a trace file's heading and comments, under the titles that they have in
// NOTES.md. Heights in mm that were read as µm would pass any limit, so µm has to be named, and a
// file that might name other units is refused. caption.stet says how a line is read.
import ./caption { Caption, Column, Phrase }
import ./vocabulary {
  Unit, could_label_positions, has_any, has_role, names_heights, names_only_positions,
  names_positions, names_setting, names_whole_file, unit_of,
}

const millimeters_then_microns: List<Unit> = [:millimeter, :micron]

fn expected_units(has_positions: Bool) -> List<Unit> {
  if has_positions { millimeters_then_microns } else { [:micron] }
}

// A comment is free text, so it only has columns if it labels both with their units. One such as
// "diameter in mm, runout in um" is a remark.
fn labels_both_columns(comment: Caption) -> Bool {
  comment.phrase_units() == millimeters_then_microns and not comment.written.contains(" in ")
}

// ---- The heights' unit is stated ----

// Returns whether this heading or comment gives µm as the heights' own unit. It's not enough to
// mention µm, as "# tip radius in um" and "x (um)" do.
pub fn names_microns_for_heights(text: Str, has_positions: Bool) -> Bool {
  line = Caption.new(text)
  columns = without_fillers(line.columns)
  has_columns = not line.is_comment or labels_both_columns(line)
  has_microns_after_height(columns)
    or is_microns_alone(columns.flat_map(words => words))
    or (has_columns and has_microns_in_column(columns, has_positions))
}

fn without_fillers(columns: [Column]) -> List<Column> {
  columns
    .map(words => words.filter(word => not has_role(word, [:filler])))
    .filter(words => not words.is_empty())
}

// A number after the unit makes it a scale or a setting, as in "z (um/100)" or "depth (um): 2".
fn has_microns_after_height(columns: [Column]) -> Bool {
  var is_after_height = false
  for words in columns {
    for i, word in words {
      if is_after_height
          and unit_of(word) == :micron
          and not names_setting(words[..i])
          and not words[i..].any(later => later[0].is_digit()) {
        return true
      }

      is_after_height = has_role(word, [:states_unit])
    }
  }

  false
}

fn is_microns_alone(words: [Text]) -> Bool {
  words is [word] and unit_of(word) == :micron and not word.starts_with("x")
}

// The heights' column may have any name but a setting's. If only blanks divide the columns, it
// starts after the positions' unit.
fn has_microns_in_column(columns: [Column], has_positions: Bool) -> Bool {
  own = match columns {
    [first, ..] if not has_positions => first[..]
    [_, second, ..] => second[..]
    [both] => both[(both.find_where(word => unit_of(word) == :millimeter) else return false)..]
    [] => return false
  }

  at = own.find_where(word => unit_of(word) == :micron) else return false
  not names_setting(own[..at])
}

// ---- A heading names no other units ----

// Returns whether the columns under this heading can be read as mm and µm, or as µm alone.
pub fn has_usable_units(text: Str, has_positions: Bool) -> Bool {
  heading = Caption.new(text)
  if has_power_of_ten(heading) { return false }

  named = heading.mentioned_units()
  if named == expected_units(has_positions) { return true }
  if may_hide_unit(heading, named.size) { return false }

  named.is_empty()
    or (named == [:micron]
      and not has_unit_in_first_column(heading)
      and not gives_microns_to_positions(heading))
}

// A power of ten would scale the numbers, as in "z (0.1 um)".
const scales = "10 0. 1e"

fn has_power_of_ten(heading: Caption) -> Bool {
  scales.words().any(scale => heading.plain.contains(scale))
}

const last_latin_letter = '\u{24f}'

// Whatever is in brackets, after a slash or in another alphabet might be a unit that isn't listed.
fn may_hide_unit(heading: Caption, known_units: Int) -> Bool {
  heading.plain.bytes.count(c => c is '(' | '[' | '{' | '<' | '/') > known_units
    or heading.plain.char_list().any(c => c > last_latin_letter)
}

// If only blanks divide the columns, a unit is known to be in the second only when it comes last.
fn has_unit_in_first_column(heading: Caption) -> Bool {
  columns = heading.units_by_column()
  units = columns.first() else return false
  own = if columns.size == 1 { units[..units.size - 1] } else { units[..] }
  own.any(unit => unit is not none)
}

// ---- The comments name no other units ----

// Returns whether the comments above the first sample let it be read as mm and µm. `heading` has
// passed `has_usable_units`.
pub fn are_comments_usable(comments: [Str], heading: Str?, has_positions: Bool) -> Bool {
  if heading is some(text) and overrules_comments(Caption.new(text)) { return true }

  var units_by_comment = List<List<Unit>>()
  for text in comments {
    comment = Caption.new(text)
    if has_doubtful_millimeters(comment) { return false }
    if has_positions and gives_microns_to_positions(comment) { return false }

    units_by_comment.push(comment.phrase_units())
  }

  are_expected_units(units_by_comment, expected_units(has_positions))
}

// The last comment may be the heading itself, so it's enough for that one to have the right units.
fn are_expected_units(by_comment: [List<Unit>], expected: [Unit]) -> Bool {
  named = by_comment.flat_map(units => units)
  named.is_empty()
    or named == [:micron]
    or named == expected
    or (by_comment.last() is some(last) and last == expected)
}

// ---- A heading that names µm overrules the comments ----

fn overrules_comments(heading: Caption) -> Bool { heading.mentioned_units().has(:micron) }

// ---- A comment's mm is the positions' alone ----

// Returns whether the comment has an mm that might be the heights'.
fn has_doubtful_millimeters(comment: Caption) -> Bool {
  has_labels = labels_both_columns(comment)
  if has_labels and lists_units_in_order(comment.phrases) { return false }

  for i, phrase in comment.phrases {
    if phrase.unit != :millimeter { continue }

    is_for_positions =
      names_only_positions(phrase.words) or (has_labels and could_label_positions(phrase.words))
    if not is_for_positions or is_beside_bare_height(comment.phrases, i) { return true }
  }

  false
}

// Two units in a row are the columns' in order, as in "x,z (mm,um)".
fn lists_units_in_order(phrases: [Phrase]) -> Bool {
  phrases.any(phrase => phrase.unit == :micron and phrase.words.is_empty())
    and not names_heights(phrases[0].words)
}

// A height with no unit of its own may share its neighbor's, as in "z, x in mm".
fn is_beside_bare_height(phrases: [Phrase], at: Size) -> Bool {
  phrases[max(at - 1, 0)..min(at + 2, phrases.size)].any(near => near.is_bare(:vertical))
}

// ---- µm isn't given to the positions ----

// Returns whether this heading or comment gives µm to the positions, to both columns or to the
// whole file.
fn gives_microns_to_positions(line: Caption) -> Bool {
  // Its mm is the positions', or else it's refused for that.
  if line.phrase_units() == millimeters_then_microns { return false }

  for i, phrase in line.phrases {
    if phrase.unit != :micron or names_setting(phrase.words) { continue }

    has_met_positions = names_positions(phrase.words) or has_bare_positions(line.phrases[..i])
    if is_for_positions(phrase, line)
        or says_both(phrase, line)
        or (has_met_positions and reaches_back(phrase, line))
        or (not has_met_positions and is_for_whole_file(phrase, line)) {
      return true
    }
  }

  false
}

fn has_bare_positions(phrases: [Phrase]) -> Bool {
  phrases.any(phrase => phrase.unit is none and names_only_positions(phrase.words))
}

// As in "x (um)". But a heading's second column is the heights', even in "x,distance (um)".
fn is_for_positions(phrase: Phrase, line: Caption) -> Bool {
  is_in_heights_column = not line.is_comment and phrase.column == 1
  names_positions(phrase.words) and not names_heights(phrase.words) and not is_in_heights_column
}

// As in "x,z (both um)".
fn says_both(phrase: Phrase, line: Caption) -> Bool {
  has_any(phrase.words, [:both_columns]) or line.phrases.any(other => other.is_bare(:both_columns))
}

// Whether the unit is for the names before it too, as in "x and z in um" and "x,z (all um)". So it
// is in the comment "# x, z in um", which is a sentence. But a heading's comma divides its columns.
fn reaches_back(phrase: Phrase, line: Caption) -> Bool {
  has_any(phrase.words, [:shares_unit]) or (line.is_comment and has_any(phrase.words, [:verb]))
}

// As in "# units: um", but not "# height, units: um".
fn is_for_whole_file(phrase: Phrase, line: Caption) -> Bool {
  names_whole_file(phrase.words)
    and not line.phrases.any(other => other.is_bare(:height) or other.is_bare(:setting))
}
