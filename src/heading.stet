// Checks the units in a trace file's heading. Heights in mm that were read as µm would pass any
// limit, so µm has to be named, and where a heading might name other units, it's refused.
import ./caption { Caption }
import ./vocabulary {
  Unit, could_label_positions, has_any, has_role, names_heights, names_only_positions,
  names_positions, names_setting, names_whole_file, unit_of,
}

// A power of ten would scale the numbers, as in "z (0.1 um)".
const scales = "10 0. 1e"

// Returns whether the columns under this heading can be read as mm and µm, or as µm alone.
pub fn has_usable_units(line: Str, has_positions: Bool) -> Bool {
  heading = Caption.new(line)
  plain = heading.plain
  if scales.words().any(scale => plain.contains(scale)) { return false }

  columns = heading.units_by_column()
  named = heading.mentioned_units()
  if named == expected_units(has_positions) { return true }
  if may_hide_unit(plain, named.size) { return false }
  if has_positions and gives_microns_to_positions(heading) { return false }

  named.is_empty() or (named == [:micron] and not has_unit_on_positions(columns))
}

fn expected_units(has_positions: Bool) -> List<Unit> {
  if has_positions { [:millimeter, :micron] } else { [:micron] }
}

// Returns whether the comments above the first sample let it be read as mm and µm. They're free
// text, so only known units count, and a usable heading that names µm overrules them.
pub fn are_comments_usable(comments: [Str], heading: Str?, has_positions: Bool) -> Bool {
  if heading is some(text) and Caption.new(text).mentioned_units().has(:micron) { return true }

  var by_comment = List<List<Unit>>()
  for line in comments {
    comment = Caption.new(line)
    if has_doubtful_millimeters(comment) { return false }
    if has_positions and gives_microns_to_positions(comment) { return false }

    by_comment.push(comment.phrase_units())
  }

  named = by_comment.flat_map(units => units)
  expected = expected_units(has_positions)

  // The last comment may be the heading itself.
  named.is_empty() or named == [:micron] or named == expected or by_comment.last() == expected
}

// A comment is free text, so it's only read by columns if it labels both with their units. One
// such as "diameter in mm, runout in um" is a remark.
fn labels_both_columns(comment: Caption) -> Bool {
  comment.phrase_units() == [:millimeter, :micron] and not comment.written.contains(" in ")
}

// Returns whether the comment has an mm that isn't plainly the positions' alone.
fn has_doubtful_millimeters(comment: Caption) -> Bool {
  (phrases, has_labels) = (comment.phrases, labels_both_columns(comment))

  // Two units in a row are the columns' in order, as in "x,z (mm,um)".
  if has_labels
      and phrases.any(phrase => phrase.unit == :micron and phrase.words.is_empty())
      and not names_heights(phrases[0].words) {
    return false
  }

  for i, phrase in phrases {
    if phrase.unit != :millimeter { continue }

    // A height with no unit of its own may share this one, as in "z, x in mm".
    is_shared =
      phrases[max(i - 1, 0)..min(i + 2, phrases.size)].any(near => near.is_bare(:vertical))
    is_for_positions =
      names_only_positions(phrase.words) or (has_labels and could_label_positions(phrase.words))
    if is_shared or not is_for_positions { return true }
  }

  false
}

// Returns whether this heading or comment gives µm to the positions, by name or as part of the
// whole file.
fn gives_microns_to_positions(line: Caption) -> Bool {
  // Its mm is the positions', or else it's refused for that.
  if line.phrase_units() == [:millimeter, :micron] { return false }

  phrases = line.phrases
  loose = phrases.filter(phrase => phrase.unit is none).flat_map(phrase => phrase.words)
  for i, phrase in phrases {
    words = phrase.words
    if phrase.unit != :micron or names_setting(words) { continue }

    // In "x,z (um)" the unit is the second column's, but in "x,z (all um)" it's shared. So it is in
    // the comment "# x, z in um", which is a sentence.
    reaches_back = has_any(words, [:shares_unit]) or (line.is_comment and has_any(words, [:verb]))
    is_theirs = if names_positions(words) {
      reaches_back or not (names_heights(words) or (not line.is_comment and phrase.column == 1))
    } else if phrases[..i].any(other => other.unit is none and names_only_positions(other.words)) {
      reaches_back
    } else {
      names_whole_file(words) and not names_heights(loose) and not names_setting(loose)
    }

    if is_theirs or has_any(words, [:both_columns]) or has_any(loose, [:both_columns]) {
      return true
    }
  }

  false
}

// Returns whether this heading or comment gives µm as the heights' own unit. It's not enough to
// mention µm, as "# tip radius in um" and "x (um)" do.
pub fn names_microns_for_heights(text: Str, has_positions: Bool) -> Bool {
  line = Caption.new(text)
  columns = line.columns
    .map(words => words.filter(word => not has_role(word, [:filler])))
    .filter(words => not words.is_empty())

  has_columns = not line.is_comment or labels_both_columns(line)
  has_microns_after_height(columns)
    or is_microns_alone(columns.flat_map(words => words))
    or (has_columns and has_microns_in_column(columns, has_positions))
}

// A number after the unit makes it a scale or a setting, as in "z (um/100)" or "depth (um): 2".
fn has_microns_after_height(columns: [List<Text>]) -> Bool {
  var is_after_height = false
  for words in columns {
    for i, word in words {
      if is_after_height
          and unit_of(word) == :micron
          and not names_setting(words[..i])
          and not words[i..].any(later => later[0].is_digit()) {
        return true
      }

      is_after_height = has_role(word, [:states_unit])
    }
  }

  false
}

fn is_microns_alone(words: [Text]) -> Bool {
  words is [word] and unit_of(word) == :micron and not word.starts_with("x")
}

// The heights' column may have any name but a setting's. If only blanks divide the columns, it
// starts after the positions' unit.
fn has_microns_in_column(columns: [List<Text>], has_positions: Bool) -> Bool {
  own = match columns {
    [first, ..] if not has_positions => first[..]
    [_, second, ..] => second[..]
    [both] => both[(both.find_where(word => unit_of(word) == :millimeter) else return false)..]
    [] => return false
  }

  at = own.find_where(word => unit_of(word) == :micron) else return false
  not names_setting(own[..at])
}

// Whatever is in brackets, after a slash or in another alphabet might be a unit that isn't listed.
fn may_hide_unit(plain: Str, known_units: Int) -> Bool {
  plain.bytes.count(c => c is '(' | '[' | '{' | '<' | '/') > known_units
    or plain.char_list().any(c => c > last_latin_letter)
}

const last_latin_letter = '\u{24f}'

// If only blanks divide the columns, a unit is known to be the heights' only when it comes last.
fn has_unit_on_positions(columns: [List<Unit?>]) -> Bool {
  require columns.size >= 1

  words = columns[0]
  own = if columns.size == 1 { words[..words.size - 1] } else { words[..] }
  own.any(unit => unit is not none)
}
