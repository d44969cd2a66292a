// Checks the units in a trace file's heading. Heights in mm that were read as µm would pass any
// limit, so µm has to be named, and where a heading might name other units, it's refused.
import ./vocabulary {
  Unit, could_label_positions, has_any, has_role, names_heights, names_only_positions,
  names_positions, names_setting, names_whole_file, run_together_words, unit_of, without_axis,
}

// A power of ten would scale the numbers, as in "z (0.1 um)".
const scales = "10 0. 1e"

const between_columns = ascii_set(",;\t")
const digits = ascii_set("0123456789")
const non_letters = ascii_set_where(c => c is not 'a'..='z')
const between_words = non_letters.without("0123456789")

// Returns whether the columns under this heading can be read as mm and µm, or as µm alone.
pub fn has_usable_units(heading: Str, has_positions: Bool) -> Bool {
  plain = simplified(heading)
  if scales.words().any(scale => plain.contains(scale)) { return false }

  columns = plain.split_in(between_columns)
    .map(column => units_by_word(column))
    .filter(words => not words.is_empty())
  named = columns.flat_map(words => words.filter_map(unit => unit))
  if named == expected_units(has_positions) { return true }
  if may_hide_unit(plain, named.size) { return false }
  if has_positions and gives_microns_to_positions(heading) { return false }

  named.is_empty() or (named == [:micron] and not has_unit_on_positions(columns))
}

fn expected_units(has_positions: Bool) -> List<Unit> {
  if has_positions { [:millimeter, :micron] } else { [:micron] }
}

// Returns whether the comments above the first sample let it be read as mm and µm. They're free
// text, so only known units count, and a usable heading that names µm overrules them.
pub fn are_comments_usable(comments: [Str], heading: Str?, has_positions: Bool) -> Bool {
  if heading is some(text) and units_by_word(simplified(text)).any(unit => unit == :micron) {
    return true
  }

  if comments.any(comment => has_doubtful_millimeters(comment)) { return false }
  if has_positions and comments.any(comment => gives_microns_to_positions(comment)) { return false }

  by_comment = comments.map(comment => units_in(comment))
  named = by_comment.flat_map(units => units)
  expected = expected_units(has_positions)

  // The last comment may be the heading itself.
  named.is_empty() or named == [:micron] or named == expected or by_comment.last() == expected
}

// A unit with the words that lead up to it, or else a clause's words that no unit follows.
data Phrase { words: List<Text>, unit: Unit? }

// A unit beside a number belongs to a setting, as in "feed 0.2 mm" or "feed (mm): 0.2", so its
// phrase is left out.
fn phrases_in(line: Str) -> List<Phrase> {
  var phrases = List<Phrase>()

  // This "in" isn't inches, but it does part a unit from a number, as in "shaft 7 in mm".
  text = with_and(simplified(line)).replace(" in ", " is ")
  for clause in text.split_in(between_columns) {
    var lead = List<Text>()
    parts = clause.split_in(digits)
    for i, part in parts {
      words = words_in(part)
      for j, unit in units_by_word(part) {
        if unit is none {
          lead.push(words[j])
          continue
        }

        // The name may be joined to its unit, as in "Xmm", or have a comma after it, as in "x, mm".
        axis = words[j].replace(without_axis(words[j]), "")
        if axis != "" { lead.push(axis) }
        if lead.is_empty() and phrases.last() is some(name) and name.unit is none {
          lead = name.words
          _ = phrases.pop()
        }

        is_setting = (i > 0 and j == 0)
          or (i < parts.size - 1 and j == words.size - 1 and not is_whole_statement(lead, part))
        if not is_setting { phrases.push(Phrase { words: lead, unit }) }
        lead = []
      }
    }

    if not lead.is_empty() { phrases.push(Phrase { words: lead, unit: none }) }
  }

  phrases
}

// In "height in mm (5601 points)", unlike "height in mm: 12", the unit isn't the next number's.
fn is_whole_statement(lead: [Text], text: Str) -> Bool {
  names_heights(lead) and lead is [.., "is"] and text.trim().bytes.last() is not some(':' | '=')
}

// Spells out the signs that join two names, as in "x & z" and "position/height".
fn with_and(plain: Str) -> Text {
  plain
    .replace("&", " and ")
    .replace("+", " and ")
    .replace("/z", " and z")
    .replace("/ height", " and height")
}

fn units_in(line: Str) -> List<Unit> { phrases_in(line).filter_map(phrase => phrase.unit) }

// A comment is free text, so it's only read by columns if it labels both with their units. One
// such as "diameter in mm, runout in um" is a remark.
fn labels_both_columns(comment: Str) -> Bool {
  units_in(comment) == [:millimeter, :micron] and not comment.contains(" in ")
}

// Returns whether the comment has an mm that isn't plainly the positions' alone.
fn has_doubtful_millimeters(comment: Str) -> Bool {
  (phrases, has_labels) = (phrases_in(comment), labels_both_columns(comment))

  // Two units in a row are the columns' in order, as in "x,z (mm,um)".
  if has_labels
      and phrases.has(Phrase { words: [], unit: :micron })
      and not names_heights(phrases[0].words) {
    return false
  }

  for i, phrase in phrases {
    if phrase.unit != :millimeter { continue }

    // A height with no unit of its own may share this one, as in "z, x in mm".
    is_shared = phrases[max(i - 1, 0)..min(i + 2, phrases.size)].any(
      near => near.unit is none and has_any(near.words, [:vertical])
    )
    is_for_positions =
      names_only_positions(phrase.words) or (has_labels and could_label_positions(phrase.words))
    if is_shared or not is_for_positions { return true }
  }

  false
}

// Returns whether this heading or comment gives µm to the positions, by name or as part of the
// whole file.
fn gives_microns_to_positions(line: Str) -> Bool {
  // Its mm is the positions', or else it's refused for that.
  if units_in(line) == [:millimeter, :micron] { return false }

  phrases = phrases_in(line)
  loose = phrases.filter(phrase => phrase.unit is none).flat_map(phrase => phrase.words)
  for i, phrase in phrases {
    words = phrase.words
    if phrase.unit != :micron or names_setting(words) { continue }

    // In "x,z (um)" the unit is the second column's, but in "x,z (all um)" it's shared. So it is in
    // the comment "# x, z in um", which is a sentence.
    reaches_back =
      has_any(words, [:shares_unit]) or (line.starts_with("#") and has_any(words, [:verb]))
    is_theirs = if names_positions(words) {
      reaches_back or not (names_heights(words) or has_microns_in_second_column(line))
    } else if phrases[..i].any(other => other.unit is none and names_only_positions(other.words)) {
      reaches_back
    } else {
      names_whole_file(words) and not names_heights(loose) and not names_setting(loose)
    }

    if is_theirs or has_any(words, [:both_columns]) or has_any(loose, [:both_columns]) {
      return true
    }
  }

  false
}

fn has_microns_in_second_column(line: Str) -> Bool {
  not line.starts_with("#")
    and line.split_in(between_columns) is [_, second, ..]
    and units_in(second) == [:micron]
}

// Returns whether this heading or comment gives µm as the heights' own unit. It's not enough to
// mention µm, as "# tip radius in um" and "x (um)" do.
pub fn names_microns_for_heights(line: Str, has_positions: Bool) -> Bool {
  columns = simplified(line)
    .split_in(between_columns)
    .map(column => telling_words(column))
    .filter(words => not words.is_empty())

  has_columns = not line.starts_with("#") or labels_both_columns(line)
  has_microns_after_height(columns)
    or is_microns_alone(columns.flat_map(words => words))
    or (has_columns and has_microns_in_column(columns, has_positions))
}

fn telling_words(column: Str) -> List<Text> {
  column.split_in(between_words)
    .filter(word => not word.is_empty() and not has_role(word, [:filler]))
    .map(word => "{word}")
}

// A number after the unit makes it a scale or a setting, as in "z (um/100)" or "depth (um): 2".
fn has_microns_after_height(columns: [List<Text>]) -> Bool {
  var is_after_height = false
  for words in columns {
    for i, word in words {
      if is_after_height
          and unit_of(word) == :micron
          and not names_setting(words[..i])
          and not words[i..].any(later => later[0].is_digit()) {
        return true
      }

      is_after_height = has_role(word, [:states_unit])
    }
  }

  false
}

fn is_microns_alone(words: [Text]) -> Bool {
  words is [word] and unit_of(word) == :micron and not word.starts_with("x")
}

// The heights' column may have any name but a setting's. If only blanks divide the columns, it
// starts after the positions' unit.
fn has_microns_in_column(columns: [List<Text>], has_positions: Bool) -> Bool {
  own = match columns {
    [first, ..] if not has_positions => first[..]
    [_, second, ..] => second[..]
    [both] => both[(both.find_where(word => unit_of(word) == :millimeter) else return false)..]
    [] => return false
  }

  at = own.find_where(word => unit_of(word) == :micron) else return false
  not names_setting(own[..at])
}

// Returns the heading in lower case, with blanks between the parts of "LateralUm" or "heightum".
fn simplified(heading: Str) -> Text {
  var spaced = "", is_after_lower = false
  for c in heading.replace("uM", "um").chars {
    match c {
      // The micro sign has two spellings in Unicode, and from a Latin-1 file it arrives as U+FFFD.
      'µ' | 'μ' | '\u{fffd}' => spaced.add(" u")
      '\u{a0}' => spaced.add(" ")
      'A'..='Z' if is_after_lower => spaced.add(" {c.lower_ascii()}")
      else => spaced.push_char(c.lower_ascii())
    }

    is_after_lower = c is 'a'..='z'
  }

  spaced = spaced.replace("position", "pos").replace("distance", "dist")
  for name in run_together_words { spaced = spaced.replace(name, " {name} ") }

  // A height is often called z(x).
  spaced.replace("(x)", "")
}

fn words_in(text: Str) -> List<Str> {
  text.split_in(non_letters).filter(word => not word.is_empty())
}

fn units_by_word(column: Str) -> List<Unit?> {
  words = words_in(column)
  List.filled_by(words.size, i => {
    // In "x in mm" the "in" isn't inches, but in "x in z um" and "x in zum" it is.
    is_preposition = words[i] == "in"
      and 0 < i < words.size - 1
      and unit_of(words[i + 1]) is not none
      and without_axis(words[i + 1]) == words[i + 1]
    if is_preposition { none } else { unit_of(words[i]) }
  })
}

// Whatever is in brackets, after a slash or in another alphabet might be a unit that isn't listed.
fn may_hide_unit(plain: Str, known_units: Int) -> Bool {
  plain.bytes.count(c => c is '(' | '[' | '{' | '<' | '/') > known_units
    or plain.char_list().any(c => c > last_latin_letter)
}

const last_latin_letter = '\u{24f}'

// If only blanks divide the columns, a unit is known to be the heights' only when it comes last.
fn has_unit_on_positions(columns: [List<Unit?>]) -> Bool {
  require columns.size >= 1

  words = columns[0]
  own = if columns.size == 1 { words[..words.size - 1] } else { words[..] }
  own.any(unit => unit is not none)
}
