// Reads a caption, which is a heading or a comment above a trace's samples. The rules that judge it
// are in heading.stet, and they see it in two ways:
// - Its columns say where each word stands. Use them to ask whether a unit is mentioned at all, or
//   is in the heights' place.
// - Its phrases say what each unit belongs to. Use them for free text, which has other units too.
import ./vocabulary {
  Role, Unit, has_any, names_heights, run_together_words, unit_of, without_axis,
}

const between_columns = ascii_set(",;\t")
const between_words = ascii_set_where(c => c is not 'a'..='z' | '0'..='9')
const digits = ascii_set("0123456789")

// A word is a run of letters and digits, so "z1" isn't "z", and "2um" isn't "um".
pub type Column = List<Text>

// A unit with the words that lead up to it, or else a column's last words if no unit follows them.
pub data Phrase { words: List<Text>, unit: Unit?, column: Size }

pub type Caption {
  pub readonly is_comment: Bool,
  // The line as it was written, and after `simplified`.
  pub readonly written: Str,
  pub readonly plain: Text,
  pub readonly columns: List<Column>,
  pub readonly phrases: List<Phrase>,
}

pub fn is_comment(line: Str) -> Bool { line.trim().starts_with("#") }

pub fn Caption.new(line: Str) -> Caption {
  plain = simplified(line)
  columns = plain.split_in(between_columns).map(column => words_in(column))
  phrases = phrases_in(plain)
  Caption { is_comment: is_comment(line), written: line, plain, columns, phrases }
}

// Returns the line in lower case, with blanks between the parts of "LateralUm" or "heightum".
fn simplified(line: Str) -> Text {
  var spaced = "", is_after_lower = false
  for c in line.replace("uM", "um").chars {
    match c {
      // The micro sign has two spellings in Unicode, and from a Latin-1 file it arrives as U+FFFD.
      'µ' | 'μ' | '\u{fffd}' => spaced.add(" u")
      '\u{a0}' => spaced.add(" ")
      'A'..='Z' if is_after_lower => spaced.add(" {c.lower_ascii()}")
      else => spaced.push_char(c.lower_ascii())
    }

    is_after_lower = c is 'a'..='z'
  }

  spaced = spaced.replace("position", "pos").replace("distance", "dist")
  for name in run_together_words { spaced = spaced.replace(name, " {name} ") }

  // A height is often called z(x).
  spaced.replace("(x)", "")
}

fn words_in(text: Str) -> List<Text> {
  text.split_in(between_words).filter(word => not word.is_empty()).map(word => "{word}")
}

// Returns the unit that each of these words names where it stands.
fn units_by_word(words: [Text]) -> List<Unit?> {
  List.filled_by(words.size, i => if is_preposition(words, i) { none } else { unit_of(words[i]) })
}

// In "x in mm" the "in" isn't inches, but in "x in z um" and "x in zum" it is.
fn is_preposition(words: [Text], at: Size) -> Bool {
  words[at] == "in"
    and 0 < at < words.size - 1
    and unit_of(words[at + 1]) is not none
    and without_axis(words[at + 1]) == words[at + 1]
}

// Returns the unit of each run of letters, for each column that has any. So unlike the words and
// the phrases, this finds a unit that's joined to a number, as in "z1mm".
pub fn Caption.units_by_column(self) -> List<List<Unit?>> {
  @columns
    .map(words => units_by_word(words.flat_map(word => without_digits(word))))
    .filter(units => not units.is_empty())
}

fn without_digits(word: Str) -> List<Text> {
  word.split_in(digits).flat_map(part => words_in(part))
}

// Returns every unit in the columns, whatever it belongs to.
pub fn Caption.mentioned_units(self) -> List<Unit> {
  @units_by_column().flat_map(units => units.filter_map(unit => unit))
}

// Returns the phrases' units, which leave out any that's beside a number.
pub fn Caption.phrase_units(self) -> List<Unit> { @phrases.filter_map(phrase => phrase.unit) }

// Whether the phrase has a word with this role, and no unit of its own.
pub fn Phrase.is_bare(self, role: Role) -> Bool { @unit is none and has_any(@words, [role]) }

// A unit beside a number is that number's, as in "feed 0.2 mm" or "feed (mm): 0.2", so its phrase
// is left out.
fn phrases_in(plain: Str) -> List<Phrase> {
  var phrases = List<Phrase>()
  for column, text in as_sentence(plain).split_in(between_columns) {
    var lead = List<Text>()
    parts = text.split_in(digits)
    for i, part in parts {
      words = words_in(part)
      for j, unit in units_by_word(words) {
        if unit is none {
          lead.push(words[j])
          continue
        }

        // The name may be joined to its unit, as in "Xmm", or have a comma after it, as in "x, mm".
        axis = words[j].replace(without_axis(words[j]), "")
        if axis != "" { lead.push(axis) }
        if lead.is_empty() and phrases.last() is some(name) and name.unit is none {
          lead = name.words
          _ = phrases.pop()
        }

        is_after_number = i > 0 and j == 0
        is_before_number =
          i < parts.size - 1 and j == words.size - 1 and not is_whole_statement(lead, part)
        if not is_after_number and not is_before_number {
          phrases.push(Phrase { words: lead, unit, column })
        }

        lead = []
      }
    }

    if not lead.is_empty() { phrases.push(Phrase { words: lead, unit: none, column }) }
  }

  phrases
}

// Spells out the signs that join two names, as in "x & z" and "position/height". An "in" between
// blanks becomes "is". It isn't inches, but it parts a unit from a number, as in "shaft 7 in mm".
fn as_sentence(plain: Str) -> Text {
  plain
    .replace("&", " and ")
    .replace("+", " and ")
    .replace("/z", " and z")
    .replace("/ height", " and height")
    .replace(" in ", " is ")
}

// In "height in mm (5601 points)", unlike "height in mm: 12", the unit isn't the next number's.
fn is_whole_statement(lead: [Text], text: Str) -> Bool {
  names_heights(lead) and lead is [.., "is"] and text.trim().bytes.last() is not some(':' | '=')
}
