// The words that are known in a trace file's heading and comments: the units, and the names of what
// a unit can belong to. All of them are in lower case.

pub type Unit = millimeter | micron | other

// These letters are a unit wherever they are in a word. The first that's found counts.
const stems: List<(Unit, Text)> = [
  (:other, "inch microin thous centim decimet nano pico ngstr millimicro zoll"),
  (:millimeter, "millim milim milím"),
  (:micron, "micron microm mikrom"),
]

// These are a unit at the start or the end of a word.
const symbols: List<(Unit, Text)> = [(:millimeter, "mm"), (:other, "cm nm")]

// These are also parts of ordinary words, such as "datum" and "diameter". So they're a unit only
// alone, or joined to an axis.
const whole_words: List<(Unit, Text)> = [
  (:micron, "um"),
  (:other, "m dm km pm meter meters metre metres in ins uin mil mils thou ft foot feet å Å"),
]

pub fn unit_of(word: Str) -> Unit? {
  look_up(stems, stem => word.contains(stem))
    else look_up(symbols, symbol => word.starts_with(symbol) or word.ends_with(symbol))
    else look_up(whole_words, whole => without_axis(word) == whole)
}

fn look_up(spellings: [(Unit, Text)], is_found: fn(Str) -> Bool) -> Unit? {
  (try spellings.first_where(((_, words)) => words.words().any(word => is_found(word)))).0
}

// An axis is a letter that's joined to a unit, as in "xmm" and "umz".
pub fn without_axis(word: Str) -> Str {
  if word.bytes.first() is some('x' | 'y' | 'z' | 'h') {
    word[1..]
  } else {
    word.trim_suffix("x").trim_suffix("z")
  }
}

// What a word can do in a line.
pub type Role =
  | position      // It names the positions.
  | length        // It may name the positions, but too loosely to make an mm theirs.
  | height        // It names the heights.
  | vertical      // Unlike "profile", it would hardly be in a title, so it means the heights.
  | states_unit   // A µm right after it is stated as the heights' unit.
  | setting       // It names something that has a unit but isn't a column.
  | whole_file    // It names all of the numbers.
  | filler        // It names nothing.
  | qualifier     // It can go with a name for the positions without naming anything else.
  | verb          // It makes a comment a sentence.
  | conjunction   // It joins two names.
  | shares_unit   // The unit after it is for the earlier names too.
  | both_columns  // The unit is for both columns, wherever this is in the line.
  | run_together  // It's found even with no blanks around it, as in "heightum".

// Each word is listed once, with all of its roles. "heights" is read as "height s", which is why
// "s" is a filler.
const known_words: List<(Text, List<Role>)> = [
  ("x travel traverse lateral horizontal weg", [:position]),
  ("pos dist", [:position, :run_together]),
  ("length", [:length, :run_together]),
  ("z y h", [:height, :vertical, :states_unit]),
  ("height depth", [:height, :vertical, :states_unit, :run_together]),
  ("vertical höhe hoehe tiefe", [:height, :vertical]),
  ("profile roughness", [:height, :states_unit, :run_together]),
  ("amplitude deviation elevation", [:height, :states_unit]),
  ("tip step spacing interval pitch feed cutoff limit tolerance resolution ra rz", [:setting]),
  ("everything file einheit data numbers xz dimensions measurements", [:whole_file]),
  ("columns coordinates", [:whole_file, :qualifier]),
  ("value", [:whole_file, :qualifier, :states_unit, :run_together]),
  ("all unit units", [:whole_file, :filler, :shares_unit]),
  ("both", [:whole_file, :both_columns]),
  ("the axis column coordinate along scan shaft stylus", [:qualifier]),
  ("s in", [:filler]),
  ("is are", [:filler, :verb]),
  ("and", [:conjunction, :shares_unit]),
  ("und each", [:shares_unit]),
]

const roles_by_word: Map<Text, List<Role>> = Map.of_pairs(
  known_words.flat_map(((words, roles)) => words.words().map(word => ("{word}", roles)))
)

test "no word is listed twice" {
  expect roles_by_word.size == known_words.sum(((words, _)) => words.words().count())
}

pub const run_together_words: List<Text> =
  roles_by_word.keys().filter(word => has_role(word, [:run_together]))

// Whether the word has any of these roles.
pub fn has_role(word: Str, roles: [Role]) -> Bool {
  roles_by_word.get(word) is some(own) and own.any(role => roles.has(role))
}

pub fn has_any(words: [Text], roles: [Role]) -> Bool { words.any(word => has_role(word, roles)) }

pub fn has_only(words: [Text], roles: [Role]) -> Bool { words.all(word => has_role(word, roles)) }

pub fn names_heights(words: [Text]) -> Bool { has_any(words, [:height]) }

pub fn names_setting(words: [Text]) -> Bool { has_any(words, [:setting]) }

// A "z position" or a "vertical distance" is a height.
pub fn names_positions(words: [Text]) -> Bool {
  has_any(words, [:position, :length]) and words is not ["z" | "vertical", "pos" | "dist", ..]
}

pub fn names_only_positions(words: [Text]) -> Bool {
  has_any(words, [:position]) and has_only(words, [:position, :qualifier, :filler])
}

// An unknown word could, such as "Länge".
pub fn could_label_positions(words: [Text]) -> Bool {
  not has_any(words, [:height, :setting, :whole_file, :conjunction])
}

// A unit with no name at all, as in "# in um", is the whole file's too.
pub fn names_whole_file(words: [Text]) -> Bool {
  has_only(words, [:filler]) or (has_any(words, [:whole_file]) and not names_heights(words))
}
