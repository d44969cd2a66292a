// Reads the text of a screen, for the tests.

// What Try can say.
pub const find_wave = "no feed to suggest; find the wave's cause"
pub const no_advice = "no advice from this measurement"

// Returns the line of the screen that has this title, without the title.
pub fn line_of(shown: Str, title: Str) -> Text {
  found = shown.lines().first_where(line => line.starts_with("{title} ")) else panic("no {title}")
  found[title.size..].trim()
}

// Returns the number that first follows these words on the screen.
pub fn figure(shown: Str, words: Str) -> F64? {
  (try shown.cut_text(words).1).cut(' ').0.to_float()
}

// Whether a figure is from `low` to `high` nanometers above the exact one.
pub fn agrees(shown: Str, words: Str, microns: F64, low: F64, high: F64) -> Bool {
  figure(shown, words) is some(read) and low <= 1000.0 * (read - microns) <= high
}

// Whether the screen has this verdict, with an Ra that's within 3 nm of this one.
pub fn has_finish(shown: Str, verdict: Str, ra: F64) -> Bool {
  agrees(shown, "Finish   {verdict}  Ra ", ra, -3.0, 3.0)
}

// Whether Marks has these words, with a spacing that's within 0.0005 mm of this one.
pub fn has_marks(shown: Str, words: Str, spacing: F64) -> Bool {
  figure(shown, "Marks    {words}  every ") is some(read) and read.is_near(spacing, 0.0005)
}

// Whether a cause's line has this share, Ra and spacing, to within what the owner allows.
pub fn has_cause(shown: Str, title: Str, share: Int, ra: F64, spacing: F64? = none) -> Bool {
  line = line_of(shown, title)
  line.cut('%').0.to_int() is some(read)
    and (read - share).abs() <= 1
    and agrees(line, "%  Ra ", ra, -30.0, 30.0)
    and match spacing {
      some(mm) => figure(line, "µm  every ") is some(apart) and apart.is_near(mm, 0.005 * mm)
      none => line.ends_with("µm")
    }
}

// Whether the Stretch line has these positions and this count, with an Ra that's within 3 nm.
pub fn has_stretch(shown: Str, positions: Str, ra: F64, samples: Int) -> Bool {
  line = line_of(shown, "Stretch")
  line.starts_with("{positions} mm  Ra ")
    and agrees(line, "Ra ", ra, -3.0, 3.0)
    and line.ends_with(" µm from {samples} samples")
}
