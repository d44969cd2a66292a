import ./caption { is_comment }
import ./stylus

// The ways that a column's name and its unit are put together.
const forms: List<Text> = [
  "N (U)",
  "N[U]",
  `N {U}`,
  "N <U>",
  "N U",
  "N_U",
  "N-U",
  "N.U",
  "N/U",
  "NU",
  "N in U",
  "N_in_U",
  "N in (U)",
  `"N (U)"`,
  "N\u{a0}U",
  "U",
]

const millimeters: List<Text> = ["mm", "MM", "Millimeters", "millimetre", "millimètres"]
const microns: List<Text> = ["um", "µm", "μm", "\u{fffd}m", "uM", "UM", "microns", "Micrometres"]

const others: List<Text> = [
  "m", "Meters", "metre", "cm", "centimeters", "nm", "nanometres", "pm", "in", "IN", "inch",
  "Inches", "uin", "µin", "µinch", "microinches", "mil", "mils", "thou", "thousandths", "ft", "Å",
  "angstroms", "millimicrons", "мм", "毫米", "㎜",
]

fn column(form: Str, name: Str, unit: Str) -> Text {
  form.replace("U", "?").replace("N", name).replace("?", unit)
}

test "named units are accepted just when they're mm and then µm, however they're written" {
  (form, gap) = (each(forms), each(",", " "))
  (x, z) = each(("X", "Z"), ("position", "height"))
  all = millimeters + microns + others
  var wrong = List<Text>()
  for along in all {
    for up in if millimeters.has(along) { all[..] } else { ["um", along][..] } {
      heading = column(form, x, along) + gap + column(form, z, up)
      if has_usable_units(heading, true) != (millimeters.has(along) and microns.has(up)) {
        wrong.push(heading)
      }
    }
  }

  expect wrong == []
}

test "a heading names µm for the heights, however it's written" {
  (form, gap, unit) = (each(forms), each(",", " "), each(microns))
  (x, z) = each(("X", "Z"), ("position", "height"))
  expect names_microns_for_heights(column(form, x, "mm") + gap + column(form, z, unit), true)
  expect names_microns_for_heights(column(form, z, unit), each(true, false))
}

test "the heights' unit is enough, if it's µm" {
  (form, (start, has_positions)) = (each(forms), each(("", false), ("x,", true), ("x ", true)))
  for unit in millimeters + microns + others {
    // With no name for the heights, "x um" gives its unit to the positions.
    is_usable = microns.has(unit) and (start, form) != ("x ", "U")
    expect has_usable_units(start + column(form, "z", unit), has_positions) == is_usable
  }
}

test "the positions' unit isn't taken for the heights'" {
  expect not has_usable_units("x ({each("um", "mm")}){each(",", ";", "\t", " ")}height", true)
  expect not has_usable_units("z in mm, step in um", false)
}

test "a unit is found when it's joined to any name" {
  heading =
    each("Wegmm,Höhemm", "mmX,mmZ", "inX,inZ", "Wegµm,Höheµm", "LateralUm,VerticalUm", "x1m,z1m")
  expect not has_usable_units(heading, true)
}

test "what might be another unit is refused, unless mm and µm are named too" {
  heading = each(`x ("), z (")`, "x,z [counts]", "x (lines), z (um)", "x/pt z/pt", "位置,高度")
  expect not has_usable_units(heading, true)
  expect has_usable_units(each("x (mm), z (um) [raw]", "位置 (mm),高度 (µm)"), true)
}

test "a scaled unit is refused" {
  expect not has_usable_units("x (mm), z ({each("10um", "um/100", "0.1um", "1e3um")})", true)
}

test "ordinary words aren't units" {
  heading = each(
    "x,z(x)",
    "Position,Height",
    "Weg;Höhe",
    "column1 column2",
    "Distance along shaft,Surface height from datum",
    "Profilometer travel,Summit",
    "Diameter,Maximum within margin",
    "x, z (um) filtered",
  )
  expect has_usable_units(heading, true)
}

fn loads(top: Str, is_in_microns: Bool = false) -> Bool {
  _ = stylus.parse("{top}\n0,1\n1,2", none, is_in_microns) catch _ { return false }
  true
}

test "units in the comments above a trace have to be mm and µm too" {
  (form, gap, below) = (each(forms), each(",", " ", "\n# "), each("", "\nx,z", "\n# shaft 7"))
  for unit in millimeters + microns + others.filter(other => other.bytes.is_ascii()) {
    top = "# " + column(form, "X", "mm") + gap + column(form, "Z", unit) + below

    // An mm that's alone in its comment might be the heights'.
    is_usable = microns.has(unit) and not top.starts_with("# mm\n")
    expect (top, loads(top, is_in_microns: true)) == (top, is_usable)
    expect (top, loads(top)) == (top, is_usable and below == "")
  }
}

test "remarks and settings aren't taken for the columns' units" {
  remark = each(
    "# In for rework (2026/10/10), measured in the shop",
    "# feed 0.2 mm/turn, cutoff 0.8mm, 1 inch shaft",
    "# feed_mm=0.2; tip (um): 2",
    "# depth of cut in mm: 0.5",
    "# 外径",
  )
  expect loads(remark + each("", "\nx,z", "\n# x_mm,z_um"), is_in_microns: true)
}

test "units beside the numbers overrule the comments above them" {
  expect not loads("# drawing is in inches", is_in_microns: true)
  expect loads("# drawing is in inches\n" + each("x (mm),z (um)", "x,z (um)", "# x_mm,z_um"))
}

// What a comment might give a unit to.
const positions_alone: List<Text> = [
  "x", "X axis", "Positions", "x values", "lateral distance", "column 1: x", "shaft 7, x",
  "Surface profile; x",
]

const other_subjects: List<Text> = [
  "z", "Heights", "profile", "Höhe", "z position", "x and z", "z, x", "x and Hauteur", "x/z",
  "both", "all", "dimensions", "data", "cutoff", "x step",
]

const remark_forms: List<Text> = ["N in U", "N (U)", "N unit: U", "N_U", "N, U", "N are in U"]

test "a comment's mm loads just when it's the positions' alone, whatever names µm after it" {
  (form, gap) = (each(remark_forms), each(", ", "\n# ", "\n# shaft 7\n# "))
  last = each("z in um", "roughness (um)", "tip radius in um")
  for subject in positions_alone + other_subjects {
    top = "# " + column(form, subject, "mm") + gap + last
    expect (top, loads(top, is_in_microns: true)) == (top, positions_alone.has(subject))
  }
}

test "only a heading overrules an mm that might be the heights'" {
  form = each(remark_forms)
  for subject in other_subjects + ["", "diameter", "Wysokość", "高度", "x 和 高度"] {
    top = "# " + column(form, subject, "mm")
    expect (top, loads("{top}\n# x_mm,z_um", is_in_microns: true)) == (top, false)
    expect stylus.parse("{top}\n# z in um\n1\n2", 500.0, true) fails stylus.BadTrace { .. }
    expect loads("{top}\nx_mm,z_um")
  }
}

test "an mm isn't the positions' or a number's just because they're mentioned" {
  top = each(
    "# x in mm, z too",
    "# x in mm and so are the heights",
    "# heights of shaft 7 in mm",
    "# height in mm (5601 points)",
  )
  expect not loads("{top}\n# roughness in um", is_in_microns: true)
}

test "a comment that labels both columns may call the first anything but a height or a setting" {
  expect loads(each("# Länge (mm);Tiefe (µm)", "# Scan length [mm] z [um]", "# units: mm, um"))
  expect not loads(
    each("# Höhe (mm);Rauheit (µm)", "# units: mm, roughness: um", "# z mm, um"),
    is_in_microns: true,
  )
}

const with_positions: List<Text> = [
  "x",
  "Positions",
  "x values",
  "x and z",
  "Z and X",
  "x & z",
  "x+z",
  "XZ",
  "position/height",
  "x,z each",
  "measurements",
  "x/z",
  "x, y and z",
  "position and height",
  "length and height",
  "Weg und Höhe",
  "both",
  "both columns",
  "x,z both",
  "x,z all",
  "",
  "units",
  "all values",
  "all lengths",
  "everything",
  "coordinates",
  "shaft, units",
  "x,z; units",
]

const heights_alone: List<Text> = [
  "z",
  "Heights",
  "all heights",
  "z values",
  "z position",
  "Höhe",
  "roughness and waviness",
]

test "a file with positions loads just when its µm isn't theirs too" {
  (start, form, unit) =
    (each("", "# "), each("N in U", "N (U)", "N: U", "N unit: U"), each(microns))
  for subject in with_positions + heights_alone {
    top = start + column(form, subject, unit)
    expect (top, loads(top, is_in_microns: true)) == (top, heights_alone.has(subject))
  }
}

test "only a heading overrules a comment that gives µm to the positions" {
  below = each("x,z", "# shaft 7", "# z in um", "# x_mm,z_um", "x,z (um)", "x_mm,z_um")
  for subject in with_positions + ["x, z"] {
    top = "# {subject} in um\n{below}"
    expect (top, loads(top, is_in_microns: true)) == (top, below is "x,z (um)" | "x_mm,z_um")
  }
}

// Each of these gives µm as the unit of the heights, in a file that has positions too.
const stating: List<Text> = [
  "x (mm),z (um)",
  "x,z (µm) filtered",
  "x height_um",
  "x, mm; z, um",
  "Weg [mm] Höhe [µm]",
  "position,Channel_1 (um)",
  "# x_mm,z_um",
  "# Weg (mm);Rauheit (µm)",
  "# x,z (um)",
  "position,value (um)",
  "x,distance (um)",
  "# x, mm; z, um",
  "# Height, unit: µm",
  "# Heights are in microns.",
  "# shaft 7, tip 2 um, z in um",
]

// None of these does, though most of them mention µm.
const silent: List<Text> = [
  "x,z",
  "x,z,error (um)",
  "x z tip=2um",
  "# shaft 7",
  "# z1_mm",
  "# tip 2 um",
  "# tip radius in um",
  "# tip, um",
  "# 先端 µm",
  "# x (mm), sampling interval (um)",
  "# z resolution in um",
  "# Ra value in um",
  "# z (0.1 um)",
  "# z (um x 10)",
  "# roughness (um): 1.6",
  "# depth 2 um",
  "# checked with a micrometer",
]

// Each of these might give mm to the heights, or µm to the positions.
const doubtful: List<Text> = [
  "# cutoff in mm, Ra in um",
  "# diameter in mm, runout in um",
  "x (um)",
  "position/um",
  "# x (um), z",
  "# Xum",
  "# um, not sure",
]

test "a file loads just when the last line above its samples names µm for the heights" {
  (last, gap) = (each(stating + silent), each("", "\n", "\n \t\n"))
  expect (last, loads(last + gap)) == (last, stating.has(last))
}

test "the user can state the unit for a file that doesn't" {
  expect loads(each(stating + silent + [""]), is_in_microns: true)
}

test "a doubtful line is refused, even if the user states the unit" {
  expect not loads(each(doubtful), is_in_microns: each(false, true))
}

test "a last comment that only names µm needs a heading above it" {
  expect not loads("# units: um") and loads("x (mm),z (um)\n# units: um")
}

test "no earlier line can name the heights' unit for the last one" {
  (first, last) = (each(stating + silent + doubtful), each(silent + doubtful))
  expect not loads("{first}\n{last}")
}

test "a remark above the line that names µm doesn't matter" {
  expect loads("# shaft 7, tip 2 um\n\n" + each(stating))
}

test "a comment among the samples doesn't name their unit" {
  expect not loads("-1,0\n" + each(stating.filter(line => is_comment(line))))
}

test "heights alone need their unit too" {
  (top, is_stated) = each(
    ("z (um)", true),
    ("Höhe [µm]", true),
    ("# z_um", true),
    ("# heights in µm", true),
    ("# units: um", true),
    ("", false),
    ("z", false),
    ("step (um)", false),
    ("z, error (um)", false),
    ("# step in um", false),
    ("# step 1 um", false),
  )
  read: stylus.Trace? = stylus.parse("{top}\n1\n2", 500.0) catch _ { none }
  expect (top, read is not none) == (top, is_stated)
}
