// Which files the program loads, and what it says of those that it refuses.
import math
import ./main {
  both_columns, fine_job, height_alone, is_refused, part_job, save_file, save_part, screen_of,
}
import ./screens { has_finish, line_of }
import ./surfaces { wave }

with main

const wrong_units =
  "line 1: the heading has to give positions in mm and heights in µm, even with --um"

test "a bad file is refused with its line" {
  run_as_written()
  expect is_refused(fine_job, "no such file")
  save_file("0,1\n1,x\n")
  expect is_refused(fine_job, "line 2: expected a height")
}

test "a file with two things wrong is refused for the one that's checked first" {
  run_as_written()
  (text, message) = each<(Str, Str)>(
    ("x (mm),z (mm)\n0,1\n1,x", wrong_units),
    ("# height in mm\n0,1\n1,x", "line 3: expected a height"),
    ("# height in mm\n0,1", wrong_units),
    ("x,z\n0,1", "a trace needs at least two samples"),
    ("x,z\n0,1\n1,1\n2,1\n3,1\n5,1\n6,1", "line 6: the positions aren't evenly spaced"),
  )
  save_file(text)
  expect is_refused(fine_job, message)
}

test "positions that are rounded too coarsely are uneven, but their heights load alone" {
  run_as_written()
  save_part(x => wave(x, 0.1, 3.0), count: 4481, step: 1250, row: (x, z) => {
    "{x.to_fixed(3)},{z.to_fixed(7)}"
  })

  expect is_refused(fine_job, "the positions aren't evenly spaced")
  save_part(x => wave(x, 0.1, 3.0), "z (um)", count: 4481, step: 1250, row: height_alone)
  shown = screen_of("{fine_job} --step 1.25")
  expect has_finish(shown, "TOO ROUGH", 1.910)
  expect line_of(shown, "Samples").starts_with("6 × 640 used of 4481")
}

test "a rough shaft that's written in mm gets no verdict" {
  run_as_written()
  heading = each("x (millimeters),z (millimeters)", "Xmm,Zmm", "# x_mm,z_mm")
  save_part(x => 0.001611 * (math.pi * x / 0.01).cos(), heading, count: 480, step: 10_000)
  expect is_refused("part.csv --feed 0.2 --limit 1.2", "line 1: the heading has to give")
}

test "a rough shaft in mm gets no verdict if its file doesn't give the heights' unit" {
  run_as_written()
  save_part(x => wave(x, 0.2, 0.003), top: each("", "x,z", "# z1_mm", "# tip 2 um"))
  expect is_refused(part_job, "--um")
}

test "--um doesn't overrule a file that names other units" {
  run_as_written()
  save_part(x => wave(x, 0.2, 0.003), top: "x (mm),z (mm)")
  expect is_refused(part_job + each("", " --um"), "line 1: the heading has to give")
}

test "heights in µm are measured once the file or --um says so" {
  run_as_written()
  (top, flag) = each(("", "--um"), ("# x_mm,z_um", ""))
  save_part(x => wave(x, 0.2, 3.0), top: "")
  expect is_refused(part_job, "--um")
  save_part(x => wave(x, 0.2, 3.0), top)
  expect has_finish(screen_of("{part_job} {flag}"), "TOO ROUGH", 1.914)
}

test "heights alone are measured once the file or --um says that they're in µm" {
  run_as_written()
  (top, flag) = each(("", "--um"), ("z (um)", ""))
  save_part(x => wave(x, 0.2, 3.0), "", row: height_alone)
  expect is_refused("{part_job} --step 1", "--um")
  save_part(x => wave(x, 0.2, 3.0), top, row: height_alone)
  expect has_finish(screen_of("{part_job} --step 1 {flag}"), "TOO ROUGH", 1.914)
}

test "heights that a comment gives in mm are refused, though another mentions µm" {
  run_as_written()
  top = each(
    "# height in mm\n# roughness in um",
    "# height in mm\n# tip radius in um",
    "# Z unit: mm\n# Roughness unit: um",
    "# x and z in mm\n# roughness values in um",
    "# z (mm)\n# scratch depth (um)",
    "# Höhe in mm\n# roughness in um",
    "# heights in mm, roughness in um",
  )
  save_part(x => wave(x, 0.1, 0.005), top)
  expect is_refused(fine_job + each("", " --um"), "heights in µm, even with --um")
}

test "mm may be the positions' or a number's, or be overruled by a heading" {
  run_as_written()
  top = each(
    "# x in mm\n# z in um",
    "# feed 0.1 mm\n# z in um",
    "# x in mm, z in um",
    "# Weg (mm),Höhe (µm)",
    "# diameter in mm\nx (mm),z (um)",
  )
  save_part(x => wave(x, 0.1, 5.0), top)
  expect has_finish(screen_of(fine_job), "TOO ROUGH", 3.185)
}

test "positions in µm aren't read as mm" {
  run_as_written()
  top = each(
    "x and z in um",
    "x,z (both um)",
    "# x and z in um",
    "# position and height in microns",
    "# units: um",
  )
  save_part(x => wave(x, 0.1, 5.0), top, 22_401, step: 250, row: (x, z) => {
    both_columns(1000.0 * x, z)
  })

  expect is_refused(fine_job + each("", " --um"), "has to give positions in mm")
}

test "µm may be the heights' alone, or the whole file's if it has only heights" {
  run_as_written()
  (top, flag) = each(("x,z (um)", ""), ("# z in um", ""), ("# units: um", " --step 0.25"))
  save_part(x => wave(x, 0.1, 5.0), top, 22_401, step: 250, row: (x, z) => {
    if flag == "" { both_columns(x, z) } else { height_alone(x, z) }
  })

  expect has_finish(screen_of(fine_job + flag), "TOO ROUGH", 3.186)
}

test "a heading's comma divides its columns, but a comment's doesn't" {
  run_as_written()
  save_part(x => wave(x, 0.1, 3.0), top: "x, z in um")
  expect has_finish(screen_of(fine_job), "TOO ROUGH", 1.911)
  save_part(x => wave(x, 0.1, 3.0), top: "# x, z in um")
  expect is_refused(fine_job + each("", " --um"), wrong_units)
}

test "a comment's refusal names line 1 whichever comment it was, and a heading cures it" {
  run_as_written()
  comments = "# shaft 7\n# cutoff in mm\n# z in um"
  save_part(x => wave(x, 0.1, 3.0), top: "{comments}\nx (mm),z (um)")
  expect has_finish(screen_of(fine_job), "TOO ROUGH", 1.911)
  save_part(x => wave(x, 0.1, 3.0), top: comments)
  expect is_refused(fine_job + each("", " --um"), wrong_units)
}

test "a heading may be in Latin-1" {
  run_as_written()
  save_part(x => wave(x, 0.1, 3.0), top: "Weg [mm];Höhe [µm]".char_list().map(c => u8(Int(c))))
  expect has_finish(screen_of(fine_job), "TOO ROUGH", 1.911)
}

// Saves a part with a column for errors. From `lost` mm on, it has an error and no height.
fn save_part_with_errors(gap: Str, has_positions: Bool, lost: F64) {
  first = if has_positions { 0 } else { 1 }
  save_part(
    x => wave(x, 0.1, 3.0),
    ["x (mm)", "z (um)", "error"][first..].join(gap),
    row: (x, z) => {
      cells: List<Text> = if x < lost { ["{x}", z.to_fixed(3), ""] } else { ["{x}", "", "1"] }
      cells[first..].join(gap)
    },
  )
}

test "a missing height isn't taken from the next column" {
  run_as_written()
  (gap, flag) = (each(",", ";", "\t", ", "), each("", " --step 1"))
  save_part_with_errors(gap, flag == "", lost: 4.0)
  expect is_refused(fine_job + flag, "line 4002: there's an empty cell")
}

test "an empty column after the heights does no harm" {
  run_as_written()
  (gap, flag) = (each(",", ";", "\t", ", "), each("", " --step 1"))
  save_part_with_errors(gap, flag == "", lost: F64.infinity())
  expect has_finish(screen_of(fine_job + flag), "TOO ROUGH", 1.911)
}

test "quoted numbers aren't taken for a heading" {
  run_as_written()
  save_part(x => wave(x, 0.1, 3.0), "", row: (x, z) => "\"{x.to_fixed(4)}\",\"{z.to_fixed(3)}\"")
  expect is_refused(
    fine_job + each("", " --um"),
    "line 1: expected a height, or a position and a height",
  )
}

test "a heading may be in quotes" {
  run_as_written()
  save_part(x => wave(x, 0.1, 3.0), top: `"x (mm)","z (um)"`)
  expect has_finish(screen_of(fine_job), "TOO ROUGH", 1.911)
}
