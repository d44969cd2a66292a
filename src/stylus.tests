fn parse_microns(text: Str, step: Step?) -> Trace { parse(text, step, is_in_microns: true) }

fn refusal(text: Str, step: Step? = none) -> (Problem, Int?) {
  _ = parse_microns(text, step) catch e { return (e.problem, e.line) }
  panic("it was accepted")
}

test "positions and heights are read, whatever separates them" {
  gap = each(",", ", ", ";", "\t", "  ")
  read =
    parse_microns("\u{feff}# shaft\r\nx{gap}z\r\n\r\n2.000{gap}1.5\r\n2.002{gap}-2.5e-1\r\n", none)
  expect read.heights == [1500, -250] and read.step.is_near(2000.0, 1.0e-6)
  expect read.position(1) == 2_002_000
}

test "heights alone take their step from the caller" {
  expect parse_microns("1\n2\n", 500.0) == Trace { step: 500.0, heights: [1000, 2000] }
  expect refusal("1\n2\n") == (:needs_step, 1)
  expect refusal("1,5\n2,5\n", 500.0) == (:extra_step, 1)
}

test "a step can't take the positions out of range" {
  expect refusal("1\n2\n3\n", 1.0e12) == (:out_of_range, none)
}

test "heights go up to a meter, and positions up to a kilometer" {
  expect parse_microns("-1e6,1e6\n1e6,-1e6", none).heights == [1_000_000_000, -1_000_000_000]
  expect parse_microns("1\n2", 1.0e12).position(1) == 1_000_000_000_000
  expect refusal("0,0\n{each("1,1000000.001", "1,-1000000.001", "1000000.001,0")}")
    == (:out_of_range, 2)
}

test "a heading may name mm and µm" {
  heading = each("x_mm,z_um", "X [mm];Z [µm]", "x in mm, z in microns", "mm \u{fffd}m")
  expect parse("{heading}\n0,1\n1,2", none).heights == [1000, 2000]
}

test "a heading with other units is refused" {
  heading = each("x_mm,z_mm", "x (um), z (um)", "x (in), z (in)", "x, z in mm", "mm,nm", "µin")
  expect refusal("{heading}\n0,1\n1,2") == (:wrong_units, 1)
}

test "the heading of heights alone is checked too" {
  expect parse("z (um)\n1\n2", 500.0).heights == [1000, 2000]
  expect refusal("# shaft\n\nZmm\n1\n2", 500.0) == (:wrong_units, 3)
}

test "any heading is read or refused" (heading: Text, is_in_microns: Bool) {
  read = parse("{heading}\n0,1\n1,2", none, is_in_microns) catch _ { return }
  expect read.heights.last_items(2) == [1000, 2000]
}

test "a damaged line is refused and not skipped" {
  line = each("1,oops", "oops", "1,nan", "1,inf", "1,2,3", "0,001;1,25")
  expect refusal("0,1\n{line}\n2,3") == (:not_numbers, 2)
  expect refusal("0.0x,1\n1,2\n2,3") == (:not_numbers, 1)
  expect refusal("0,1\n1,1e300") == (:out_of_range, 2)
}

test "a file loads just when each height is in its own cell, whichever cells are empty" {
  (gap, blank) = (each(",", ";", "\t", ", ", " ; ", " \t", ",\t"), each("", " "))
  (step, row, has_heading) = (each(none, some(500.0)), each(0..3), each(false, true))
  first = if step is none { 0 } else { 1 }

  // One row tries every choice of filled cells. The others have just a position and a height.
  for filled in 1..1 << (4 - first) {
    is_filled = List.filled_by(4, cell => cell < first or ((filled >> (cell - first)) & 1) == 1)
    var rows: List<List<Text>> = List.filled_by(3, i => ["{i}", "{i}.25", blank, blank])
    rows[row] = List.filled_by(4, cell => {
      if is_filled[cell] { ["{row}", "{row}.25", "8", "9"][cell] } else { "{blank}" }
    })

    if has_heading { rows.insert(0, ["x", "z", "error", "flag"]) }
    text = rows.map(cells => cells[first..].join(gap)).join("\n")
    heights: List<Height> = (parse_microns(text, step).heights) catch _ { [] }
    expected: List<Height> = if is_filled == [true, true, false, false] {
      [250, 1250, 2250]
    } else {
      []
    }

    expect (text, heights) == (text, expected)
  }
}

test "a tab at the start of a line ends an empty cell, even if every height is missing" {
  expect refusal("{each("z\terror", "# z\terror", "0")}\n\t1\n\t1", 500.0).1 == 2
}

test "a cell that holds only a blank of another kind is empty too" {
  (gap, blank) = (each(",", "\t"), each("\u{a0}", "\r"))
  expect refusal("0{gap}1\n1{gap}{blank}{gap}2") == (:empty_cell, 2)
}

test "blanks that indent the lines or pad the cells aren't empty cells" {
  text = each("  0   1\n  1   2", "x z\n\t0\t1\n\t1\t2", "0,1\n\t1,2", "0,\t1\n1\t;\t2\t\t")
  expect parse_microns(text, none).heights == [1000, 2000]
  expect parse_microns("z\n\t1\n\t2", 500.0).heights == [1000, 2000]
}

test "a first sample that the instrument lost isn't skipped as a heading" {
  lost = each("NaN", "nan", "Inf", "infinity")
  expect refusal("{lost}\n1\n2", 500.0) == (:not_numbers, 1)
  expect refusal("{lost},{lost}\n0,1\n1,2") == (:not_numbers, 1)
}

test "quoted numbers are refused alike on the first line and on a later one" {
  (quote, gap) = (each("\"", "'"), each(",", ";", "\t", " "))
  number = quote + each("0.000", "2", "-3.5", "+.5e-3", "NaN", "inf") + quote
  (line, good, step) =
    each<(Text, Str, Step?)>((number + gap + number, "5,1", none), (number, "1", 500.0))
  expect refusal("{line}\n{good}", step) == (:not_numbers, 1)
  expect refusal("{good}\n{line}", step) == (:not_numbers, 2)
}

test "a trace needs two samples" { expect refusal(each("", "x,z", "0,1")) == (:too_few, none) }

test "positions have to rise evenly" {
  expect refusal("0,0\n1,0\n1,0") == (:not_rising, 3)
  expect refusal("0,0\n1e-9,0") == (:not_rising, none)
  expect refusal("0,0\n1,0\n2,0\n3,0\n5,0\n6,0") == (:uneven, 5)
  expect refusal("0,0\n7,0\n14,0\n21,0\n34,0\n47,0\n60,0") == (:uneven, 3)
}

test "positions that were rounded are still even" {
  expect parse_microns("0,0\n.0003,0\n.0007,0\n.001,0", none).step.is_near(333.33, 0.01)
}

test "heights read back exactly" (first: Height, second: Height, rest: List<Height>) {
  heights = [first, second] + rest
  text = heights.map(height => "{units.Microns.units(height)}").join("\n")
  expect parse_microns(text, 1000.0).heights == heights
}

test "any text after two good lines is read or refused" (text: Text) {
  read = parse_microns("0,1\n1,2\n{text}", none) catch _ { return }
  expect read.heights[..2] == [1000, 2000]
}
