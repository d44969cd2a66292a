// Draws on four columns and one row, at a nanometer to a dot.
fn drawn(heights: [Nanometers], samples_per_dot: F64) -> Text {
  strongest = Magnification { step: 30 }
  window = Window { left: 0.0, samples_per_dot, dots: 8, magnification: strongest }
  var frame = Frame.new((4, 1))
  draw(edit frame, heights, Axes { window, vertical: strongest, middle: 1.5 }, _ => Style {})
  "{frame.text().trim_end()}"
}

test "higher is up, and the line stops where the trace does" {
  expect drawn([0, 0, 0, 0], 1.0) == "⣀⣀"
  expect drawn([3, 3, 3], 1.0) == "⠉⠁"
}

test "samples that are far apart are joined" { expect drawn([0, 3], 0.25) == "⡤⠞⠁" }

test "one low sample in a thousand still shows" {
  var heights = List.filled(8000, 3)
  heights[2500] = 0
  expect drawn(heights, 1000.0) == "⠉⡏⠉⠉"
}

test "arrows point to what's out of the frame" { expect drawn([9, 9, 9, -9, -9, -9], 1.0) == "˄˅˅" }
