import ./bands
import ./marks
import ./stylus { Height }
import ./surfaces { drawn_part, scallop, surface }

fn stops_in(heights: [Height]) -> List<Size> {
  (separated, layout) = (bands.separate(heights, 800), Layout.new(heights.size, 800))
  place(separated.roughness, layout, marks.find_period(separated, layout) else panic("no marks"))
}

test "each mark has its crest" {
  expect stops_in(surface(4800, x => scallop(x - 50.0, 200.0, 6000.0)))
    == List.filled_by(20, i => 450 + 200 * i)

  // The marks in an incomplete length can be jumped to as well.
  expect stops_in(surface(5400, x => scallop(x - 50.0, 200.0, 6000.0))).last() == 4850
}

test "n marks along is n periods along, whatever their form" {
  part = drawn_part(each(0..100), :undamaged)
  found = stops_in(part.heights)
  for i, sample in found {
    expect (F64(sample - found[0]) / part.period).is_near(F64(i), 0.2)
  }

  expect F64(found.size).is_near(F64(part.heights.size - 800) / part.period, 2.0)
}
