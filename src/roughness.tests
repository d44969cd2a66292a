import ./bands
import ./surfaces { surface, wave }

// Two lengths of 20 samples, with 10 unreliable at each end and 7 left over.
fn measure_two_lengths(used: [Nanometers], excluded: Nanometers, limit: Nanometers) -> Measurement {
  measure(List.filled(10, excluded) + used + List.filled(17, excluded), Layout.new(67, 20), limit)
}

test "Ra and Rz come from the complete lengths alone" (excluded: i32) {
  used = List.filled_by(40, i => [100, -100, 300, -300][i / 20 * 2 + i % 2])
  expect measure_two_lengths(used, excluded, 200)
    == :measured(Roughness { ra: 200, rz: 400, is_within_limit: true })
}

test "Rz is the mean of the lengths' ranges, rounded up" {
  used = List.filled(19, 0) + [-300] + [401] + List.filled(19, 0)
  expect measure_two_lengths(used, 0, 200) is :measured(found) and found.rz == 351
}

test "a fraction of a nanometer over the limit is over the limit" {
  expect measure_two_lengths(List.filled(39, 200) + [201], 0, 200)
    == :measured(Roughness { ra: 201, rz: 1, is_within_limit: false })
}

test "a sine wave's Ra is 2/pi of its amplitude, and its Rz is twice that amplitude" {
  heights = surface(4800, x => wave(x, 100.0, 1000.0) + 3.0 * x)
  :measured(found) = measure(bands.separate(heights, 800).roughness, Layout.new(4800, 800), 800)
    else panic("it wasn't measured")
  expect (found.ra - 637).abs() <= 2 and (found.rz - 2000).abs() <= 6
}

test "there's no verdict without a complete, finely sampled length" {
  expect measure(List.filled(1599, 0), Layout.new(1599, 800), 1600) == :too_short
  expect measure(List.filled(1000, 0), Layout.new(1000, 19), 1600) == :too_coarse
}

test "a stretch has its first sample but not its last, and its Ra is rounded up" {
  heights = List.filled(10, 9000) + [-301, 100] + List.filled(18, 0) + List.filled(37, 9000)
  expect measure_stretch(heights, Layout.new(67, 20), 10, 30) == Stretch { ra: 21, samples: 20 }
}

test "a stretch leaves out the unreliable ends and any part of a length" (excluded: i32) {
  heights = List.filled(10, Int(excluded)) + List.filled(40, -200) + List.filled(17, Int(excluded))
  (from, to, samples) = each((0, 66, 40), (9, 49, 20), (11, 51, 20), (30, 55, 20))
  expect measure_stretch(heights, Layout.new(67, 20), from, to) == Stretch { ra: 200, samples }
}

test "a stretch that holds no complete length has no Ra" {
  (from, to) = each((30, 30), (0, 10), (50, 57), (57, 66), (9, 11), (49, 51), (10, 29), (11, 49))
  expect measure_stretch(List.filled(67, 200), Layout.new(67, 20), from, to) is none
}

test "no stretch has an Ra if the trace is too short or too coarse" {
  expect measure_stretch(List.filled(1599, 200), Layout.new(1599, each(800, 19)), 0, 1598) is none
}
