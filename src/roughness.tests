import ./bands
import ./surfaces { surface, wave }

// Two lengths of 20 samples, with 10 unreliable at each end and 7 left over.
fn measure_two_lengths(used: [Nanometers], excluded: Nanometers, limit: Nanometers) -> Measurement {
  measure(List.filled(10, excluded) + used + List.filled(17, excluded), Layout.new(67, 20), limit)
}

test "Ra and Rz come from the complete lengths alone" (excluded: i32) {
  used = List.filled_by(40, i => [100, -100, 300, -300][i / 20 * 2 + i % 2])
  expect measure_two_lengths(used, excluded, 200)
    == :measured(Roughness { ra: 200, rz: 400, is_within_limit: true })
}

test "Rz is the mean of the lengths' ranges, rounded up" {
  used = List.filled(19, 0) + [-300] + [401] + List.filled(19, 0)
  expect measure_two_lengths(used, 0, 200) is :measured(found) and found.rz == 351
}

test "a fraction of a nanometer over the limit is over the limit" {
  expect measure_two_lengths(List.filled(39, 200) + [201], 0, 200)
    == :measured(Roughness { ra: 201, rz: 1, is_within_limit: false })
}

test "a sine wave's Ra is 2/pi of its amplitude, and its Rz is twice that amplitude" {
  heights = surface(4800, x => wave(x, 100.0, 1000.0) + 3.0 * x)
  :measured(found) = measure(bands.separate(heights, 800).roughness, Layout.new(4800, 800), 800)
    else panic("it wasn't measured")
  expect (found.ra - 637).abs() <= 2 and (found.rz - 2000).abs() <= 6
}

test "there's no verdict without a complete, finely sampled length" {
  expect measure(List.filled(1599, 0), Layout.new(1599, 800), 1600) == :too_short
  expect measure(List.filled(1000, 0), Layout.new(1000, 19), 1600) == :too_coarse
}
