test "convolution matches its definition" (first: i8, a_rest: List<i8>, b_rest: List<i8>) {
  a = ([first] + a_rest).map(n => F64(n))
  b = (b_rest + [first]).map(n => F64(n))
  var expected = List.filled(a.size + b.size - 1, 0.0)
  for i, x in a {
    for j, y in b { expected[i + j] += x * y }
  }

  actual = convolve(a, b)
  expect actual.size == expected.size
  for k, sum in expected { expect actual[k].is_near(sum, 1.0e-6) }
}

test "a wave peaks at its own frequency" {
  levels = magnitudes(List.filled_by(64, i => (tau * F64(i) / 8.0).sin()))
  expect levels.size == 65 and levels.find_max_by(level => level) == 16
  expect levels[16].is_near(32.0, 1.0e-9)
}

test "the sum at one frequency is the spectrum's" (first: i8, rest: List<i8>) {
  values = ([first] + rest).map(n => F64(n))
  sums = half_spectrum(values)
  for i, expected in sums {
    actual = sum_at(0.5 * F64(i) / F64(sums.size - 1), values)
    expect actual.re.is_near(expected.re, 1.0e-6) and actual.im.is_near(expected.im, 1.0e-6)
  }
}

test "a transform that's done in pieces has the right sums" {
  values = List.filled_by(cached_values + 1000, i => F64(i * i % 101))
  sums = half_spectrum(values)
  for i in 0..sums.size by 4099 {
    expected = sum_at(0.5 * F64(i) / F64(sums.size - 1), values)
    expect sums[i].re.is_near(expected.re, 1.0e-4) and sums[i].im.is_near(expected.im, 1.0e-4)
  }
}
