// The fast Fourier transform, so that a long trace with a wide filter takes n log n steps.
import math { tau }

// This many values take half a megabyte, which fits in a processor's cache.
const cached_values = 32_768

pub data Complex { re: F64, im: F64 }

// Returns the point that's this many times round the unit circle.
pub fn Complex.turned(cycles: F64) -> Complex {
  Complex { re: (tau * cycles).cos(), im: (tau * cycles).sin() }
}

pub fn Complex.times(self, other: Complex) -> Complex {
  Complex { re: @re * other.re - @im * other.im, im: @re * other.im + @im * other.re }
}

fn Complex.conjugate(self) -> Complex { Complex { re: @re, im: -@im } }

// Returns the list whose item k is the sum of a[i] * b[k - i].
pub fn convolve(a: [F64], b: [F64]) -> List<F64> {
  require a.size >= 1, b.size >= 1

  count = a.size + b.size - 1
  size = power_of_two_from(count)
  var product = spectrum(a, size)
  other = spectrum(b, size)

  // Transforming the conjugate runs the transform backward.
  for i, edit value in product { value = value.times(other[i]).conjugate() }
  transform(edit product)
  product[..count].map(value => value.re / F64(size))
}

// Returns the Fourier sum at each frequency from 0 up to half a cycle per sample, in even steps.
// There are at least as many steps as values, so a peak between two whole frequencies shows.
pub fn half_spectrum(values: [F64]) -> List<Complex> {
  size = power_of_two_from(2 * values.size)
  var sums = spectrum(values, size)
  sums.truncate(size / 2 + 1)
  sums
}

pub fn magnitudes(values: [F64]) -> List<F64> {
  half_spectrum(values).map(sum => sum.re.hypot(sum.im))
}

// Returns the Fourier sum at any one frequency, in cycles per sample. Taking the values in blocks
// saves working out a sine and a cosine for each.
pub fn sum_at(frequency: F64, values: [F64]) -> Complex {
  width = values.size.isqrt() + 1
  turns = List.filled_by(width, i => Complex.turned(-frequency * F64(i)))
  (cosines, sines) = (turns.map(turn => turn.re), turns.map(turn => turn.im))
  var total = Complex { re: 0.0, im: 0.0 }
  for start in 0..values.size by width {
    block = values[start..min(start + width, values.size)]
    (re, im) = (math.dot(block, cosines[..block.size]), math.dot(block, sines[..block.size]))
    sum = Complex { re, im }.times(Complex.turned(-frequency * F64(start)))
    total = Complex { re: total.re + sum.re, im: total.im + sum.im }
  }

  total
}

fn power_of_two_from(count: Int) -> Size {
  var size = 1
  while size < count { size *= 2 }
  size
}

fn spectrum(values: [F64], size: Size) -> List<Complex> {
  var padded = values.map(re => Complex { re, im: 0.0 })
  padded.grow_to(size, Complex { re: 0.0, im: 0.0 })
  transform(edit padded)
  padded
}

// The size has to be a power of two.
fn transform(edit values: [Complex]) {
  put_in_bit_reversed_order(edit values)

  var stages = List<List<Complex>>(), half = 1
  while half < values.size {
    stages.push(List.filled_by(half, i => {
      angle = -tau * F64(i) / F64(2 * half)
      Complex { re: angle.cos(), im: angle.sin() }
    }))

    half *= 2
  }

  // Each piece goes through all of its stages while it's in the cache.
  piece = min(values.size, cached_values)
  for start in 0..values.size by piece {
    for turns in stages {
      if turns.size < piece { join_halves(edit values[start..start + piece], turns) }
    }
  }

  for turns in stages {
    if turns.size >= piece { join_halves(edit values, turns) }
  }
}

// Joins each two neighboring transforms, which are as long as `turns`, into one.
fn join_halves(edit values: [Complex], turns: [Complex]) {
  half = turns.size
  for block in 0..values.size / (2 * half) {
    for i, turn in turns {
      at = 2 * half * block + i
      (even, odd) = (values[at], values[at + half].times(turn))
      values[at] = Complex { re: even.re + odd.re, im: even.im + odd.im }
      values[at + half] = Complex { re: even.re - odd.re, im: even.im - odd.im }
    }
  }
}

fn put_in_bit_reversed_order(edit values: [Complex]) {
  var mirror = 0
  for i in 1..values.size {
    var bit = values.size / 2
    while (mirror & bit) != 0 {
      mirror ^= bit
      bit /= 2
    }

    mirror |= bit
    if i < mirror { values.swap(i, mirror) }
  }
}
