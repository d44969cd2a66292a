// Says how strongly a list of values repeats at each period. Periods are in samples.
import math { tau }
import ./fourier

// Rounding heights to nanometers leaves patterns of its own, which are fainter than this.
const min_amplitude = 2.0

pub data Peak { period: F64, amplitude: F64 }

pub fn amplitude_at(values: [F64], period: F64) -> F64 {
  var even = 0.0, odd = 0.0
  for i, value in windowed(values) {
    angle = tau * F64(i) / period
    even += value * angle.cos()
    odd += value * angle.sin()
  }

  even.hypot(odd)
}

// A Hann window keeps a strong wave from leaking over the others.
fn windowed(values: [F64]) -> List<F64> {
  count = F64(values.size)
  List.filled_by(values.size, i => {
    values[i] * (1.0 - (tau * (F64(i) + 0.5) / count).cos()) * 2.0 / count
  })
}

// Returns the levels that stand above their neighbors, the longest first.
pub fn peaks(values: [F64]) -> List<Peak> {
  levels = fourier.magnitudes(windowed(values))
  var found = List<Peak>()
  for i in 1..levels.size - 1 {
    (before, level, after) = (levels[i - 1], levels[i], levels[i + 1])
    if level < min_amplitude or level <= before or level < after { continue }

    // The true peak is at the top of the parabola through these three.
    offset = (after - before) / (2.0 * (2.0 * level - before - after))
    found.push(Peak {
      period: F64(2 * (levels.size - 1)) / (F64(i) + offset),
      amplitude: level + (after - before) * offset / 4.0,
    })
  }

  found
}
