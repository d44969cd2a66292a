// A slow, plain version of the measurement, from the standards and NOTES.md. It shares no code with
// the program, so that a slip there shows up as a difference. Lengths are in µm.
import math { pi }

pub data Figures { ra: F64, rz: F64, rt: F64, wt: F64 }

// `tilt` is in µm per mm. `figures` is none if the trace can't be measured.
pub data Expected {
  tilt: F64,
  per_length: Int,
  lengths: Int,
  start: Int,
  end: Int,
  incomplete: Int,
  figures: Figures?,
}

pub fn inspect(heights: [F64], step: F64, cutoff: F64) -> Expected {
  per_length = (cutoff / step).round().to_int() else panic("the step is too small")
  start = min(per_length / 2, heights.size)
  end = min(per_length / 2, heights.size - start)
  var lengths = 0, incomplete = heights.size - start - end
  while incomplete >= per_length {
    (lengths, incomplete) = (lengths + 1, incomplete - per_length)
  }

  is_measured = lengths > 0 and per_length >= 20
  rise = slope(if is_measured { heights[start..heights.size - end] } else { heights })
  leveled = List.filled_by(heights.size, i => heights[i] - rise * F64(i))
  Expected {
    tilt: 1000.0 * rise / step,
    per_length,
    lengths,
    start,
    end,
    incomplete,
    figures: if is_measured { figures(leveled, per_length, lengths) } else { none },
  }
}

// Returns the Ra between two cursors, and how many samples it rests on.
pub fn stretch(heights: [F64], step: F64, cutoff: F64, a: Int, b: Int) -> (F64, Int)? {
  whole = inspect(heights, step, cutoff)
  if whole.figures is none { return none }

  leveled = List.filled_by(heights.size, i => heights[i] - whole.tilt * step * F64(i) / 1000.0)
  var distances = List<F64>()
  for length in 0..whole.lengths {
    first = whole.start + length * whole.per_length
    if first < min(a, b) or first + whole.per_length > max(a, b) { continue }

    for i in first..first + whole.per_length {
      distances.push((leveled[i] - mean_line(leveled, i, whole.per_length)).abs())
    }
  }

  if distances.is_empty() { none } else { (mean(distances), distances.size) }
}

fn slope(heights: [F64]) -> F64 {
  var x = 0.0, z = 0.0, xx = 0.0, xz = 0.0
  for i, height in heights {
    (x, z, xx, xz) = (x + F64(i), z + height, xx + F64(i * i), xz + F64(i) * height)
  }

  count = F64(heights.size)
  (count * xz - x * z) / (count * xx - x * x)
}

fn figures(leveled: [F64], per_length: Int, lengths: Int) -> Figures {
  start = per_length / 2
  waviness = List.filled_by(lengths * per_length, i => mean_line(leveled, start + i, per_length))
  roughness = List.filled_by(waviness.size, i => leveled[start + i] - waviness[i])
  Figures {
    ra: mean(roughness.map(z => z.abs())),
    rz: mean(roughness.chunks(per_length).map(length => range(length))),
    rt: range(roughness),
    wt: range(waviness),
  }
}

fn mean_line(leveled: [F64], at: Int, per_length: Int) -> F64 {
  var sum = 0.0, total = 0.0
  for offset in -per_length / 2..=per_length / 2 {
    weight = (-pi * (F64(offset) / (0.469718639 * F64(per_length))).powi(2)).exp()
    sum += weight * leveled[at + offset]
    total += weight
  }

  sum / total
}

// Returns the period in samples, and the heights, of the sine that leaves the least sum of squares.
// It tries every fiftieth of a repeat.
pub fn best_sine(values: [F64]) -> (F64, List<F64>) {
  var best = (0.0, values.map(_ => 0.0)), least = F64.infinity()
  for fiftieths in 1..25 * values.size {
    period = 50.0 * F64(values.size) / F64(fiftieths)
    c = List.filled_by(values.size, i => (2.0 * pi * F64(i) / period).cos())
    s = List.filled_by(values.size, i => (2.0 * pi * F64(i) / period).sin())
    (cc, cs, ss) = (math.dot(c, c), math.dot(c, s), math.dot(s, s))
    (cz, sz, determinant) = (math.dot(c, values), math.dot(s, values), cc * ss - cs * cs)
    (a, b) = ((cz * ss - sz * cs) / determinant, (sz * cc - cz * cs) / determinant)
    heights = List.filled_by(values.size, i => a * c[i] + b * s[i])
    left = math.sum_of_pairs(values, heights, (value, height) => (value - height).powi(2))
    if left < least { (best, least) = ((period, heights), left) }
  }

  best
}

// Returns the average of marks that are a whole number of samples long, centered and repeated.
pub fn average_marks(values: [F64], period: Size) -> List<F64> {
  mark = List.filled_by(period, point => {
    mean(values.chunks(period).filter_map(one => one.get(point)))
  })

  center = mean(mark)
  List.filled_by(values.size, i => mark[i % period] - center)
}

// Returns the highest feed below `feed` whose estimate is within 90% of the limit, with that
// estimate. It tries every one. `marks` is the part of the band that comes from the feed.
pub fn highest_feed(band: [F64], marks: [F64], feed: F64, limit: F64) -> (F64, F64)? {
  var highest: (F64, F64)? = none, new = 20.0
  while new < feed {
    ra = mean(
      List.filled_by(band.size, i => (band[i] + marks[i] * ((new / feed).powi(2) - 1.0)).abs())
    )
    if ra <= 0.9 * limit { highest = (new, ra) }
    new += 5.0
  }

  highest
}

fn mean(values: [F64]) -> F64 { math.sum(values) / F64(values.size) }

fn range(values: [F64]) -> F64 {
  var low = values[0], high = values[0]
  for value in values { (low, high) = (min(low, value), max(high, value)) }
  high - low
}
