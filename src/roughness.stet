// Measures roughness over the complete sampling lengths, and compares it with the drawing.
import ./sampling { Layout }
import ./statistics { peak_to_valley }
import ./units { Nanometers }

// With fewer samples than this in a length, the filter has too little to work with.
pub const min_samples_per_length = 20

// `ra` is the mean distance from the mean line, and `rz` is the mean of each length's range.
pub data Roughness { ra: Nanometers, rz: Nanometers, is_within_limit: Bool }

pub type Measurement = measured(Roughness) | too_short | too_coarse

pub fn Measurement.is_too_rough(self) -> Bool {
  self is :measured(finish) and not finish.is_within_limit
}

pub fn can_measure(layout: Layout) -> Bool {
  layout.lengths >= 1 and layout.per_length >= min_samples_per_length
}

// The total distance from the mean line, over the complete lengths that follow the unreliable head.
spec fn counted_deviation(heights: [Nanometers], layout: Layout) -> Int {
  heights[layout.head..layout.head + layout.lengths * layout.per_length].sum(z => max(z, -z))
}

// The total, over the first few lengths, of each one's highest point less its lowest.
spec fn total_range(used: [Nanometers], per_length: Int, lengths: Int) -> Int {
  if lengths <= 0 { return 0 }

  length = used.slice((lengths - 1) * per_length, lengths * per_length) else return 0
  total_range(used, per_length, lengths - 1) + (length.max() else 0) - (length.min() else 0)
}

// `heights` is the roughness band, and `limit` is the highest Ra that the drawing allows.
pub fn measure(heights: [Nanometers], layout: Layout, limit: Nanometers) -> Measurement {
  require heights.size == layout.total

  spec count = layout.lengths * layout.per_length
  claim (result is :measured(_)) == (layout.lengths >= 1 and layout.per_length >= 20)

  // Ra is the exact mean, rounded up.
  claim if result is :measured(found) {
    (found.ra - 1) * count < counted_deviation(heights, layout) <= found.ra * count
  }

  // Rz is the mean of the complete lengths' ranges, rounded up.
  claim if result is :measured(found) {
    found.rz
      == total_range(heights[layout.head..layout.head + count], layout.per_length, layout.lengths)
        .ceil_div(layout.lengths)
  }

  // No rounding lets a part through, or fails a good one.
  claim if result is :measured(found) {
    found.is_within_limit == (counted_deviation(heights, layout) <= limit * count)
  }

  if not can_measure(layout) {
    return if layout.per_length < min_samples_per_length { :too_coarse } else { :too_short }
  }

  measured(heights[layout.head..layout.used_end()], layout, limit)
}

fn measured(used: [Nanometers], layout: Layout, limit: Nanometers) -> Measurement {
  ra = mean_deviation(used)
  rz = sum_of_ranges(used, layout.per_length, layout.lengths).ceil_div(layout.lengths)
  :measured(Roughness { ra, rz, is_within_limit: ra <= limit })
}

// The Ra of a part of the trace, and how many samples it rests on.
pub data Stretch { ra: Nanometers, samples: Size }

// Measures those of the roughness band's complete lengths that lie wholly in the samples
// `from..to`.
pub fn measure_stretch(heights: [Nanometers], layout: Layout, from: Size, to: Size) -> Stretch? {
  require heights.size == layout.total

  spec within = layout.lengths_within(from, to)
  spec first = layout.head + within.0 * layout.per_length
  spec count = (within.1 - within.0) * layout.per_length
  claim (result is not none) == (layout.lengths >= 1 and layout.per_length >= 20 and count >= 1)

  // Ra is the exact mean of as many samples as it says, rounded up.
  claim if result is some(found) {
    found.samples == count
      and (found.ra - 1) * count
        < heights[first..first + count].sum(z => max(z, -z))
        <= found.ra * count
  }

  // It never rests on part of a sampling length.
  claim if result is some(found) { found.samples % layout.per_length == 0 }

  (first_length, end_length) = layout.lengths_within(from, to)
  if not can_measure(layout) or first_length >= end_length { return none }

  used = heights[layout.start_of(first_length)..layout.start_of(end_length)]
  Stretch { ra: mean_deviation(used), samples: used.size }
}

// This is Ra. Rounding up means that the figure in Finish is over the limit just when the part is.
fn mean_deviation(heights: [Nanometers]) -> Nanometers {
  heights.sum(z => z.abs()).ceil_div(heights.size)
}

fn sum_of_ranges(used: [Nanometers], per_length: Size, lengths: Size) -> Nanometers {
  claim result == total_range(used, per_length, lengths)

  var total = 0
  for i in 0..lengths {
    total += peak_to_valley(used[i * per_length..(i + 1) * per_length])
  }

  total
}

// Whatever the band holds at the ends or in an incomplete length, the measurement is the same.
pub proof fn excluded_samples_are_ignored(
  a: [Nanometers],
  b: [Nanometers],
  layout: Layout,
  limit: Nanometers,
) {
  require a.size == layout.total and b.size == layout.total

  spec end = layout.total - layout.tail - layout.leftover

  require a[layout.head..end] == b[layout.head..end]

  claim measure(a, layout, limit) == measure(b, layout, limit)
}

// Nor do those samples change any stretch, wherever its cursors are.
pub proof fn stretches_ignore_excluded_samples(
  a: [Nanometers],
  b: [Nanometers],
  layout: Layout,
  from: Size,
  to: Size,
) {
  require a.size == layout.total and b.size == layout.total

  spec end = layout.total - layout.tail - layout.leftover

  require a[layout.head..end] == b[layout.head..end]

  claim measure_stretch(a, layout, from, to) == measure_stretch(b, layout, from, to)
}

// A stretch from the first sample to the last never contradicts the Ra of the whole part.
pub proof fn whole_stretch_agrees(heights: [Nanometers], layout: Layout, limit: Nanometers) {
  require heights.size == layout.total and layout.total >= 1

  claim if measure(heights, layout, limit) is :measured(whole) {
    measure_stretch(heights, layout, 0, layout.total - 1)
      == Stretch { ra: whole.ra, samples: layout.used() }
  }
}
