// Finds the dominant spacing of the marks.
import math
import ./bands { Bands }
import ./fourier
import ./sampling { Layout }
import ./spectrum { Peak, amplitude_at }
import ./statistics { extremes, median, usual_extremes }
import ./units { Nanometers, nearest }

// A pattern has to repeat this often in the measured lengths, with this many samples in each
// repeat.
const min_repeats = 5.0
pub const min_samples_per_mark = 4

// Narrow grooves have harmonics that are about as strong as the grooves' own frequency.
const fundamental_share = 0.8

// The pattern is compared with itself up to this many marks along.
const compared_marks = 3

// Neighbors are unlike if their likeness is under this share of that of marks further apart.
const unlike_share = 0.4

// A wave is at a multiple of a period if it's within this share of that multiple.
const multiple_tolerance = 0.05

// A peak with under this share of the strongest wave's amplitude isn't a sign of wider marks.
const evidence_share = 0.5

// Returns the spacing in samples, or none if nothing repeats, as on a ground surface.
pub fn find_period(bands: Bands, layout: Layout) -> F64? {
  require layout.lengths >= 1

  used = bands.roughness[layout.head..layout.used_end()]
  values = without_outliers(used, layout.per_length)

  // A patch of marks on a smooth part looks like damage, so everything is searched first.
  regular_period(values, bands, layout)
    else regular_period(without_damage(values, used, layout.per_length), bands, layout)
}

fn regular_period(values: [F64], bands: Bands, layout: Layout) -> F64? {
  longest = min(F64(values.size) / min_repeats, F64(layout.per_length))
  period = whole_period(values, bands, layout, try dominant_period(values, longest))
  if period > longest { return none }
  if regularity(values, period) < needed_regularity(F64(values.size) / period) { return none }

  period
}

// One deep scratch can hold more energy than all of the marks, so this cuts it off.
fn without_outliers(heights: [Nanometers], per_length: Size) -> List<F64> {
  (low, high) = usual_extremes(heights, per_length / 2)
  clipped = heights.map(height => F64(min(max(height, low), high)))
  mean = math.sum(clipped) / F64(clipped.size)
  clipped.map(value => value - mean)
}

// A gouge or a shoulder drags the mean line away from the metal around it, which can drown the
// marks. This blanks the values wherever the heights stray twice as far as in a typical length.
fn without_damage(values: [F64], heights: [Nanometers], per_length: Size) -> List<F64> {
  usual = median(heights.chunks(per_length).map(length => furthest(length)))
  stretch = per_length / 4
  is_damaged = heights.chunks(stretch).map(part => furthest(part) > 2 * usual)
  List.filled_by(values.size, i => if is_damaged[i / stretch] { 0.0 } else { values[i] })
}

// Returns the greatest distance from the mean line.
fn furthest(heights: [Nanometers]) -> Nanometers {
  (low, high) = extremes(heights)
  max(-low, high)
}

fn dominant_period(values: [F64], longest: F64) -> F64? {
  peaks = spectrum.peaks(values)
  waves = peaks.filter(wave => wave.period <= longest)
  strongest = try waves.max_by(wave => wave.amplitude)
  if peaks.any(wave => is_side_lobe(strongest, wave)) { return none }

  fundamental = try waves.first_where(wave => {
    wave.amplitude >= fundamental_share * strongest.amplitude
      and is_harmonic(strongest, wave)
      and (nearest(wave.period / strongest.period) <= compared_marks
        or has_more_harmonics(wave, strongest, waves))
  })

  if nearest(fundamental.period) >= min_samples_per_mark { fundamental.period } else { none }
}

// A wave that's just too long to count leaves weaker peaks beside its own, which aren't waves.
fn is_side_lobe(peak: Peak, of: Peak) -> Bool {
  of.amplitude > peak.amplitude and of.period < 1.25 * peak.period
}

fn is_harmonic(wave: Peak, fundamental: Peak) -> Bool {
  ratio = fundamental.period / wave.period
  ratio.is_near(ratio.round(), 0.05)
}

// Narrow grooves have many strong harmonics. Two waves with no others are two patterns.
fn has_more_harmonics(fundamental: Peak, strongest: Peak, waves: [Peak]) -> Bool {
  waves.count(
    wave => wave.amplitude >= evidence_share * strongest.amplitude
      and is_harmonic(wave, fundamental)
  ) > 2
}

// The filter weakens a wide pattern more than its harmonics, so the strongest wave may be a half or
// a third of the true spacing. Then neighboring marks are unlike, and the unfiltered surface has
// the longer wave. Either sign can have another cause, such as chatter or waviness.
fn whole_period(values: [F64], bands: Bands, layout: Layout, period: F64) -> F64 {
  (first, end) = (layout.head, layout.used_end())
  filtered = bands.roughness[first..end]
  unfiltered = List.filled_by(end - first, i => F64(bands.leveled_height(first + i)))
  for marks in 2..=compared_marks {
    longer = F64(marks) * period
    width = nearest(longer)

    // Each pair of repeats has one vote, so a deep scratch can't outweigh the rest of the trace.
    votes = List.filled_by(filtered.size / width - 1, i => {
      (from, to) = (i * width, (i + 2) * width)
      likeness_at(filtered[from..to], period)
          < unlike_share * likeness_at(filtered[from..to], longer)
        and amplitude_at(unfiltered[from..to], longer)
          >= fundamental_share * amplitude_at(unfiltered[from..to], period)
    })

    if 2 * votes.count(vote => vote) <= votes.size { continue }

    // Two repeats are too few to tell that wave from one that's only near it. The whole trace can,
    // once its scratches are cut off.
    undamaged = List.filled_by(values.size, i => values[i] + F64(bands.waviness[first + i]))
    if has_wave_at(longer, undamaged, evidence_share * amplitude_at(undamaged, period)) {
      return longer
    }
  }

  period
}

fn has_wave_at(period: F64, values: [F64], least_amplitude: F64) -> Bool {
  spectrum.peaks(values).any(
    wave => wave.amplitude >= least_amplitude
      and wave.period.is_near(period, multiple_tolerance * period)
  )
}

// Adds up the products of the first half of the heights with those that are this far along.
fn likeness_at(heights: [Nanometers], distance: F64) -> F64 {
  lag = nearest(distance)
  math.sum(List.filled_by(heights.size / 2, i => F64(heights[i]) * F64(heights[i + lag])))
}

// Returns about 1 if the values repeat at this period, and about 0 if they're random. A smooth
// surface is like itself at any short distance, so only likeness beyond that counts.
fn regularity(values: [F64], period: F64) -> F64 {
  products = fourier.convolve(values, values.reversed())[values.size - 1..]
  likeness = List.filled_by(values.size, lag => products[lag] / F64(values.size - lag))
  at_marks = List.filled_by(compared_marks, i => likeness[nearest(F64(i + 1) * period)])
  nearby = likeness[nearest(period / 2.0)..nearest((F64(compared_marks) + 0.5) * period)]
  baseline = math.sum(nearby) / F64(nearby.size)
  if likeness[0] <= baseline { return 0.0 }

  (math.sum(at_marks) / F64(compared_marks) - baseline) / (likeness[0] - baseline)
}

// A random surface can look regular for a few repeats, so fewer repeats need to be more alike.
fn needed_regularity(repeats: F64) -> F64 { max(1.6 / repeats.sqrt(), 0.35) }
