// Finds the dominant spacing of the marks, in three steps:
// 1. `dominant_period` takes the strongest peak in the spectrum, or the one it's a harmonic of.
// 2. `whole_period` doubles or triples that, if the filter has weakened the true spacing.
// 3. `is_regular` checks that the surface really does repeat at the result.
import math
import ./bands { Bands }
import ./fourier
import ./sampling { Layout }
import ./spectrum { Peak, amplitude_at }
import ./statistics { extremes, median, usual_extremes }
import ./units { Nanometers, nearest }

// A pattern has to repeat this often in the measured lengths, with this many samples in each
// repeat.
const min_repeats = 5.0
pub const min_samples_per_mark = 4

// A longer wave is nearly as strong as another if it has this share of its amplitude. With under
// `evidence_share` of it, it's no sign of wider marks at all.
const nearly_as_strong_share = 0.8
const evidence_share = 0.5

// A stronger peak that's under this many times as long as another may be that one's cause.
const side_lobe_reach = 1.25

// A harmonic fits into its fundamental a whole number of times, to within this much of one time.
const harmonic_slack = 0.05

// A peak that's more than this many times as long as the strongest needs other harmonics too, to be
// taken for its fundamental.
const max_lone_harmonic = 3

// The true spacing may be up to this many times the dominant period.
const max_multiple = 3

// Neighbors are unlike if their likeness is under this share of that of marks further apart.
const unlike_share = 0.4

// A peak is at a multiple of a period if it's within this share of that multiple.
const multiple_tolerance = 0.05

// For its regularity, the pattern is compared with itself up to this many marks along.
const compared_marks = 3

// A random surface can look regular for a few repeats. So the regularity has to reach
// `chance_regularity` ÷ √repeats, as well as `min_regularity`.
const chance_regularity = 1.6
const min_regularity = 0.35

// Returns the spacing in samples, or none if nothing repeats, as on a ground surface.
pub fn find_period(bands: Bands, layout: Layout) -> F64? {
  require layout.lengths >= 1

  used = bands.roughness[layout.head..layout.used_end()]
  values = without_outliers(used, layout.per_length)

  // A patch of marks on a smooth part looks like damage, so everything is searched first.
  regular_period(values, bands, layout)
    else regular_period(without_damage(values, used, layout.per_length), bands, layout)
}

fn regular_period(values: [F64], bands: Bands, layout: Layout) -> F64? {
  longest = min(F64(values.size) / min_repeats, F64(layout.per_length))
  period = whole_period(values, bands, layout, try dominant_period(values, longest))
  if period <= longest and is_regular(values, period) { period } else { none }
}

// One deep scratch can hold more energy than all of the marks, so this cuts it off.
fn without_outliers(heights: [Nanometers], per_length: Size) -> List<F64> {
  (low, high) = usual_extremes(heights, per_length / 2)
  clipped = heights.map(height => F64(min(max(height, low), high)))
  mean = math.sum(clipped) / F64(clipped.size)
  clipped.map(value => value - mean)
}

// A gouge or a shoulder drags the mean line away from the metal around it, which can drown the
// marks. This blanks the values wherever the heights stray twice as far as in a typical length.
fn without_damage(values: [F64], heights: [Nanometers], per_length: Size) -> List<F64> {
  usual = median(heights.chunks(per_length).map(length => furthest(length)))
  stretch = per_length / 4
  is_damaged = heights.chunks(stretch).map(part => furthest(part) > 2 * usual)
  List.filled_by(values.size, i => if is_damaged[i / stretch] { 0.0 } else { values[i] })
}

// Returns the greatest distance from the mean line.
fn furthest(heights: [Nanometers]) -> Nanometers {
  (low, high) = extremes(heights)
  max(-low, high)
}

fn dominant_period(values: [F64], longest: F64) -> F64? {
  all = spectrum.peaks(values)
  peaks = all.filter(peak => peak.period <= longest)
  strongest = try peaks.max_by(peak => peak.amplitude)
  if all.any(peak => is_side_lobe(strongest, peak)) { return none }

  // The longest comes first. If there's no other, the strongest is its own fundamental.
  fundamental = try peaks.first_where(peak => is_fundamental(peak, strongest, peaks))
  if nearest(fundamental.period) >= min_samples_per_mark { fundamental.period } else { none }
}

// A wave that's just too long to count leaves weaker peaks beside its own, which aren't waves.
fn is_side_lobe(peak: Peak, of: Peak) -> Bool {
  of.amplitude > peak.amplitude and of.period < side_lobe_reach * peak.period
}

// Narrow grooves have harmonics that are about as strong as the grooves' own frequency, so the
// strongest peak may be one of those.
fn is_fundamental(peak: Peak, strongest: Peak, peaks: [Peak]) -> Bool {
  if peak.amplitude < nearly_as_strong_share * strongest.amplitude { return false }
  if not is_harmonic(strongest, peak) { return false }

  is_low_harmonic = nearest(peak.period / strongest.period) <= max_lone_harmonic
  is_low_harmonic or has_more_harmonics(peak, strongest, peaks)
}

fn is_harmonic(peak: Peak, fundamental: Peak) -> Bool {
  ratio = fundamental.period / peak.period
  ratio.is_near(ratio.round(), harmonic_slack)
}

// Narrow grooves have many strong harmonics. These two peaks with no others are two patterns.
fn has_more_harmonics(fundamental: Peak, strongest: Peak, peaks: [Peak]) -> Bool {
  peaks.count(
    peak => peak.amplitude >= evidence_share * strongest.amplitude
      and is_harmonic(peak, fundamental)
  ) > 2
}

// The filter weakens a wide pattern more than its harmonics, so the dominant period may be a half
// or a third of the true spacing. A multiple has to pass two tests. Short pieces of the trace are
// the better guard against a deep scratch, but only all of it can tell two close periods apart.
fn whole_period(values: [F64], bands: Bands, layout: Layout, period: F64) -> F64 {
  (first, end) = (layout.head, layout.used_end())
  filtered = bands.roughness[first..end]
  unfiltered = List.filled_by(end - first, i => F64(bands.leveled_height(first + i)))
  for multiple in 2..=max_multiple {
    longer = F64(multiple) * period
    if most_pieces_repeat_at(longer, period, filtered, unfiltered)
        and whole_trace_has_peak_at(longer, period, values, bands.waviness[first..end]) {
      return longer
    }
  }

  period
}

// Each piece is two of the longer repeats, and has one vote.
fn most_pieces_repeat_at(
  longer: F64,
  period: F64,
  filtered: [Nanometers],
  unfiltered: [F64],
) -> Bool {
  width = nearest(longer)
  votes = List.filled_by(filtered.size / width - 1, i => {
    (from, to) = (i * width, (i + 2) * width)

    // Either sign alone can have another cause, such as chatter or waviness.
    has_unlike_neighbors(longer, period, filtered[from..to])
      and has_strong_wave_at(longer, period, unfiltered[from..to])
  })

  2 * votes.count(vote => vote) > votes.size
}

fn has_unlike_neighbors(longer: F64, period: F64, heights: [Nanometers]) -> Bool {
  likeness_at(heights, period) < unlike_share * likeness_at(heights, longer)
}

fn has_strong_wave_at(longer: F64, period: F64, heights: [F64]) -> Bool {
  amplitude_at(heights, longer) >= nearly_as_strong_share * amplitude_at(heights, period)
}

// Adding the waviness to `values` undoes the filter, but leaves their scratches cut off.
fn whole_trace_has_peak_at(
  longer: F64,
  period: F64,
  values: [F64],
  waviness: [Nanometers],
) -> Bool {
  with_waviness = List.filled_by(values.size, i => values[i] + F64(waviness[i]))
  least_amplitude = evidence_share * amplitude_at(with_waviness, period)
  spectrum.peaks(with_waviness).any(
    peak => peak.amplitude >= least_amplitude
      and peak.period.is_near(longer, multiple_tolerance * longer)
  )
}

// Adds up the products of the first half of the heights with those that are this far along.
fn likeness_at(heights: [Nanometers], distance: F64) -> F64 {
  lag = nearest(distance)
  math.sum(List.filled_by(heights.size / 2, i => F64(heights[i]) * F64(heights[i + lag])))
}

fn is_regular(values: [F64], period: F64) -> Bool {
  repeats = F64(values.size) / period
  regularity(values, period) >= max(chance_regularity / repeats.sqrt(), min_regularity)
}

// Returns about 1 if the values repeat at this period, and about 0 if they're random. A smooth
// surface is like itself at any short distance, so only likeness beyond that counts.
fn regularity(values: [F64], period: F64) -> F64 {
  products = fourier.convolve(values, values.reversed())[values.size - 1..]
  likeness = List.filled_by(values.size, lag => products[lag] / F64(values.size - lag))
  at_marks = List.filled_by(compared_marks, i => likeness[nearest(F64(i + 1) * period)])
  nearby = likeness[nearest(period / 2.0)..nearest((F64(compared_marks) + 0.5) * period)]
  baseline = math.sum(nearby) / F64(nearby.size)
  if likeness[0] <= baseline { return 0.0 }

  (math.sum(at_marks) / F64(compared_marks) - baseline) / (likeness[0] - baseline)
}
