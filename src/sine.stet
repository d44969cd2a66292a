// Finds the sine that fits a profile best, by least squares.
import math { tau }
import ./fourier { Complex }
import ./marks { min_samples_per_mark }
import ./units { Nanometers, nearest }

// A wave holds at least this much of its profile's mean square, and repeats at least this often.
const min_share_of_profile = 1.0 / 3.0
const min_wave_repeats = 2.0

// The spectrum shows at least four fifths of a peak's height, so a lower peak than the highest may
// be the best. Only a sine that holds a quarter or more decides anything, and few can hold so much.
const rival_share = 0.7
const max_rivals = 8

// Each narrows a peak's frequency by the golden ratio, and together to 1e-5 repeats in the profile.
const narrowings = 24

// At no cycles per sample, or half a cycle, a sine is zero at every sample and can't be fitted. So
// the search stays this many repeats away.
const margin_repeats = 0.01

// `frequency` is in cycles per sample. `even` and `odd` are the amplitudes of a cosine and a sine
// about the middle of `count` samples. `energy` is what the fit takes from their sum of squares.
pub type Sine { count: Size, frequency: F64, even: F64, odd: F64, energy: F64 }

// This is in samples.
pub fn Sine.period(self) -> F64 { 1.0 / @frequency }

pub fn Sine.heights(self) -> List<Nanometers> {
  claim result.size == @count

  List.filled_by(@count, i => {
    turn = Complex.turned(@frequency * (F64(i) - F64(@count - 1) / 2.0))
    nearest(@even * turn.re + @odd * turn.im)
  })
}

// Whether the sine holds at least this share of the profile's mean square.
pub fn Sine.holds(self, share: F64, profile: [Nanometers]) -> Bool {
  @energy >= share * math.sum_of(profile, height => F64(height) * F64(height))
}

// Whether a profile's best sine is strong and regular enough to be called its wave.
pub fn Sine.is_wave_of(self, profile: [Nanometers]) -> Bool {
  // Rounding lets a wave that's exactly at a limit count, though its fit is a hair off.
  repeats = (100.0 * @frequency * F64(@count)).round() / 100.0
  @holds(min_share_of_profile, profile)
    and min_wave_repeats <= repeats <= F64(@count) / F64(min_samples_per_mark)
}

pub fn wave_of(profile: [Nanometers]) -> Sine? {
  best = try best_fit(profile)
  if best.is_wave_of(profile) { best } else { none }
}

// Returns none for a flat profile.
pub fn best_fit(profile: [Nanometers]) -> Sine? {
  require profile.size >= 3

  if profile.all(height => height == 0) { return none }

  values = profile.map(height => F64(height))
  sums = fourier.half_spectrum(values)
  spacing = 0.5 / F64(sums.size - 1)
  coarse = List.filled_by(sums.size - 2, i => fit(sums[i + 1], F64(i + 1) * spacing, values.size))
  margin = margin_repeats / F64(values.size)
  rivals(coarse)
    .map(peak => {
      (low, high) = (peak.frequency - spacing, peak.frequency + spacing)
      best_between(max(low, margin), min(high, 0.5 - margin), values)
    })
    .max_by(sine => sine.energy)
}

// Returns the fits that are better than their neighbors, and nearly as good as the best.
fn rivals(fits: [Sine]) -> List<Sine> {
  best = fits.max_by(sine => sine.energy) else panic("a spectrum has frequencies")
  var peaks = List<Sine>()
  for i, sine in fits {
    if sine.energy >= rival_share * best.energy
        and fits[max(i - 1, 0)..min(i + 2, fits.size)].all(near => near.energy <= sine.energy) {
      peaks.push(sine)
    }
  }

  peaks.sort_by(sine => -sine.energy)
  peaks.first_items(max_rivals)
}

// A golden-section search, for frequencies that have one peak between them.
fn best_between(from: F64, to: F64, values: [F64]) -> Sine {
  ratio = (F64(5.0).sqrt() - 1.0) / 2.0
  var low = from, high = to
  var lower = fit_at(high - ratio * (high - low), values)
  var upper = fit_at(low + ratio * (high - low), values)
  for _ in 0..narrowings {
    if lower.energy < upper.energy {
      (low, lower) = (lower.frequency, upper)
      upper = fit_at(low + ratio * (high - low), values)
    } else {
      (high, upper) = (upper.frequency, lower)
      lower = fit_at(high - ratio * (high - low), values)
    }
  }

  lower
}

fn fit_at(frequency: F64, values: [F64]) -> Sine {
  fit(fourier.sum_at(frequency, values), frequency, values.size)
}

// `sum` is the values' Fourier sum at this frequency. About their middle, the cosine and the sine
// are independent, so each is fitted by itself.
fn fit(sum: Complex, frequency: F64, count: Size) -> Sine {
  centered = sum.times(Complex.turned(frequency * F64(count - 1) / 2.0))

  // The cosine's sum of squares, less the sine's. Together they come to `count`.
  imbalance = (tau * frequency * F64(count)).sin() / (tau * frequency).sin()
  even = 2.0 * centered.re / (F64(count) + imbalance)
  odd = -2.0 * centered.im / (F64(count) - imbalance)
  Sine { count, frequency, even, odd, energy: even * centered.re - odd * centered.im }
}
