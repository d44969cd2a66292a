// Splits the roughness band into the feed marks, a wave and the rest.
import math
import ./inspection { Inspection }
import ./repeats { Repeat, matches_feed }
import ./sine { Sine }
import ./units { Nanometers, nearest }

// A wave that holds less of the band's mean square than this is left in the rest.
const min_share_of_band = 0.05

// Each pass corrects the average mark by the average of what it still leaves.
const averaging_passes = 6

// Each part has a height for each sample in the complete lengths. A part that's missing has no
// spacing, and is zero throughout.
pub data Split {
  feed: List<Nanometers>,
  wave: List<Nanometers>,
  rest: List<Nanometers>,
  feed_spacing: Nanometers?,
  wave_spacing: Nanometers?,
}

pub fn split(found: Inspection) -> Split {
  require found.measurement is :measured(_)

  // The three parts add up to the roughness at every used sample.
  spec used = found.layout.lengths * found.layout.per_length
  claim result.feed.size == used and result.wave.size == used and result.rest.size == used
  claim every i in 0..used {
    result.feed[i] + result.wave[i] + result.rest[i] == found.bands.roughness[found.layout.head + i]
  }

  // Nothing is blamed on the feed without marks that are within tolerance of it.
  claim match result.feed_spacing {
    some(spacing) => is_within_tolerance(spacing, found)
    none => every height in result.feed { height == 0 }
  }

  band = found.used_roughness()
  repeat = feed_repeat(band, found)
  feed = if repeat is some(marks) { average_marks(band, marks.period) } else { band.map(_ => 0) }
  left = difference(band, feed)
  fit = notable_wave(left, band)
  wave = if fit is some(best) { best.heights() } else { band.map(_ => 0) }
  Split {
    rest: difference(left, wave),
    feed,
    wave,
    feed_spacing: repeat?.spacing,
    wave_spacing: fit.map(best => repeat_of(best, found).spacing),
  }
}

pub spec fn is_within_tolerance(spacing: Int, found: Inspection) -> Bool {
  feed = found.job.feed.units
  1000 * max(spacing - feed, feed - spacing) <= feed * found.job.tolerance.units
}

fn repeat_of(wave: Sine, found: Inspection) -> Repeat {
  Repeat.new(wave.period(), found.trace.step)
}

fn difference(a: [Nanometers], b: [Nanometers]) -> List<Nanometers> {
  require a.size == b.size

  List.filled_by(a.size, i => a[i] - b[i])
}

// Returns how far apart the feed marks are.
fn feed_repeat(band: [Nanometers], found: Inspection) -> Repeat? {
  claim if result is some(repeat) { is_within_tolerance(repeat.spacing, found) }

  if found.pattern is some(pattern) and pattern.is_from_feed { return pattern.repeat }

  best = try sine.best_fit(band)
  strongest = repeat_of(best, found)
  if best.is_wave_of(band) and spans_turns(strongest, 1, found) { return strongest }

  // Marks at twice the feed have a harmonic at the feed, which is what their sine would leave.
  if spans_turns(strongest, 2, found) { return none }

  hidden = repeat_of(try sine.wave_of(difference(band, best.heights())), found)
  if spans_turns(hidden, 1, found) { hidden } else { none }
}

fn spans_turns(repeat: Repeat, turns: Int, found: Inspection) -> Bool {
  matches_feed(repeat.spacing, turns * found.job.feed.units, found.job.tolerance.units)
}

fn notable_wave(left: [Nanometers], band: [Nanometers]) -> Sine? {
  wave = try sine.wave_of(left)
  if wave.holds(min_share_of_band, band) { wave } else { none }
}

// Returns the average mark, centered on zero and repeated along the band. A mark is seldom a whole
// number of samples long, so it's kept as a ring of points, about a sample apart, with straight
// lines between them. One pass would blur it.
fn average_marks(band: [Nanometers], period: F64) -> List<Nanometers> {
  var mark = List.filled(nearest(period), 0.0)
  places = List.filled_by(band.size, i => place_in_mark(i, period, mark.size))
  weights = gathered(places, mark.size, _ => 1.0)
  for _ in 0..averaging_passes {
    left = gathered(places, mark.size, i => F64(band[i]) - places[i].height_in(mark))
    for point, edit height in mark { height += left[point] / weights[point] }
  }

  mean = math.sum(mark) / F64(mark.size)
  places.map(place => nearest(place.height_in(mark) - mean))
}

// A sample lies between two points of the mark. `along` is 0 at the first, and 1 at the second.
data Place { before: Size, after: Size, along: F64 }

fn place_in_mark(sample: Size, period: F64, points: Size) -> Place {
  position = F64(sample) * F64(points) / period
  point = nearest(position.floor())
  Place { before: point % points, after: (point + 1) % points, along: position - position.floor() }
}

fn Place.height_in(self, mark: [F64]) -> F64 {
  mark[@before] + @along * (mark[@after] - mark[@before])
}

// Shares each sample's value between the two points beside it, and returns the points' totals.
fn gathered(places: [Place], points: Size, value: fn(Int) -> F64) -> List<F64> {
  var totals = List.filled(points, 0.0)
  for sample, place in places {
    amount = value(sample)
    totals[place.before] += (1.0 - place.along) * amount
    totals[place.after] += place.along * amount
  }

  totals
}
