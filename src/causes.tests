import ./inspection { Feed, plain_job }
import ./plain
import ./stylus { Trace }
import ./surfaces { Damage, Form, drawn_part, groove, scallop, trace_of, wave }
import ./units { Millimeters }

fn inspected(trace: Trace, feed: Feed) -> Inspection {
  Inspection.new(trace, plain_job(feed), :usual)
}

fn feed_of(microns: F64) -> Feed { Millimeters.units(nearest(1000.0 * microns)) }

fn mean_square(heights: [Nanometers]) -> F64 {
  math.sum_of(heights, height => F64(height).powi(2)) / F64(heights.size)
}

fn is_spaced(spacing: Nanometers?, microns: F64) -> Bool {
  spacing is some(found) and F64(found).is_near(1000.0 * microns, 5.0 * microns)
}

test "regular marks are all feed, though they aren't a whole number of samples apart" {
  (form, period) = (each(Form.all), each(33.3, 88.9, 127.0, 199.5, 317.2))
  found = inspected(trace_of(5601, x => form.height(x + 11.0, period)), feed_of(period))
  parts = split(found)
  expect is_spaced(parts.feed_spacing, period) and parts.wave_spacing is none

  // A tooth's cliff falls anywhere between two samples.
  allowed = if form is :teeth { 0.04 } else { 0.002 }
  expect mean_square(parts.rest) < allowed * mean_square(found.used_roughness())
}

test "marks of only a few samples aren't blurred into the rest" {
  period = each(4.0, 4.3, 4.6, 6.5, 12.7)
  found = inspected(trace_of(5601, x => wave(x + 0.3, period, 1000.0)), feed_of(period))
  expect mean_square(split(found).rest) < 0.02 * mean_square(found.used_roughness())
}

test "tens of thousands of marks stay in step" {
  trace = Trace { ..trace_of(200_000, x => wave(x, 10.004, 1000.0)), step: 100.0 }
  expect mean_square(split(inspected(trace, 0.001)).rest) < 1000.0
}

test "at whole samples, a mark is the plain average of the marks, less its mean" (seed: u16) {
  band = surfaces.ground(230, seed, 3.0, 900.0).map(height => height + 400)
  expected = plain.average_marks(band.map(height => F64(height)), 50)
  for i, height in average_marks(band, 50.0) { expect F64(height).is_near(expected[i], 0.501) }
}

test "feed marks are found beside a wave, or under one" {
  (period, amplitude) = (each(73.0, 310.0, 530.0, 600.0, 1100.0), each(4000.0, 12_000.0))
  trace = trace_of(5601, x => scallop(x, 200.0, 6250.0) + wave(x, period, amplitude))
  found = inspected(trace, 0.2)
  parts = split(found)
  expect is_spaced(parts.feed_spacing, 200.0) and is_spaced(parts.wave_spacing, period)

  // Some of the wave stays in an average of only 24 marks.
  expected = plain.average_marks(found.used_roughness().map(height => F64(height)), 200)
  expect mean_square(parts.feed)
    .sqrt()
    .is_near((math.dot(expected, expected) / 4800.0).sqrt(), 30.0)
}

test "feed marks that repeat too few times for Marks are the band's wave" {
  found = inspected(trace_of(1601, x => scallop(x, 200.0, 6250.0)), 0.2)
  expect found.pattern is none
  expect split(found).feed_spacing is some(spacing) and (spacing - 200_000).abs() < 4000
}

test "marks that are out of tolerance, or at half or twice the feed, are a wave" {
  period = each(100.0, 188.0, 212.0, 385.0, 400.0, 415.0)
  parts = split(inspected(trace_of(5601, x => scallop(x, period, 6250.0)), 0.2))
  expect parts.feed_spacing is none and is_spaced(parts.wave_spacing, period)
}

test "a wave has to hold a twentieth of the band" {
  // At an amplitude of 459, the second sine holds just that.
  (amplitude, counts) = each((450.0, false), (468.0, true))
  trace = trace_of(5601, x => wave(x, 200.0, 2000.0) + wave(x, 75.0, amplitude))
  expect (split(inspected(trace, 0.2)).wave_spacing is not none) == counts
}

test "a curve and a gouge are in the rest" {
  curved = split(inspected(trace_of(5601, x => (x - 2800.0).powi(2) / 50.0), 0.2))
  gouged = split(inspected(trace_of(5601, x => groove(x, 2500.0, 50.0, 40_000.0)), 0.2))
  for parts in [curved, gouged] {
    expect parts.feed_spacing is none and parts.wave_spacing is none
  }
}

test "feed marks on a curve are found, and the curve is in the rest" {
  trace = trace_of(5601, x => scallop(x, 200.0, 6250.0) + (x - 2800.0).powi(2) / 50.0)
  parts = split(inspected(trace, 0.2))
  expect mean_square(parts.feed).sqrt().is_near(1863.0, 20.0)
  expect mean_square(parts.rest).sqrt().is_near(420.0, 20.0)
}

test "the parts of a damaged surface add up to its roughness" {
  part = drawn_part(each(0..10), each(Damage.all))
  found = inspected(Trace { step: 1000.0, heights: part.heights }, feed_of(part.period))
  parts = split(found)
  expect List.filled_by(parts.feed.size, i => parts.feed[i] + parts.wave[i] + parts.rest[i])
    == found.bands.roughness[400..400 + 800 * found.layout.lengths]
}
