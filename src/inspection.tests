import ./demo
import ./stylus { Height }
import ./surfaces { Form, groove, scallop, trace_of, wave }

// The job that the tests start from. Unless it's told otherwise, it's the demo's.
pub fn plain_job(feed: Feed = 0.2, limit: Limit = 1.6) -> Job { Job { feed, limit, tolerance: 5 } }

test "the returned shaft is too rough, because of its feed, and has two scratches" {
  shaft = Inspection.new(demo.shaft(), plain_job(0.2), :usual)

  // Parabolic scallops have an Ra of 0.2566 times their height, which is 8.2 µm here.
  expect shaft.measurement is :measured(found)
    and not found.is_within_limit
    and (found.ra - 2104).abs() < 80
  expect shaft.pattern is some(pattern)
    and pattern.is_from_feed
    and (pattern.repeat.spacing - 200_000).abs() < 200
  expect shaft.scratches.map(scratch => scratch.sample) == [1730, 4145]
  expect shaft.cautions() == []
}

test "the feed doesn't sway the spacing, and another feed isn't blamed" {
  shaft = Inspection.new(demo.shaft(), plain_job(each(0.1, 0.19, 0.212, 0.4)), :usual)
  expect shaft.pattern is some(pattern)
    and not pattern.is_from_feed
    and (pattern.repeat.spacing - 200_000).abs() < 200
}

test "a scratch doesn't get twice the true feed blamed" {
  trace = trace_of(4800, x => scallop(x, 100.0, 2000.0) + groove(x, 2500.0, 30.0, 25_000.0))
  expect Inspection.new(trace, plain_job(0.2), :usual).pattern?.is_from_feed == false
  expect Inspection.new(trace, plain_job(0.1), :usual).pattern?.is_from_feed == true
}

test "grooves that are nearly a cutoff apart are marks, and not scratches too" {
  trace = trace_of(5600, x => groove((x + 500.0).floor_mod(780.0), 20.0, 10.0, 9000.0))
  found = Inspection.new(trace, plain_job(0.2), :usual)
  expect found.pattern is not none and found.scratches == []
}

test "regular marks are never scratches, at any spacing that's reported" {
  (form, period) = (each(Form.all), each(60.0, 390.0, 450.0, 620.0, 700.0, 780.0))
  phase = period * F64(each(0..6)) / 6.0
  found =
    Inspection.new(trace_of(5600, x => form.height(x + phase, period)), plain_job(0.2), :usual)
  expect found.pattern is not none and found.scratches == []
}

test "spacing is in real lengths, whatever the step" {
  trace = Trace { ..trace_of(20_000, x => wave(x, 500.0, 900.0)), step: 254.0 }
  expect Inspection.new(trace, plain_job(0.127), :usual).pattern is some(pattern)
    and (pattern.repeat.spacing - 127_000).abs() < 100
}

test "at every cutoff, half of a wave that's one cutoff long counts toward Ra" {
  (cutoff, nanometers) = each(
    (Cutoff.finest, 80.0e3),
    (Cutoff.fine, 250.0e3),
    (Cutoff.usual, 800.0e3),
    (Cutoff.coarse, 2500.0e3),
    (Cutoff.coarsest, 8000.0e3),
  )
  trace = Trace { ..trace_of(1200, x => wave(x, 200.0, 10_000.0)), step: nanometers / 200.0 }
  found = Inspection.new(trace, plain_job(0.2), cutoff)
  expect found.layout.per_length == 200 and found.layout.lengths == 5

  // The whole wave's Ra is 2/pi of its amplitude, or 6366 nm. A Gaussian that stops at half a
  // cutoff on each side leaves 49.0% of that.
  expect found.measurement is :measured(finish) and (finish.ra - 3118).abs() <= 2
}

test "weak measurements come with a caution" {
  expect Inspection.new(demo.shaft(), plain_job(0.2), :fine).cautions() == [:short_cutoff]
  expect Inspection.new(demo.shaft(), plain_job(0.2), :coarse).cautions() == [:few_lengths]
  expect Inspection.new(demo.shaft(), plain_job(0.003), :usual).cautions() == [:coarse_for_feed]
}

test "a part that passes only because its marks are too wide for the cutoff has a caution" {
  trace = trace_of(16_000, x => wave(x, 700.0, 3000.0))
  expect Inspection.new(trace, plain_job(0.2), :coarse).measurement is :measured(proper)
    and not proper.is_within_limit
  expect Inspection.new(trace, plain_job(0.2), :usual).cautions() != []
}

test "wherever the filter takes a tenth off the marks that it found, there's a caution" {
  (cutoff, period) = (each(Cutoff.all), 5.0 + 10.0 * F64(each(2..20)))
  step = F64(cutoff.length) / 200.0
  trace = Trace { ..trace_of(2400, x => wave(x, period, 10_000.0)), step }
  found = Inspection.new(trace, plain_job(Millimeters.units(cutoff.length / 8)), cutoff)
  :measured(finish) = found.measurement else panic("it wasn't measured")

  // The whole wave's Ra is 6366 nm.
  expect finish.ra > 5730 or found.cautions() != []
  expect finish.ra < 6100 or found.cautions() == []
}

test "a caution starts just past its threshold" {
  flat = trace_of(4800, _ => 0.0)
  expect Inspection.new(flat, plain_job(each(0.004, 0.4)), :usual).cautions() == []
  expect Inspection.new(flat, plain_job(0.400001), :usual).cautions() == [:short_cutoff]
  expect Inspection.new(flat, plain_job(0.003999), :usual).cautions() == [:coarse_for_feed]
  expect Inspection.new(trace_of(4799, _ => 0.0), plain_job(0.2), :usual).cautions()
    == [:few_lengths]
}

test "an earlier failure is the same however a cutoff is reached" {
  // The shaft's Ra is under 1.6 µm at the two shortest cutoffs, and over it at the next two.
  first = each(Cutoff.all)
  given = Job { ..plain_job(0.2), cutoff: first }
  failed = if first is :finest | :fine { Cutoff.usual } else { first }
  var found = Inspection.new(demo.shaft(), given, first)
  for _ in Cutoff.all {
    found = found.at_next_cutoff()
    expect found.earlier_failure
      == if found.cutoff.length > failed.length { some(failed) } else { none }
    expect found == Inspection.new(demo.shaft(), given, found.cutoff)
  }
}

test "any trace can be inspected" (heights: List<Height>, step: stylus.Step, given: Job) {
  cutoff = each(Cutoff.all)
  found = Inspection.new(Trace { step, heights: heights + [0, 0] }, given, cutoff)
  expect found.measurement is :measured(_) or (found.pattern is none and found.scratches == [])
}

test "findings lie between the unreliable ends" (motif: List<Height>, lone: Height, extra: u8) {
  cycle = motif + [0]
  var heights = List.filled_by(40 + Int(extra), i => cycle[i % cycle.size])
  heights[25] = lone
  found = Inspection.new(Trace { step: 40_000.0, heights }, plain_job(0.2), :usual)
  expect found.measurement is :measured(_)
  for sample in found.scratches.map(scratch => scratch.sample) + (found.pattern?.stops else []) {
    expect 10 <= sample < heights.size - 10
  }
}
