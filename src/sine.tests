import random
import ./plain
import ./surfaces { added, groove, ground, surface, wave }

test "a sine is found to the nanometer, whatever its period and phase" {
  (period, phase) = (each(2.1, 4.0, 7.3, 200.0, 530.0, 2400.0, 9000.0), each(0.0, 0.13, 0.25))
  profile = surface(4800, x => wave(x + phase * period, period, 5000.0))
  best = best_fit(profile) else panic("there's no fit")
  expect best.period().is_near(period, period / 10_000.0)
  for i, height in best.heights() { expect (height - profile[i]).abs() <= 1 }
}

test "the stronger of two sines is the best, wherever they fall in the spectrum" {
  (stronger, weaker) = (200.0 + 0.5 * F64(each(0..10)), 310.0 + 1.2 * F64(each(0..10)))
  profile = surface(4800, x => wave(x, stronger, 1000.0) + wave(x, weaker, 970.0))
  expect wave_of(profile) is some(found) and found.period().is_near(stronger, 1.0)
}

test "no sine that a plain search tries fits better" (seed: u16) {
  var rng = random.new(seed)
  count = 20 + rng.below(60)
  (period, offset) = (2.0 + 150.0 * rng.float().powi(3), 600.0 * rng.normal())
  profile = added(
    surface(count, x => wave(x + 40.0, period, 1000.0) + offset),
    ground(count, seed, 2.0, 600.0),
  )

  best = best_fit(profile) else panic("there's no fit")
  values = profile.map(height => F64(height))
  (_, expected) = plain.best_sine(values)
  fitted = best.heights()
  left = math.sum_of_pairs(values, fitted, (value, height) => (value - F64(height)).powi(2))
  plainly_left = math.sum_of_pairs(values, expected, (value, height) => (value - height).powi(2))
  expect left <= 1.002 * plainly_left
  expect (best.energy + left).is_near(math.dot(values, values), 0.002 * left)
}

test "a wave has at least two repeats, of at least four samples" {
  (period, counts) = each((3.99, false), (4.0, true), (2400.0, true), (2420.0, false))
  shift = each(0.0, 0.7, 500.0)
  profile = surface(4800, x => wave(x + shift, period, 1000.0))
  expect (wave_of(profile) is not none) == counts
}

test "a wave holds at least a third of the mean square" {
  // At an amplitude of 1225, the first holds just half as much as the other three.
  (amplitude, counts) = each((1215.0, false), (1235.0, true))
  profile = surface(4800, x => {
    wave(x, 200.0, amplitude) + [30.0, 48.0, 80.0].sum(period => wave(x, period, 1000.0))
  })

  expect (wave_of(profile) is not none) == counts
}

test "a flat profile, an offset, a gouge and a ground surface have no wave" {
  expect best_fit(surface(4800, _ => 0.0)) is none
  expect wave_of(surface(4800, _ => 420.0)) is none
  expect wave_of(surface(4800, x => groove(x, 2100.0, 50.0, 40_000.0))) is none
  expect wave_of(ground(4800, each(0..5), 10.0, 800.0)) is none
}
