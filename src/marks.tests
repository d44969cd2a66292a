import random
import ./bands as separation
import ./stylus { Height }
import ./surfaces { Damage, added, drawn_part, groove, ground, scallop, surface, wave }

fn period_in(heights: [Height]) -> F64? {
  find_period(separation.separate(heights, 800), Layout.new(heights.size, 800))
}

fn has_period(heights: [Height], period: F64) -> Bool {
  period_in(heights) is some(found) and found.is_near(period, period / 200.0)
}

test "turned marks are measured to half a percent, through noise, waviness and tilt" {
  period = each(4.3, 12.7, 50.0, 88.9, 127.0, 200.0, 317.0, 400.0, 610.0)
  turned = surface(4800, x => scallop(x, period, 6000.0) + wave(x, 2500.0, 5000.0) + 9.0 * x)
  expect has_period(added(turned, ground(4800, each(0..3), 2.0, 500.0)), period)
}

test "narrow grooves are spaced as they are, and not as one of their harmonics" {
  period = each(97.0, 200.0, 333.0, 400.0)
  expect has_period(surface(4800, x => groove(x.floor_mod(period), 20.0, 6.0, 5000.0)), period)
}

// Marks with strong harmonics: grooves, ridges and square threads.
fn angular(kind: Int, x: F64, period: F64) -> F64 {
  along = (x + 37.0).floor_mod(period) / period
  match kind {
    0 => groove(along, 0.5, 0.1, 5000.0)
    1 => groove(along, 0.5, 0.25, 5000.0)
    2 => groove(along, 0.5, 0.15, -5000.0)
    3 => if along < 0.25 { 3000.0 } else { 0.0 }
    else => if along < 0.5 { 3000.0 } else { 0.0 }
  }
}

test "marks that are nearly a cutoff apart aren't taken for twice as many" {
  (kind, period) = (each(0..5), each(645.0, 710.0, 780.0))
  expect has_period(surface(12_000, x => angular(kind, x, period)), period)
}

test "marks that are more than a cutoff apart aren't reported as one of their harmonics" {
  (kind, period) = (each(0..5), each(860.0, 1250.0, 1520.0, 2200.0))
  expect period_in(surface(12_000, x => angular(kind, x, period))) is none
}

test "a wave that's just over a cutoff long isn't reported as a shorter one" {
  expect period_in(surface(60_000, x => wave(x + 37.0, 803.4, 4000.0))) is none
}

test "waviness or scratches at a multiple of the spacing don't change it" {
  multiple = each(2.0, 3.0)
  expect has_period(
    surface(5600, x => scallop(x, 100.0, 2000.0) + wave(x, 100.0 * multiple, 500.0)),
    100.0,
  )
  expect has_period(
    surface(5600, x => scallop(x, 400.0, 6000.0) + wave(x, 400.0 * multiple, 2500.0)),
    400.0,
  )

  scratches = surface(5600, x => {
    groove(x, 2250.0, 15.0, 60_000.0) + groove(x, 2250.0 + 100.0 * multiple, 15.0, 60_000.0)
  })

  expect has_period(added(surface(5600, x => scallop(x, 100.0, 2000.0)), scratches), 100.0)
}

test "the stronger of two patterns is the dominant one" {
  (feed, chatter) = each((2000.0, 1200.0), (1200.0, 2000.0))
  heights = surface(4800, x => wave(x, 200.0, feed) + wave(x, 310.0, chatter))
  expect has_period(heights, if feed > chatter { 200.0 } else { 310.0 })
}

test "two patterns get the stronger one's spacing, or a multiple that the weaker one has" {
  var rng = random.new(each(0..120))
  (period, phase) = (30.0 + 120.0 * rng.float(), 1000.0 * rng.float())
  weaker = 750.0 + 200.0 * rng.float()

  // The weaker wave is anywhere up to four times as long, or at a larger whole multiple.
  ratio = if rng.below(4) > 0 { 1.3 + 2.7 * rng.float() } else { F64(4 + rng.below(6)) }
  heights = surface(5601, x => wave(x, period, 1000.0) + wave(x + phase, ratio * period, weaker))
  times = (period_in(heights) else panic("no marks")) / period
  expect times.is_near(1.0, 0.005) or [2.0, 3.0].any(multiple => {
    ratio.is_near(multiple, 0.05 * multiple) and times.is_near(multiple, 0.05 * multiple)
  })
}

test "a weaker wave gives its multiple only from within 5%" {
  (multiple, off) = (each(2.0, 3.0), each(-0.051, -0.049, 0.0, 0.049, 0.051))
  heights =
    surface(5601, x => wave(x, 100.0, 1000.0) + wave(x, 100.0 * multiple * (1.0 + off), 950.0))
  expect has_period(heights, if off.abs() < 0.05 { 100.0 * multiple } else { 100.0 })
}

test "a deep scratch doesn't hide the marks" {
  heights = surface(4800, x => scallop(x, 100.0, 2000.0) + groove(x, 2250.0, 15.0, 30_000.0))
  expect has_period(heights, 100.0)
}

test "a wide gouge doesn't hide the marks" {
  gouge = surface(5600, x => if x.is_near(2700.0, 150.0) { -20_000.0 } else { 0.0 })
  expect has_period(added(surface(5600, x => scallop(x, 200.0, 2000.0)), gouge), 200.0)
}

test "whatever the marks and the damage, a spacing that's reported is the true one" {
  part = drawn_part(each(0..60), each(Damage.all))
  period = period_in(part.heights) else return
  expect period.is_near(part.period, 0.02 * part.period)
}

test "no one piece of damage hides marks that repeat sixteen times" {
  part = drawn_part(each(0..60), each(Damage.all))
  expect part.period > 250.0 or period_in(part.heights) is not none
}

test "a ground surface has no marks" {
  expect period_in(ground(each(1600, 4800), each(0..50), each(2.0, 20.0, 200.0), 800.0)) is none
}

test "tilt, waviness and one scratch aren't marks" {
  expect period_in(surface(4800, x => 0.013 * x)) is none
  expect period_in(surface(4800, x => wave(x, 2000.0, 20_000.0))) is none
  expect period_in(surface(4800, x => groove(x, 2000.0, 20.0, 9000.0))) is none
}

test "the spacing comes from the complete lengths alone" {
  // The complete lengths are 400..2000, and outside them is a far stronger pattern.
  heights = surface(3199, x => {
    if 400.0 <= x < 2000.0 { wave(x, 100.0, 1000.0) } else { wave(x, 70.0, 50_000.0) }
  })

  flat = List.filled(3199, 0)
  bands = Bands { shape: flat, waviness: flat, roughness: heights }
  around = Bands { ..bands, roughness: flat[..400] + heights[400..2000] + flat[2000..] }
  expect find_period(bands, Layout.new(3199, 800)) is some(period)
    and period.is_near(100.0, 0.5)
    and period == find_period(around, Layout.new(3199, 800))
}
