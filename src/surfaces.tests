// Made-up surfaces for the tests. Heights are in nanometers, and so are the samples' steps.
import math { tau }
import random
import ./stylus { Height, Trace }
import ./units { nearest }

pub fn surface(count: Size, height: fn(F64) -> F64) -> List<Height> {
  List.filled_by(count, i => nearest(height(F64(i))))
}

// A trace with a sample every micron.
pub fn trace_of(count: Size, height: fn(F64) -> F64) -> Trace {
  Trace { step: 1000.0, heights: surface(count, height) }
}

pub fn wave(x: F64, period: F64, amplitude: F64) -> F64 { amplitude * (tau * x / period).sin() }

// The scallops that a round tool leaves, with a crest at each multiple of `period`.
pub fn scallop(x: F64, period: F64, height: F64) -> F64 {
  height * (2.0 * x.floor_mod(period) / period - 1.0).powi(2)
}

// A V-shaped groove, or a burr if the depth is negative.
pub fn groove(x: F64, at: F64, half_width: F64, depth: F64) -> F64 {
  -depth * max(1.0 - (x - at).abs() / half_width, 0.0)
}

// A ground surface: random, with features about `grain` samples wide.
pub fn ground(count: Size, seed: Int, grain: F64, deviation: F64) -> List<Height> {
  var rng = random.new(seed), level = 0.0, heights = List<Height>()
  memory = (-1.0 / grain).exp()
  for _ in 0..count {
    level = memory * level + (1.0 - memory * memory).sqrt() * rng.normal()
    heights.push(nearest(deviation * level))
  }

  heights
}

pub fn added(a: [Height], b: [Height]) -> List<Height> { List.filled_by(a.size, i => a[i] + b[i]) }

pub type Form = scallops | waves | teeth | grooves | ridges

// Marks that are 2 µm tall.
pub fn Form.height(self, x: F64, period: F64) -> F64 {
  along = x.floor_mod(period) / period
  match self {
    :scallops => scallop(x, period, 2000.0)
    :waves => wave(x, period, 1000.0)
    :teeth => 2000.0 * along
    :grooves => groove(along, 0.5, 0.1, 2000.0)
    :ridges => groove(along, 0.5, 0.15, -2000.0)
  }
}

pub type Damage = undamaged | scratch | gouge | burr | shoulder

// The damage reaches `half_width` samples to each side of `at`.
pub data Part { heights: List<Height>, period: F64, at: F64, half_width: F64 }

// Draws a standard trace for the 0.8 mm cutoff: five lengths, with marks up to 0.4 mm apart, and
// some waviness and noise. The damage is 8 to 30 µm deep or tall.
pub fn drawn_part(seed: Int, damage: Damage) -> Part {
  var rng = random.new(seed)
  (count, form) = (4800 + rng.below(800), Form.all[rng.below(Form.all.size)])
  (period, phase) = (30.0 + 370.0 * rng.float().powi(2), 1000.0 * rng.float())
  (at, depth) = (600.0 + F64(count - 1200) * rng.float(), 8000.0 + 22_000.0 * rng.float())
  half_width = (6.0 + 24.0 * rng.float()) * (if damage is :gouge { 5.0 } else { 1.0 })
  cut = surface(count, x => {
    form.height(x + phase, period) + wave(x, 2500.0, 800.0) + match damage {
      :undamaged => 0.0
      :scratch => groove(x, at, half_width, depth)
      :gouge => if x.is_near(at, half_width) { -depth } else { 0.0 }
      :burr => groove(x, at, half_width, -depth)
      :shoulder => if x > at { depth } else { 0.0 }
    }
  })

  Part { heights: added(cut, ground(count, seed, 2.0, 50.0)), period, at, half_width }
}

// These two are for files, so they take a position in mm and return a height in µm.

// The marks of a 0.8 mm nose.
pub fn arcs(x: F64, feed: F64) -> F64 { 625.0 * (x.floor_mod(feed) - feed / 2.0).powi(2) }

// The rough patch is in an excluded end at the 2.5 mm cutoff.
pub fn rough_start(x: F64) -> F64 {
  wave(x, 0.1, if x < 1.2 { 12.0 } else { 1.0 })
}
