// Made-up surfaces for the tests. Heights are in nanometers, and so are the samples' steps.
import math { tau }
import random
import ./stylus { Height, Trace }
import ./units { nearest }

pub fn surface(count: Size, height: fn(F64) -> F64) -> List<Height> {
  List.filled_by(count, i => nearest(height(F64(i))))
}

// A trace with a sample every micron.
pub fn trace_of(count: Size, height: fn(F64) -> F64) -> Trace {
  Trace { step: 1000.0, heights: surface(count, height) }
}

pub fn wave(x: F64, period: F64, amplitude: F64) -> F64 { amplitude * (tau * x / period).sin() }

// The scallops that a round tool leaves, with a crest at each multiple of `period`.
pub fn scallop(x: F64, period: F64, height: F64) -> F64 {
  height * (2.0 * x.floor_mod(period) / period - 1.0).powi(2)
}

// A V-shaped groove, or a burr if the depth is negative.
pub fn groove(x: F64, at: F64, half_width: F64, depth: F64) -> F64 {
  -depth * max(1.0 - (x - at).abs() / half_width, 0.0)
}

// A ground surface: random, with features about `grain` samples wide.
pub fn ground(count: Size, seed: Int, grain: F64, deviation: F64) -> List<Height> {
  var rng = random.new(seed), level = 0.0, heights = List<Height>()
  memory = (-1.0 / grain).exp()
  for _ in 0..count {
    level = memory * level + (1.0 - memory * memory).sqrt() * rng.normal()
    heights.push(nearest(deviation * level))
  }

  heights
}

pub fn added(a: [Height], b: [Height]) -> List<Height> { List.filled_by(a.size, i => a[i] + b[i]) }
