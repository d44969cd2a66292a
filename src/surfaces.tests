// Made-up surfaces for the tests. Heights are in nanometers, and so are the samples' steps.
import math { tau }
import ./stylus { Height, Trace }
import ./units { nearest }

pub fn surface(count: Size, height: fn(F64) -> F64) -> List<Height> {
  List.filled_by(count, i => nearest(height(F64(i))))
}

// A trace with a sample every micron.
pub fn trace_of(count: Size, height: fn(F64) -> F64) -> Trace {
  Trace { step: 1000.0, heights: surface(count, height) }
}

pub fn wave(x: F64, period: F64, amplitude: F64) -> F64 { amplitude * (tau * x / period).sin() }
