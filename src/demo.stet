// A made-up trace of a shaft that was turned at 0.2 mm a turn, and scratched twice afterward.
import math { tau }
import random
import ./stylus { Height, Trace }
import ./units { nearest }

const samples = 5900
const feed_microns = 200.0

// Each is a position, a half width and a depth, in microns.
const scratches = [(1730.0, 14.0, 7.0), (4145.0, 20.0, 5.5)]

pub fn shaft() -> Trace {
  var rng = random.new(4288), tearing = 0.0
  heights: List<Height> = List.filled_by(samples, i => {
    x = F64(i)
    tearing = 0.8 * tearing + 0.09 * rng.normal()
    tilt = 0.0055 * x
    waviness = 2.2 * (tau * x / 2700.0).sin() + 0.5 * (tau * x / 1500.0 + 1.0).sin()
    scallop = 8.2 * (2.0 * (x + 130.0).floor_mod(feed_microns) / feed_microns - 1.0).powi(2)
    cuts = scratches.sum(((at, width, depth)) => depth * max(1.0 - (x - at).abs() / width, 0.0))
    nearest((tilt + waviness + scallop + tearing - cuts) * units.per_micron)
  })

  Trace { step: units.per_micron, heights }
}
