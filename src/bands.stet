// Separates a trace into shape, waviness and roughness.
import math { pi }
import ./fourier
import ./roughness { can_measure }
import ./sampling { Layout, SamplesPerLength, filter_reach }
import ./stylus { Height }
import ./units { Nanometers, nearest }

pub table Band | title: Str {
  shape        | "Shape"
  waviness     | "Waviness"
  roughness    | "Roughness"
}

// Each band has a height for each sample.
pub data Bands { shape: List<Nanometers>, waviness: List<Nanometers>, roughness: List<Nanometers> }

pub fn Bands.heights(self, band: Band) -> [Nanometers] {
  // The claim about Wt and Rt relies on this to give it the right band.
  claim if band is :waviness { result == @waviness }
  claim if band is :roughness { result == @roughness }

  match band {
    :shape => @shape
    :waviness => @waviness
    :roughness => @roughness
  }
}

// The height with the shape removed, before the filter divides it.
pub fn Bands.leveled_height(self, sample: Size) -> Nanometers {
  @waviness[sample] + @roughness[sample]
}

pub fn separate(heights: [Height], per_length: SamplesPerLength) -> Bands {
  require heights.size >= 2

  // Nothing is lost or invented: the three bands add up to the trace.
  claim result.shape.size == heights.size
  claim result.waviness.size == heights.size and result.roughness.size == heights.size
  claim every i in 0..heights.size {
    result.shape[i] + result.waviness[i] + result.roughness[i] == heights[i]
  }

  line = shape_line(heights, Layout.new(heights.size, per_length))
  shape = List.filled_by(heights.size, i => nearest(line.height(i)))
  leveled = List.filled_by(heights.size, i => F64(heights[i]) - line.height(i))
  smooth = gaussian_mean(leveled, per_length)
  waviness = List.filled_by(heights.size, i => nearest(line.height(i) + smooth[i]) - shape[i])
  roughness = List.filled_by(heights.size, i => heights[i] - shape[i] - waviness[i])
  Bands { shape, waviness, roughness }
}

data Line { middle: F64, mean: F64, slope: F64 }

fn Line.height(self, sample: Int) -> F64 { @mean + @slope * (F64(sample) - @middle) }

// A chamfer in an unreliable end would tilt the line, so the ends are left out of it. But a trace
// that can't be measured may have nothing else.
fn shape_line(heights: [Height], layout: Layout) -> Line {
  if not can_measure(layout) { return best_line(heights) }

  line = best_line(heights[layout.head..layout.reliable_end()])
  Line { ..line, middle: F64(layout.head) + line.middle }
}

// Returns the least-squares line.
fn best_line(heights: [Height]) -> Line {
  middle = F64(heights.size - 1) / 2.0
  mean = math.sum_of(heights, height => F64(height)) / F64(heights.size)
  var covariance = 0.0, variance = 0.0
  for i, height in heights {
    offset = F64(i) - middle
    covariance += offset * (F64(height) - mean)
    variance += offset * offset
  }

  Line { middle, mean, slope: covariance / variance }
}

// The Gaussian filter of ISO 16610-21, which passes half of a wave that's one cutoff long. Near an
// end, it averages the samples that there are.
fn gaussian_mean(values: [F64], per_length: SamplesPerLength) -> List<F64> {
  reach = min(filter_reach(per_length), values.size - 1)
  width = (F64(2.0).ln() / pi).sqrt() * F64(per_length)
  weights = List.filled_by(2 * reach + 1, i => (-pi * (F64(i - reach) / width).powi(2)).exp())

  var weight_before: List<F64> = [0.0]
  for i, weight in weights { weight_before.push(weight_before[i] + weight) }

  sums = fourier.convolve(values, weights)
  List.filled_by(values.size, i => {
    first = max(reach - i, 0)
    end = min(reach + values.size - i, weights.size)
    sums[i + reach] / (weight_before[end] - weight_before[first])
  })
}
