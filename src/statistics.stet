// The extremes and the middle of a list of heights.
import ./units { Nanometers }

// Whether `range` is the distance from the lowest of these heights to the highest.
pub spec fn is_range_of(range: Int, heights: [Nanometers]) -> Bool {
  heights.max() is some(high) and heights.min() is some(low) and range == high - low
}

pub fn peak_to_valley(heights: [Nanometers]) -> Nanometers {
  claim is_range_of(result, heights)

  (low, high) = extremes(heights)
  high - low
}

pub fn extremes(heights: [Nanometers]) -> (Nanometers, Nanometers) {
  require heights.size >= 1

  claim heights.min() == result.0 and heights.max() == result.1

  var low = heights[0], high = heights[0]
  for height in heights { (low, high) = (min(low, height), max(high, height)) }
  (low, high)
}

// Returns the lowest and highest points of a typical stretch of this many samples. A few scratches
// or burrs don't move them.
pub fn usual_extremes(heights: [Nanometers], stretch: Size) -> (Nanometers, Nanometers) {
  require heights.size >= stretch >= 1

  parts = heights[..heights.size / stretch * stretch].chunks(stretch).map(part => extremes(part))
  (-median(parts.map(((low, _)) => -low)), median(parts.map(((_, high)) => high)))
}

// Of two values in the middle, this is the lower.
pub fn median(values: [Int]) -> Int {
  require values.size >= 1

  values.sorted()[(values.size - 1) / 2]
}
