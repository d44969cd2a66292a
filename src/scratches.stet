// Finds scratches, which are valleys deeper than the user asked, or else far deeper than the
// surface's usual ones.
import ./bands { Bands }
import ./roughness { median, usual_extremes }
import ./sampling { Layout }
import ./units { Nanometers }

const times_usual_depth = 2

// On a mirror finish, an instrument's own flicker would otherwise count.
const min_depth: Nanometers = 100

// The surface's level beside a valley is taken from this many samples, over a quarter of a cutoff.
const level_samples = 50

// `sample` is the deepest point, and `depth` is how far that is below the mean line.
pub data Scratch { sample: Size, depth: Nanometers }

// Returns the scratches between the unreliable ends, from left to right. `per_mark` is the number
// of samples in a mark, if the surface has any.
pub fn find(bands: Bands, layout: Layout, per_mark: Size? = none) -> List<Scratch> {
  require layout.lengths >= 1

  heights = bands.roughness
  var reliable = copy heights[layout.head..layout.reliable_end()]
  if layout.lengths == 1 { fill_in_flanks(edit reliable, layout.per_length / 4) }

  // Each stretch has to hold a whole mark, or the marks' own valleys wouldn't be the usual ones.
  (usual_low, _) = usual_extremes(reliable, max(layout.per_length / 2, per_mark else 0))
  threshold = max(-usual_low * times_usual_depth, min_depth)

  // A valley lasts until it's back up among the usual ones, so a ragged floor counts only once.
  valleys(heights, layout.head, layout.reliable_end(), rim: min(usual_low, 0))
    .filter(valley => -heights[valley.floor] > threshold)
    .filter(valley => is_cut_into_surface(bands, valley, layout.per_length))
    .map(valley => Scratch { sample: valley.floor, depth: -heights[valley.floor] })
}

// Returns each valley between the unreliable ends that goes more than `depth` below the mean line,
// from left to right. `heights` is the roughness band.
pub fn deeper_than(depth: Nanometers, heights: [Nanometers], layout: Layout) -> List<Scratch> {
  valleys(heights, layout.head, layout.reliable_end(), rim: 0)
    .filter(valley => -heights[valley.floor] > depth)
    .map(valley => Scratch { sample: valley.floor, depth: -heights[valley.floor] })
}

// Returns the lowest sample between the unreliable ends, unless none is below the mean line.
// `heights` is the roughness band.
pub fn deepest_valley(heights: [Nanometers], layout: Layout) -> Scratch? {
  require heights.size == layout.total

  spec end = layout.total - layout.tail
  claim if result is none {
    every i in layout.head..end { heights[i] >= 0 }
  }

  claim if result is some(valley) {
    valley.depth > 0 and is_leftmost_lowest(heights, valley, layout.head, end)
  }

  reliable = heights[layout.head..layout.reliable_end()]
  sample = layout.head + try reliable.find_min_by(height => height)
  if heights[sample] < 0 { Scratch { sample, depth: -heights[sample] } } else { none }
}

// Whether this is at the lowest sample in `first..end`, or the leftmost of them, and has its depth.
spec fn is_leftmost_lowest(heights: [Nanometers], found: Scratch, first: Int, end: Int) -> Bool {
  0 <= first <= found.sample < end <= heights.size
    and heights[found.sample] == -found.depth
    and every i in first..found.sample { heights[i] > -found.depth }
    and every i in found.sample..end { heights[i] >= -found.depth }
}

// Fills in the deepest valley but for its floor, if it's narrow. Otherwise a lone scratch in the
// middle of a single sampling length would be the usual valley of both its halves.
fn fill_in_flanks(edit heights: [Nanometers], max_width: Size) {
  deepest =
    valleys(heights, 0, heights.size, rim: 0).min_by(valley => heights[valley.floor]) else return
  if deepest.right - deepest.left >= max_width { return }

  heights[deepest.left..deepest.floor].fill(0)
  heights[deepest.floor + 1..deepest.right + 1].fill(0)
}

// A valley's first, lowest and last samples.
data Valley { left: Size, floor: Size, right: Size }

// Returns each run in `first..end` that's below `rim`.
fn valleys(heights: [Nanometers], first: Size, end: Size, rim: Nanometers) -> List<Valley> {
  claim every valley in result { first <= valley.floor < end }

  var found = List<Valley>()
  for sample in first..end {
    if heights[sample] >= rim { continue }

    if sample == first or heights[sample - 1] >= rim {
      found.push(Valley { left: sample, floor: sample, right: sample })
    } else {
      edit valley = found[found.size - 1]
      valley.right = sample
      if heights[sample] < heights[valley.floor] { valley.floor = sample }
    }
  }

  found
}

// A burr or a shoulder lifts the mean line, which makes the sound metal beside it look like a
// valley. A real one has at least half of its depth in the unfiltered surface too, on both sides.
// A wide one may not rise until its edge, but there it rises by all of its depth.
fn is_cut_into_surface(bands: Bands, valley: Valley, per_length: Size) -> Bool {
  (bottom, depth) = (bands.leveled_height(valley.floor), -bands.roughness[valley.floor])
  [(valley.left, -1), (valley.right, 1)].all(((edge, side)) => {
    2 * (level_beside(bands, valley.floor, side, per_length) - bottom) >= depth
      or level_beside(bands, edge, side, per_length) - bottom >= depth
  })
}

fn level_beside(bands: Bands, sample: Size, side: Int, per_length: Size) -> Nanometers {
  median(List.filled_by(level_samples, i => {
    bands.leveled_height(sample + side * (i + 1) * per_length / (4 * level_samples))
  }))
}
