// Finds scratches, which are valleys deeper than the user asked, or else far deeper than the
// surface's usual ones.
import ./bands { Bands }
import ./sampling { Layout }
import ./statistics { median, usual_extremes }
import ./units { Nanometers }

const times_usual_depth = 2

// On a mirror finish, an instrument's own flicker would otherwise count.
const min_depth: Nanometers = 100

// The surface's level beside a valley is taken from this many samples, over a quarter of a cutoff.
const level_samples = 50

// `sample` is the deepest point, and `depth` is how far that is below the mean line.
pub data Scratch { sample: Size, depth: Nanometers }

fn scratch_at(sample: Size, heights: [Nanometers]) -> Scratch {
  Scratch { sample, depth: -heights[sample] }
}

// Returns the scratches between the unreliable ends, from left to right. `per_mark` is the number
// of samples in a mark, if the surface has any.
pub fn find(bands: Bands, layout: Layout, per_mark: Size? = none) -> List<Scratch> {
  require layout.lengths >= 1

  heights = bands.roughness
  var reliable = copy heights[layout.head..layout.reliable_end()]
  if layout.lengths == 1 { fill_in_flanks(edit reliable, layout.per_length / 4) }

  // Each stretch has to hold a whole mark, or the marks' own valleys wouldn't be the usual ones.
  (usual_low, _) = usual_extremes(reliable, max(layout.per_length / 2, per_mark else 0))
  threshold = max(-usual_low * times_usual_depth, min_depth)

  // A valley lasts until it's back up among the usual ones, so a ragged floor counts only once.
  valleys(heights, layout.head, layout.reliable_end(), rim: min(usual_low, 0))
    .filter(valley => -heights[valley.floor] > threshold)
    .filter(valley => is_cut_into_surface(bands, valley, layout.per_length))
    .map(valley => scratch_at(valley.floor, heights))
}

// Returns each valley between the unreliable ends that goes more than `depth` below the mean line,
// from left to right. `heights` is the roughness band.
pub fn deeper_than(depth: Nanometers, heights: [Nanometers], layout: Layout) -> List<Scratch> {
  require heights.size == layout.total

  spec first = layout.head
  spec end = layout.total - layout.tail

  // Each scratch is deep enough, and is at the leftmost lowest sample of its valley.
  claim every found in result {
    first <= found.sample < end and found.depth == -heights[found.sample] and found.depth > depth
  }

  claim every found in result {
    every i in first..end {
      if share_valley(heights, i, found.sample) { is_better_floor(heights, found.sample, i) }
    }
  }

  // Every valley that's deep enough is listed.
  claim every i in first..end {
    if -heights[i] > max(depth, 0) {
      any found in result { share_valley(heights, i, found.sample) }
    }
  }

  // None is listed twice.
  claim every j in 0..result.size {
    every k in j + 1..result.size {
      result[j].sample < result[k].sample
        and not share_valley(heights, result[j].sample, result[k].sample)
    }
  }

  valleys(heights, layout.head, layout.reliable_end(), rim: 0)
    .filter(valley => -heights[valley.floor] > depth)
    .map(valley => scratch_at(valley.floor, heights))
}

// Whether these two samples, and all between them, are below the mean line.
spec fn share_valley(heights: [Nanometers], a: Int, b: Int) -> Bool {
  0 <= min(a, b)
    and max(a, b) < heights.size
    and every i in min(a, b)..=max(a, b) { heights[i] < 0 }
}

// Whether sample `a` is lower than `b`, or as low and no further right.
spec fn is_better_floor(heights: [Nanometers], a: Int, b: Int) -> Bool {
  0 <= a < heights.size
    and 0 <= b < heights.size
    and (heights[a] < heights[b] or (heights[a] == heights[b] and a <= b))
}

// Returns the lowest sample between the unreliable ends, unless none is below the mean line.
// `heights` is the roughness band.
pub fn deepest_valley(heights: [Nanometers], layout: Layout) -> Scratch? {
  require heights.size == layout.total

  spec end = layout.total - layout.tail
  claim if result is none {
    every i in layout.head..end { heights[i] >= 0 }
  }

  claim if result is some(valley) {
    layout.head <= valley.sample < end
      and valley.depth == -heights[valley.sample]
      and valley.depth > 0
      and every i in layout.head..end { is_better_floor(heights, valley.sample, i) }
  }

  reliable = heights[layout.head..layout.reliable_end()]
  sample = layout.head + try reliable.find_min_by(height => height)
  if heights[sample] < 0 { scratch_at(sample, heights) } else { none }
}

// Fills in the deepest valley but for its floor, if it's narrow. Otherwise a lone scratch in the
// middle of a single sampling length would be the usual valley of both its halves.
fn fill_in_flanks(edit heights: [Nanometers], max_width: Size) {
  deepest =
    valleys(heights, 0, heights.size, rim: 0).min_by(valley => heights[valley.floor]) else return
  if deepest.right - deepest.left >= max_width { return }

  heights[deepest.left..deepest.floor].fill(0)
  heights[deepest.floor + 1..deepest.right + 1].fill(0)
}

// A valley's first, lowest and last samples.
data Valley { left: Size, floor: Size, right: Size }

// Whether this is a whole run in `first..end` that's below `rim`, with its floor.
spec fn is_valley(valley: Valley, heights: [Nanometers], first: Int, end: Int, rim: Int) -> Bool {
  0 <= first <= valley.left <= valley.floor <= valley.right < end <= heights.size
    and (valley.left == first or heights[valley.left - 1] >= rim)
    and (valley.right == end - 1 or heights[valley.right + 1] >= rim)
    and every i in valley.left..=valley.right {
      heights[i] < rim and is_better_floor(heights, valley.floor, i)
    }
}

// Whether these are all such runs, from left to right.
spec fn are_valleys(
  found: [Valley],
  heights: [Nanometers],
  first: Int,
  end: Int,
  rim: Int,
) -> Bool {
  0 <= first <= end <= heights.size
    and every valley in found { is_valley(valley, heights, first, end, rim) }
    and every j in 0..found.size {
      every k in j + 1..found.size { found[j].right < found[k].left }
    }
    and every i in first..end {
      heights[i] >= rim or any valley in found { valley.left <= i <= valley.right }
    }
}

// Returns each run in `first..end` that's below `rim`.
fn valleys(heights: [Nanometers], first: Size, end: Size, rim: Nanometers) -> List<Valley> {
  require first <= end <= heights.size

  claim are_valleys(result, heights, first, end, rim)

  var found = List<Valley>()
  for sample in first..end {
    if heights[sample] >= rim { continue }

    if sample == first or heights[sample - 1] >= rim {
      found.push(Valley { left: sample, floor: sample, right: sample })
    } else {
      edit valley = found[found.size - 1]
      valley.right = sample
      if heights[sample] < heights[valley.floor] { valley.floor = sample }
    }
  }

  found
}

// A burr or a shoulder lifts the mean line, which makes the sound metal beside it look like a
// valley. A real one has at least half of its depth in the unfiltered surface too, on both sides.
// A wide one may not rise until its edge, but there it rises by all of its depth.
fn is_cut_into_surface(bands: Bands, valley: Valley, per_length: Size) -> Bool {
  (bottom, depth) = (bands.leveled_height(valley.floor), -bands.roughness[valley.floor])
  [(valley.left, -1), (valley.right, 1)].all(((edge, side)) => {
    2 * (level_beside(bands, valley.floor, side, per_length) - bottom) >= depth
      or level_beside(bands, edge, side, per_length) - bottom >= depth
  })
}

fn level_beside(bands: Bands, sample: Size, side: Int, per_length: Size) -> Nanometers {
  median(List.filled_by(level_samples, i => {
    bands.leveled_height(sample + side * (i + 1) * per_length / (4 * level_samples))
  }))
}
