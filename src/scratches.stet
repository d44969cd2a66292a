// Finds isolated scratches, which are valleys far deeper than the surface's usual ones.
import ./bands { Bands }
import ./roughness { median, usual_extremes }
import ./sampling { Layout }
import ./units { Nanometers }

const times_usual_depth = 2

// On a mirror finish, an instrument's own flicker would otherwise count.
const min_depth: Nanometers = 100

// The surface's level beside a valley is taken from this many samples, over a quarter of a cutoff.
const level_samples = 50

// `sample` is the deepest point, and `depth` is how far that is below the mean line.
pub data Scratch { sample: Size, depth: Nanometers }

// Returns the scratches between the unreliable ends, from left to right.
pub fn find(bands: Bands, layout: Layout) -> List<Scratch> {
  require layout.lengths >= 1

  heights = bands.roughness
  (usual_low, _) = usual_extremes(heights[layout.head..layout.reliable_end()], layout.per_length)
  threshold = max(-usual_low * times_usual_depth, min_depth)

  // A valley lasts until it's back up among the usual ones, so a ragged floor counts only once.
  valley_floors(heights, layout.head, layout.reliable_end(), rim: min(usual_low, 0))
    .filter(sample => -heights[sample] > threshold)
    .filter(sample => is_cut_into_surface(bands, sample, layout.per_length))
    .map(sample => Scratch { sample, depth: -heights[sample] })
}

// Returns the lowest sample of each run in `first..end` that's below `rim`.
fn valley_floors(heights: [Nanometers], first: Size, end: Size, rim: Nanometers) -> List<Size> {
  claim every floor in result { first <= floor < end }

  var floors = List<Size>()
  for sample in first..end {
    if heights[sample] >= rim { continue }

    if sample == first or heights[sample - 1] >= rim {
      floors.push(sample)
    } else if heights[sample] < heights[floors[floors.size - 1]] {
      floors[floors.size - 1] = sample
    }
  }

  floors
}

// A burr or a shoulder lifts the mean line, which makes the sound metal beside it look like a
// valley. A real one has at least half of its depth in the unfiltered surface too, on both sides.
fn is_cut_into_surface(bands: Bands, sample: Size, per_length: Size) -> Bool {
  [-1, 1].all(side => {
    beside = List.filled_by(level_samples, i => {
      bands.leveled_height(sample + side * (i + 1) * per_length / (4 * level_samples))
    })

    2 * (median(beside) - bands.leveled_height(sample)) >= -bands.roughness[sample]
  })
}
