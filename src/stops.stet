// Places a stop for the cursors on each mark.
import math
import ./sampling { Layout }
import ./units { Nanometers, nearest }

// The floors are taken if the crests are more than this many times as uneven.
const times_as_uneven = 2.0

// Returns the same point of each mark between the unreliable ends, from left to right. `heights` is
// the roughness band, and `period` is in samples.
pub fn place(heights: [Nanometers], layout: Layout, period: F64) -> List<Size> {
  (first, end) = (layout.head, layout.reliable_end())
  tops = crests(heights, first, end, period)
  floors = crests(heights.map(height => -height), first, end, period)

  // The land between two grooves is flat, so its highest point could be anywhere.
  has_grooves = times_as_uneven * unevenness(floors, period) < unevenness(tops, period)
  if has_grooves { floors } else { tops }
}

// Returns how far the gaps between these samples are from the period, in total.
fn unevenness(samples: [Size], period: F64) -> F64 {
  math.sum(List.filled_by(samples.size - 1, i => (F64(samples[i + 1] - samples[i]) - period).abs()))
}

// Each crest is looked for about a period after the last one, so this follows marks that drift.
fn crests(heights: [Nanometers], first: Size, end: Size, period: F64) -> List<Size> {
  claim every crest in result { first <= crest < end }

  width = nearest(period)
  var found = List<Size>(), start = first
  while start + width <= end {
    highest =
      heights[start..start + width].find_max_by(height => height) else panic("a mark has samples")
    found.push(start + highest)
    start += highest + width / 2
  }

  found
}
