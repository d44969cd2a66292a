// How far apart something repeats along the trace, and whether the tool's advance explains it.
import ./stylus { Step }
import ./units { Nanometers, nearest }

// `period` is the spacing in samples, before it's rounded.
pub data Repeat { period: F64, spacing: Nanometers }

pub fn Repeat.new(period: F64, step: Step) -> Repeat {
  Repeat { period, spacing: nearest(period * step) }
}

// `tolerance` is in thousandths of the feed.
pub fn matches_feed(spacing: Nanometers, feed: Nanometers, tolerance: Int) -> Bool {
  require feed > 0

  claim result == (feed * (1000 - tolerance) <= 1000 * spacing <= feed * (1000 + tolerance))

  1000 * (spacing - feed).abs() <= feed * tolerance
}

// Returns how far the spacing is from the feed, to the nearest thousandth of the feed.
pub fn shown_mismatch(spacing: Nanometers, feed: Nanometers, tolerance: Int) -> Int {
  require feed > 0

  // But the figure on the screen is over the tolerance just when the spacing is.
  claim (result <= tolerance) == matches_feed(spacing, feed, tolerance)

  rounded = (1000 * (spacing - feed).abs() + feed / 2) / feed
  if matches_feed(spacing, feed, tolerance) { rounded } else { max(rounded, tolerance + 1) }
}

test "the tolerance includes its edges and nothing more" {
  expect matches_feed(each(190_000, 200_000, 210_000), 200_000, 50)
  expect not matches_feed(each(189_999, 210_001, 100_000, 400_000), 200_000, 50)
}
