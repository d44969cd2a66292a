import random
import ./inspection { plain_job }
import ./plain
import ./units { Microns, Millimeters }

fn job_of(feed: Int, limit: Int) -> Job { plain_job(Millimeters.units(feed), Microns.units(limit)) }

fn parts_of(take marks: List<Int>, take rest: List<Int>) -> Split {
  Split { wave: marks.map(_ => 0), feed: marks, rest, feed_spacing: 1, wave_spacing: none }
}

test "the feed is the one that trying them all finds" (seed: u16) {
  var rng = random.new(seed)
  marks = List.filled_by(12, _ => rng.below(8000) - 4000)

  // The rest cancels some of the marks, so the lowest feed is often not the smoothest.
  canceled = rng.below(80)
  rest = marks.map(mark => rng.below(400) - 200 - mark * canceled / 100)
  (feed, limit) = (1 + rng.below(each(40_000, 4_000_000)), 1 + rng.below(600))
  band = List.filled_by(marks.size, i => F64(marks[i] + rest[i]) / 1000.0)
  in_microns = marks.map(mark => F64(mark) / 1000.0)
  expected = plain.highest_feed(band, in_microns, F64(feed) / 1000.0, F64(limit) / 1000.0)

  change = lower_feed(parts_of(marks, rest), job_of(feed, limit))
  expect change.map(found => F64(found.to.units)) == expected?.0
  if change is some(found) and expected is some((_, ra)) {
    expect ra - 0.01 < F64(found.estimate) <= min(ra + 0.005, 0.0009 * F64(limit)) + 1.0e-9
  }
}

test "an estimate of exactly 90% is enough, and the feed is below mine and from 0.02 up" {
  (feed, limit, to) = each(
    (200_000, 1000, some(100)),
    (200_000, 999, some(95)),
    (200_000, 9000, some(195)),
    (200_001, 9000, some(200)),
    (200_000, 40, some(20)),
    (200_000, 39, none),
    (20_001, 9000, some(20)),
    (20_000, 9000, none),
  )
  change = lower_feed(parts_of([3600, -3600], [0, 0]), job_of(feed, limit))
  expect change?.to.units == to
}

test "the nose is the smallest above mine that's enough" {
  (mine, limit, to) = each(
    (200, 2000, some(400)),
    (200, 1999, some(800)),
    (400, 9000, some(800)),
    (1199, 9000, some(1200)),
    (400, 1000, some(1600)),
    (400, 667, some(2400)),
    (400, 666, none),
    (2400, 9000, none),
  )
  job = Job { ..job_of(200_000, limit), nose: DialMillimeters.units(mine) }
  expect larger_nose(parts_of([3600, -3600], [0, 0]), job)?.to.units == to
}
