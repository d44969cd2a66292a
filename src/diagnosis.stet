// Says how much of the roughness each cause accounts for, and what to do about it.
import ./advice { Advice, advise }
import ./causes
import ./inspection { Inspection, Job }
import ./units { Nanometers, per_micron, per_millimeter }

// A sharp tool leaves marks whose Ra, in µm, is this × feed² ÷ nose, with both of those in mm.
const ideal_factor = 32.1

// Marks that are this many times the ideal call for a look at the tool.
pub const suspect_multiple = 1.5

// `share` is in percent. The rest has no spacing, and nor does a part that's missing.
pub data Cause { share: Int, ra: Nanometers, spacing: Nanometers? }

pub data Diagnosis { feed: Cause, wave: Cause, rest: Cause, advice: Advice }

pub fn diagnose(found: Inspection) -> Diagnosis? {
  claim (result is not none) == (found.measurement is :measured(_))
  claim if result is some(why) { why.feed.share + why.wave.share + why.rest.share == 100 }

  // A feed or a nose is advised only if marks match the feed, and only one that should be enough.
  claim if result is some(why) and why.advice is :change(changes) {
    why.feed.spacing is some(spacing)
      and causes.is_within_tolerance(spacing, found)
      and every change in changes { advice.is_sound(change, causes.split(found), found.job) }
  }

  if found.measurement is not :measured(_) { return none }

  parts = causes.split(found)
  (feed, wave, rest) = shares(energy(parts.feed), energy(parts.wave), energy(parts.rest))
  Diagnosis {
    feed: Cause { share: feed, ra: ra(parts.feed), spacing: parts.feed_spacing },
    wave: Cause { share: wave, ra: ra(parts.wave), spacing: parts.wave_spacing },
    rest: Cause { share: rest, ra: ra(parts.rest), spacing: none },
    advice: advise(found, parts, is_wavy: wave > rest),
  }
}

// Returns the marks' Ra as a multiple of the ideal, to a hundredth, if the nose is known.
pub fn times_ideal(marks: Cause, job: Job) -> F64? {
  (feed, nose) = (F64(job.feed.units) / per_millimeter, F64(try job.nose))
  ideal = ideal_factor * feed * feed / nose * per_micron
  (100.0 * F64(marks.ra) / ideal).round() / 100.0
}

fn ra(heights: [Nanometers]) -> Nanometers {
  (heights.sum(height => height.abs()) + heights.size / 2) / heights.size
}

fn energy(heights: [Nanometers]) -> i128 { heights.sum(height => i128(height) * height) }

// Rounds each percentage down, and gives the points that are left to the parts that lost most.
fn shares(feed: i128, wave: i128, rest: i128) -> (Int, Int, Int) {
  require feed >= 0, wave >= 0, rest >= 0

  claim result.0 + result.1 + result.2 == 100

  // A part that's missing gets nothing, so the shares on the screen add up too.
  claim (feed > 0 or result.0 == 0) and (wave > 0 or result.1 == 0)

  total = feed + wave + rest
  if total == 0 { return (0, 0, 100) }

  (a, b, c) = (Int(100 * feed / total), Int(100 * wave / total), Int(100 * rest / total))
  (lost_a, lost_b, lost_c) = (100 * feed % total, 100 * wave % total, 100 * rest % total)
  match 100 - a - b - c {
    0 => (a, b, c)
    1 if lost_c >= max(lost_a, lost_b) => (a, b, c + 1)
    1 if lost_b >= lost_a => (a, b + 1, c)
    1 => (a + 1, b, c)
    _ if lost_a <= min(lost_b, lost_c) => (a, b + 1, c + 1)
    _ if lost_b <= lost_c => (a + 1, b, c + 1)
    _ => (a + 1, b + 1, c)
  }
}
