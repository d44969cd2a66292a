// Says what to change for the next cut.
import ./causes { Split }
import ./inspection { Inspection, Job }
import ./units { DialMillimeters, from_microns }

// An estimate has to be at most this much of the limit.
const margin_percent = 90

// The feeds to try are the multiples of `feed_step` from `least_feed` up. Both are in µm.
const least_feed = 20
const feed_step = 5

const stock_noses: List<DialMillimeters> = [0.4, 0.8, 1.2, 1.6, 2.4]

pub type Setting = feed | nose

// An estimate is shown in hundredths of a µm.
pub type RoundMicrons = Decimal(2)
const nanometers_per_hundredth = 10

// `estimate` is the Ra that this change alone should leave.
pub data Change { setting: Setting, to: DialMillimeters, estimate: RoundMicrons }

pub type Advice = no_change | no_advice | change(List<Change>) | find_wave | look_for_damage

// `is_wavy` is whether the wave's share is above the rest's.
pub fn advise(found: Inspection, parts: Split, is_wavy: Bool) -> Advice {
  // A part that's over the limit is never left as it is.
  claim if result is :no_change {
    found.measurement is :measured(finish) and finish.ra <= found.job.limit.units
  }

  // A change is advised only for feed marks, and only if it should be enough.
  claim if result is :change(changes) {
    parts.feed_spacing is not none
      and every change in changes { is_sound(change, parts, found.job) }
  }

  :measured(finish) = found.measurement else return :no_advice
  if finish.is_within_limit {
    return if found.doubt() is none { :no_change } else { :no_advice }
  }

  if found.is_below_first_cutoff()
      or found.cautions().any(caution => caution is :short_cutoff | :coarse_for_feed) {
    return :no_advice
  }

  var changes = List<Change>()
  if parts.feed_spacing is not none {
    if lower_feed(parts, found.job) is some(change) { changes.push(change) }
    if larger_nose(parts, found.job) is some(change) { changes.push(change) }
  }

  if not changes.is_empty() { return :change(changes) }
  if is_wavy { :find_wave } else { :look_for_damage }
}

// Whether a change lowers the feed or enlarges the nose, for an estimate within 90% of the limit.
pub spec fn is_sound(change: Change, parts: Split, job: Job) -> Bool {
  match change.setting {
    :feed => {
      (new, mine) = (1000 * change.to.units, job.feed.units)
      0 < new < mine and is_enough(parts, new * new, mine * mine, job.limit.units)
    }
    :nose => job.nose is some(mine)
      and mine.units < change.to.units
      and is_enough(parts, mine.units, change.to.units, job.limit.units)
  }
}

// Whether Ra is at most 90% of the limit once Feed is multiplied by `times` and divided by `over`.
spec fn is_enough(parts: Split, times: Int, over: Int, limit: Int) -> Bool {
  count = parts.feed.size
  10 * scaled_sum(parts, times, over, count) <= 9 * limit * over * count
}

spec fn scaled_sum(parts: Split, times: Int, over: Int, count: Int) -> Int {
  range_list(0, count).sum(i => {
    others = (parts.wave.get(i) else 0) + (parts.rest.get(i) else 0)
    height = (parts.feed.get(i) else 0) * times + others * over
    max(height, -height)
  })
}

// Returns the highest feed below mine that's enough.
fn lower_feed(parts: Split, job: Job) -> Change? {
  claim if result is some(change) { is_sound(change, parts, job) }

  count = max((job.feed.units - 1) / from_microns(feed_step) - least_feed / feed_step + 1, 0)

  // As the feed rises, the estimate may fall at first, since a little of the marks can cancel the
  // other parts. Once it has risen it never falls again, so bisection finds the last that's enough.
  passed = count.partition_point(i => {
    here = at_feed(i, parts, job)
    here.is_enough(job) or at_feed(i + 1, parts, job).total < here.total
  })

  if passed == 0 { return none }
  at_feed(passed - 1, parts, job).change_to(:feed, feed_to_try(passed - 1), job)
}

fn feed_to_try(index: Int) -> DialMillimeters {
  DialMillimeters.units(least_feed + index * feed_step)
}

fn at_feed(index: Int, parts: Split, job: Job) -> Estimate {
  (new, mine) = (from_microns(feed_to_try(index).units), job.feed.units)
  estimate(parts, new * new, mine * mine)
}

// Returns the smallest nose above mine that's enough.
fn larger_nose(parts: Split, job: Job) -> Change? {
  claim if result is some(change) { is_sound(change, parts, job) }

  mine = try job.nose
  for nose in stock_noses {
    if nose <= mine { continue }
    if estimate(parts, mine.units, nose.units).change_to(:nose, nose, job) is some(change) {
      return change
    }
  }

  none
}

// An Ra of exactly `total` ÷ `divisor` nanometers.
data Estimate { total: i128, divisor: i128 }

// Returns the band's Ra once Feed is multiplied by `times` and divided by `over`.
fn estimate(parts: Split, times: Int, over: Int) -> Estimate {
  claim result.total == scaled_sum(parts, times, over, parts.feed.size)
  claim result.divisor == over * parts.feed.size

  var total: i128 = 0
  for i, mark in parts.feed {
    total += (i128(mark) * times + i128(parts.wave[i] + parts.rest[i]) * over).abs()
  }

  Estimate { total, divisor: i128(over) * parts.feed.size }
}

fn Estimate.is_enough(self, job: Job) -> Bool {
  100 * @total <= @divisor * job.limit.units * margin_percent
}

// Returns none unless the estimate is enough.
fn Estimate.change_to(self, setting: Setting, to: DialMillimeters, job: Job) -> Change? {
  if not @is_enough(job) { return none }

  // It's rounded down if it would otherwise read as more than the margin allows.
  hundredth = nanometers_per_hundredth * @divisor
  nearest = Int((@total + hundredth / 2) / hundredth)
  most = job.limit.units * margin_percent / (100 * nanometers_per_hundredth)
  Change { setting, to, estimate: RoundMicrons.units(min(nearest, most)) }
}
