// Everything that's measured from a trace. Nothing here knows how the trace is shown.
import ./bands { Band, Bands }
import ./marks
import ./repeats { Repeat, matches_feed }
import ./roughness { Measurement }
import ./sampling { Cutoff, Layout }
import ./scratches { Scratch }
import ./statistics { is_range_of, peak_to_valley }
import ./stops
import ./stylus { Step, Trace }
import ./units { DialMillimeters, Microns, Millimeters, Nanometers, nearest }

pub type Feed = Millimeters where 0 < it <= 1000, "must be above 0, and at most 1000 mm"
pub type Limit = Microns where 0 < it, "must be above 0"
pub type Depth = Microns where 0 < it, "must be above 0"
pub type Nose = DialMillimeters where 0 < it <= 100, "must be above 0, and at most 100 mm"
pub type Percent = Decimal(1)
pub type Tolerance = Percent where 0 <= it < 100, "must be at least 0, and under 100"

// What the machinist knows: the tool's advance per turn, and the highest Ra on the drawing.
pub data Job {
  feed: Feed,
  limit: Limit,
  tolerance: Tolerance,
  cutoff: Cutoff? = none,  // the drawing's own
  scratch: Depth? = none,  // any deeper valley is a scratch
  nose: Nose? = none,      // the radius of the tool's nose, in mm
}

pub fn Job.first_cutoff(self) -> Cutoff { @cutoff else Cutoff.for_feed(@feed.units) }

// The marks that were found. `stops` has the same point of each, from left to right.
pub data Pattern { repeat: Repeat, is_from_feed: Bool, stops: List<Size> }

pub type Inspection {
  pub readonly trace: Trace,
  pub readonly job: Job,
  pub readonly cutoff: Cutoff,
  pub readonly layout: Layout,
  pub readonly bands: Bands,
  pub readonly measurement: Measurement,
  // Of the shorter cutoffs from the first one up, the shortest at which the part is too rough.
  pub readonly earlier_failure: Cutoff?,
  // These two are only looked for in a trace that could be measured.
  pub readonly pattern: Pattern?,
  pub readonly scratches: List<Scratch>,
  // This is shown if there are no scratches, since the search for them can miss.
  pub readonly deepest_valley: Scratch?,
}
  // The layout and the bands are of this trace, at this cutoff.
  claim @layout.total == @trace.heights.size and @layout.per_length == @cutoff.samples(@trace.step)
  claim @bands == bands.separate(@trace.heights, @layout.per_length)
  claim @bands.shape.size == @layout.total
    and @bands.waviness.size == @layout.total
    and @bands.roughness.size == @layout.total
  claim every i in 0..@layout.total {
    @bands.shape[i] + @bands.waviness[i] + @bands.roughness[i] == @trace.heights[i]
  }
  // The verdict is about this trace's roughness band and this drawing's limit.
  claim @measurement == roughness.measure(@bands.roughness, @layout, @job.limit.units)
  claim if @measurement is :measured(finish) {
    finish.is_within_limit == (finish.ra <= @job.limit.units)
  }
  // Earlier cutoffs are judged just as this one is.
  claim @measurement == measure_at(@cutoff, @trace, @job)
  claim is_failure_before(@cutoff, @earlier_failure, @trace, @job)
  // A trace that can't be measured has no other findings either.
  claim @measurement is :measured(_) or (@pattern is none and @scratches.is_empty())
  // No mark or scratch is in an unreliable end.
  claim every scratch in @scratches {
    @layout.head <= scratch.sample < @layout.total - @layout.tail
  }
  claim if @pattern is some(found) {
    every stop in found.stops { @layout.head <= stop < @layout.total - @layout.tail }
  }
  // A depth that the user gave replaces the guess.
  claim if @measurement is :measured(_) and @job.scratch is some(depth) {
    @scratches == scratches.deeper_than(depth.units, @bands.roughness, @layout)
  }
  claim @deepest_valley == scratches.deepest_valley(@bands.roughness, @layout)
  // Marks are put down to the feed just when their spacing is within tolerance of it.
  claim if @pattern is some(found) {
    found.is_from_feed
      == (1000 * max(found.repeat.spacing - @job.feed.units, @job.feed.units - found.repeat.spacing)
        <= @job.feed.units * @job.tolerance.units)
  }

pub fn Inspection.new(take trace: Trace, job: Job, cutoff: Cutoff) -> Inspection {
  claim identical(result.trace, old trace) and result.job == job and result.cutoff == cutoff

  earlier_failure = Cutoff.all.first_where(other => {
    job.first_cutoff().length <= other.length < cutoff.length
      and measure_at(other, trace, job).is_too_rough()
  })

  inspect(trace, job, cutoff, earlier_failure)
}

// This passes on what's known of the shorter cutoffs, so that the trace is filtered only once.
pub fn Inspection.at_next_cutoff(self) -> Inspection {
  next = @cutoff.next()
  earlier_failure = if not (@job.first_cutoff().length <= @cutoff.length < next.length) {
    none
  } else if @earlier_failure is none and @measurement.is_too_rough() {
    some(@cutoff)
  } else {
    @earlier_failure
  }

  inspect(copy @trace, @job, next, earlier_failure)
}

fn inspect(take trace: Trace, job: Job, cutoff: Cutoff, earlier_failure: Cutoff?) -> Inspection {
  proved require is_failure_before(cutoff, earlier_failure, trace, job)

  claim identical(result.trace, old trace) and result.job == job and result.cutoff == cutoff

  layout = Layout.new(trace.heights.size, cutoff.samples(trace.step))
  separated = bands.separate(trace.heights, layout.per_length)
  measurement = roughness.measure(separated.roughness, layout, job.limit.units)
  is_measured = measurement is :measured(_)
  pattern = if is_measured { find_pattern(separated, layout, trace.step, job) } else { none }
  per_mark = pattern.map(marked => nearest(F64(marked.repeat.spacing) / trace.step))
  found = if not is_measured {
    []
  } else if job.scratch is some(depth) {
    scratches.deeper_than(depth.units, separated.roughness, layout)
  } else {
    scratches.find(separated, layout, per_mark)
  }

  deepest_valley = scratches.deepest_valley(separated.roughness, layout)
  Inspection {
    trace,
    job,
    cutoff,
    layout,
    bands: separated,
    measurement,
    earlier_failure,
    pattern,
    scratches: found,
    deepest_valley,
  }
}

// Whether `failure` is the shortest cutoff at which the part is too rough, from the first one up to
// but not including `cutoff`, or is none if there isn't one.
spec fn is_failure_before(cutoff: Cutoff, failure: Cutoff?, trace: Trace, job: Job) -> Bool {
  first = job.first_cutoff()
  (if failure is some(failed) {
    first.length <= failed.length < cutoff.length and is_too_rough_at(failed, trace, job)
  })
    and every other: Cutoff {
      if first.length <= other.length < (failure else cutoff).length {
        not is_too_rough_at(other, trace, job)
      }
    }
}

pub spec fn is_too_rough_at(cutoff: Cutoff, trace: Trace, job: Job) -> Bool {
  measure_at(cutoff, trace, job) is :measured(finish) and finish.ra > job.limit.units
}

fn measure_at(cutoff: Cutoff, trace: Trace, job: Job) -> Measurement {
  layout = Layout.new(trace.heights.size, cutoff.samples(trace.step))
  separated = bands.separate(trace.heights, layout.per_length)
  roughness.measure(separated.roughness, layout, job.limit.units)
}

fn find_pattern(separated: Bands, layout: Layout, step: Step, job: Job) -> Pattern? {
  repeat = Repeat.new(try marks.find_period(separated, layout), step)
  Pattern {
    repeat,
    is_from_feed: matches_feed(repeat.spacing, job.feed.units, job.tolerance.units),
    stops: stops.place(separated.roughness, layout, repeat.period),
  }
}

pub fn Inspection.used_roughness(self) -> [Nanometers] {
  @bands.roughness[@layout.head..@layout.used_end()]
}

// Returns a band's highest point less its lowest, which is Wt for waviness and Rt for roughness.
pub fn Inspection.total_height(self, band: Band) -> Nanometers? {
  claim (result is not none) == (@measurement is :measured(_))

  // Neither the unreliable ends nor an incomplete length counts.
  spec end = @layout.total - @layout.tail - @layout.leftover
  claim if result is some(range) { is_range_of(range, @bands.heights(band)[@layout.head..end]) }

  if @measurement is not :measured(_) { return none }
  peak_to_valley(@bands.heights(band)[@layout.head..@layout.used_end()])
}

// A reason to trust the figures less.
pub type Caution = short_cutoff | wide_marks | coarse_for_feed | few_lengths

pub const standard_lengths = 5

// The most serious comes first.
pub fn Inspection.cautions(self) -> List<Caution> {
  if @measurement is not :measured(_) { return [] }

  Caution.all.filter(caution => match caution {
    :short_cutoff => @job.feed.units > @cutoff.max_feed
    :wide_marks =>
      @pattern is some(found) and not found.is_from_feed and found.repeat.spacing > @cutoff.max_feed
    :coarse_for_feed => @job.feed.units < @trace.distance(marks.min_samples_per_mark)
    :few_lengths => @layout.lengths < standard_lengths
  })
}

// Whether `c` has gone round to a shorter cutoff than the viewer started with.
pub fn Inspection.is_below_first_cutoff(self) -> Bool {
  @cutoff.length < @job.first_cutoff().length
}

// A cutoff that's too short takes roughness for waviness, so it can fail a part but not pass one.
// If the drawing has its own cutoff, that's long enough whatever the marks are.
fn Inspection.needs_longer_cutoff(self) -> Bool {
  @is_below_first_cutoff()
    or (@job.cutoff is none and @cautions().any(caution => caution is :short_cutoff | :wide_marks))
}

// Why a part whose Ra is within the limit isn't passed.
pub type Doubt = cutoff_too_short | too_rough_at_first | too_rough_at_shorter

pub fn Inspection.doubt(self) -> Doubt? {
  if @needs_longer_cutoff() { return :cutoff_too_short }

  // A longer cutoff has longer ends, which can leave out a rough patch.
  failed = try @earlier_failure
  if failed == @job.first_cutoff() { :too_rough_at_first } else { :too_rough_at_shorter }
}

// Giving the tool's nose changes no finding.
pub proof fn nose_changes_nothing(trace: Trace, job: Job, nose: Nose, cutoff: Cutoff) {
  claim if Inspection.new(copy trace, job, cutoff) returns without
      and Inspection.new(copy trace, Job { ..job, nose }, cutoff) returns given {
    given.bands == without.bands
      and given.measurement == without.measurement
      and given.earlier_failure == without.earlier_failure
      and identical(given.pattern, without.pattern)
      and given.scratches == without.scratches
      and given.deepest_valley == without.deepest_valley
  }
}
