// Decides which samples of a trace count toward its roughness.
import ./stylus { Step }
import ./units { Nanometers, nearest }

// The standard cutoffs. Each is both the wavelength that divides waviness from roughness and the
// size of a sampling length. `max_feed` is the widest spacing of marks that ISO 4288 uses it for.
pub table Cutoff | length: Nanometers | max_feed: Nanometers | label: Str {
  finest         | 80_000             | 40_000               | "0.08 mm"
  fine           | 250_000            | 130_000              | "0.25 mm"
  usual          | 800_000            | 400_000              | "0.8 mm"
  coarse         | 2_500_000          | 1_300_000            | "2.5 mm"
  coarsest       | 8_000_000          | 4_000_000            | "8 mm"
}

// Returns the cutoff to start with. One that's too short would count feed marks as waviness, and
// flatter the part.
pub fn Cutoff.for_feed(feed: Nanometers) -> Cutoff {
  if feed <= Cutoff.usual.max_feed {
    :usual
  } else if feed <= Cutoff.coarse.max_feed {
    :coarse
  } else {
    :coarsest
  }
}

pub fn Cutoff.next(self) -> Cutoff { Cutoff.all[(Int(self) + 1) % Cutoff.all.size] }

pub type SamplesPerLength = Size where it >= 1

pub fn Cutoff.samples(self, step: Step) -> SamplesPerLength { max(nearest(F64(@length) / step), 1) }

// How many samples the filter reads on each side. Where that passes an end of the trace, its answer
// is unreliable.
pub fn filter_reach(per_length: SamplesPerLength) -> Size { per_length / 2 }

// A trace is, in order: `head` unreliable samples, `lengths` complete sampling lengths, `leftover`
// samples that don't make another, and `tail` unreliable samples.
pub type Layout {
  pub readonly total: Size,
  pub readonly per_length: SamplesPerLength,
  pub readonly head: Size,
  pub readonly lengths: Size,
  pub readonly leftover: Size,
  pub readonly tail: Size,
}
  // Every sample is accounted for.
  claim @head + @lengths * @per_length + @leftover + @tail == @total
  // No complete length is thrown away.
  claim @leftover < @per_length
  // Half a cutoff is excluded at each end, unless the two ends take the whole trace.
  claim (@head == @per_length / 2 and @tail == @per_length / 2)
    or (@total < @per_length and @head + @tail == @total)

pub fn Layout.new(total: Size, per_length: SamplesPerLength) -> Layout {
  claim result.total == total and result.per_length == per_length

  head = min(filter_reach(per_length), total)
  tail = min(filter_reach(per_length), total - head)
  reliable = total - head - tail
  Layout {
    total,
    per_length,
    head,
    lengths: reliable / per_length,
    leftover: reliable % per_length,
    tail,
  }
}

pub fn Layout.used(self) -> Size { @lengths * @per_length }

// The samples in complete lengths are `head..used_end()`.
pub fn Layout.used_end(self) -> Size { @head + @used() }

// The samples that the filter can be trusted for are `head..reliable_end()`.
pub fn Layout.reliable_end(self) -> Size { @total - @tail }

pub fn Layout.is_used(self, sample: Int) -> Bool { @head <= sample < @used_end() }

// The complete lengths are numbered from 0.
pub fn Layout.start_of(self, length: Int) -> Int { @head + length * @per_length }

// Returns `first` and `end` such that the complete lengths `first..end` are those that lie wholly
// in the samples `from..to`.
pub fn Layout.lengths_within(self, from: Size, to: Size) -> (Size, Size) {
  claim result.1 <= @lengths
  claim every length in 0..@lengths {
    (result.0 <= length < result.1)
      == (from <= @head + length * @per_length and @head + (length + 1) * @per_length <= to)
  }

  (max(from - @head, 0).ceil_div(@per_length), min(max(to - @head, 0) / @per_length, @lengths))
}
