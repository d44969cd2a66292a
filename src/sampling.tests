fn counts(total: Size, per_length: SamplesPerLength) -> (Int, Int, Int, Int) {
  layout = Layout.new(total, per_length)
  (layout.head, layout.lengths, layout.leftover, layout.tail)
}

test "the standard 4.8 mm traverse has five lengths, and a sample less has four" {
  expect Cutoff.usual.samples(1000.0) == 800
  expect counts(4800, 800) == (400, 5, 0, 400)
  expect counts(4799, 800) == (400, 4, 799, 400)
}

test "a sampling length is the nearest whole number of samples" {
  expect [300.0, 600.0, 41_000.0, 41_100.0, 1.0e9].map(step => Cutoff.usual.samples(step))
    == [2667, 1333, 20, 19, 1]
}

test "each cutoff is as long as its label says" {
  cutoff = each(Cutoff.all)
  expect units.Millimeters.read(cutoff.label.trim_suffix(" mm"))?.units == cutoff.length
}

test "a short trace has no complete length" {
  expect counts(1599, 800) == (400, 0, 799, 400)
  expect counts(500, 800) == (400, 0, 0, 100)
  expect counts(2, 800) == (2, 0, 0, 0)
}

test "the used samples are those of the complete lengths" {
  expect [399, 400, 4399, 4400].map(sample => Layout.new(5500, 800).is_used(sample))
    == [false, true, true, false]
}

test "the first cutoff is 0.8 mm, unless the feed needs a longer one" {
  expect [20_000, 400_000, 400_001, 1_300_000, 1_300_001].map(feed => Cutoff.for_feed(feed))
    == [:usual, :usual, :coarse, :coarse, :coarsest]
}

test "the cutoffs go round" {
  expect Cutoff.usual.next() == :coarse and Cutoff.coarsest.next() == :finest
}
