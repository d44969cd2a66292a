import ./surfaces { ground, surface, wave }

fn peak(heights: [Nanometers]) -> F64 { F64(heights.map(height => height.abs()).max() else 0) }

test "tilt is all shape" {
  heights = surface(3000, x => 50_000.0 - 7.0 * x)
  bands = separate(heights, 800)
  expect bands.shape == heights and peak(bands.waviness) == 0.0 and peak(bands.roughness) == 0.0
}

test "tilt and height don't change the other bands" {
  level = separate(surface(3000, x => wave(x, 130.0, 2000.0)), 800)
  tilted = separate(surface(3000, x => wave(x, 130.0, 2000.0) + 9.0e6 + 400.0 * x), 800)
  expect level.waviness == tilted.waviness and level.roughness == tilted.roughness
}

test "a sample moves the shape unless it's in an end of a trace that can be measured" {
  (per_length, count) = each((20, 40), (21, 41), (20, 77), (20, 39), (19, 77), (21, 40), (20, 20))
  heights = ground(count, 1, 3.0, 1000.0)
  var damaged = copy heights
  at = each(0..count)
  damaged[at] -= 200_000

  end = per_length / 2
  is_measured = per_length >= 20 and count - 2 * end >= per_length
  expect (separate(damaged, per_length).shape == separate(heights, per_length).shape)
    == (is_measured and not (end <= at < count - end))
}

test "the line through the middle is drawn on across the ends" {
  heights = surface(3000, x => if 400.0 <= x < 2600.0 { 50_000.0 - 7.0 * x } else { -9.0e5 })
  expect separate(heights, 800).shape == surface(3000, x => 50_000.0 - 7.0 * x)
}

test "a wave is shared out as the standard says, to within 1%" {
  period = each(100.0, 267.0, 400.0, 800.0, 1600.0, 2400.0, 8000.0)
  bands = separate(surface(48_000, x => wave(x, period, 100_000.0)), 800)
  share_of_waviness = F64(0.5).pow((800.0 / period).powi(2))
  expect (peak(bands.roughness[400..47_600]) / 100_000.0).is_near(1.0 - share_of_waviness, 0.012)
}

type ShortLength = Int where 1 <= it <= 40

test "the filter is a weighted mean of its neighbors" (rest: List<i16>, per_length: ShortLength) {
  values = ([i16(3), -5] + rest).map(n => F64(n))
  for i, actual in gaussian_mean(values, per_length) {
    var sum = 0.0, total = 0.0
    for j, value in values {
      if 2 * (i - j).abs() > per_length { continue }
      weight = (-pi * (F64(i - j) / (0.469718639 * F64(per_length))).powi(2)).exp()
      sum += weight * value
      total += weight
    }

    expect actual.is_near(sum / total, 0.001)
  }
}
