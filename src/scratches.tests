import ./bands as separation
import ./stylus { Height }
import ./surfaces { Damage, Form, added, drawn_part, groove, ground, scallop, surface, wave }

fn places(heights: [Height]) -> List<Size> {
  find(separation.separate(heights, 800), Layout.new(heights.size, 800)).map(found => found.sample)
}

fn turned(x: F64) -> F64 {
  scallop(x, 200.0, 6000.0) + wave(x, 2500.0, 3000.0) + 5.0 * x
}

test "each scratch on a turned surface is found at its deepest point" {
  heights = surface(5600, x => {
    turned(x)
      + groove(x, 900.0, 15.0, 9000.0)
      + groove(x, 2220.0, 8.0, 20_000.0)
      + groove(x, 4100.0, 30.0, 6000.0)
  })

  expect places(heights) == [900, 2220, 4100]
}

test "a ragged scratch on a ground surface counts once" {
  scratch = surface(5600, x => groove(x, 3000.0, 40.0, 4000.0))
  found = places(added(ground(5600, each(0..20), 3.0, 200.0), scratch))
  expect found.size == 1 and (found[0] - 3000).abs() <= 10
}

test "a scratch with a wide, flat floor is found" {
  gouged = surface(5600, x => turned(x) - (if x.is_near(2500.0, 150.0) { 20_000.0 } else { 0.0 }))
  expect places(gouged) is [place] and 2350 <= place <= 2650
}

test "a lone scratch is found once, whatever its width and place" {
  part = drawn_part(each(0..60), each(Damage.scratch, Damage.gouge))
  expect places(part.heights) is [place] and F64(place).is_near(part.at, part.half_width)
}

test "regular valleys aren't scratches, however deep or narrow" {
  period = each(50.0, 200.0, 400.0, 600.0)
  expect places(surface(5600, x => scallop(x, period, 30_000.0))) == []
  expect places(surface(5600, x => groove(x.floor_mod(period), 20.0, 10.0, 9000.0))) == []
}

test "a ground or flat surface has none" {
  expect places(ground(5600, each(0..20), 5.0, 400.0)) == []
  expect places(surface(5600, x => groove(x, 3000.0, 1.0, 50.0))) == []
}

// Returns the scratches in a band that has a valley at every tenth sample, and one other at 1000.
fn with_valley(usual: Nanometers, depth: Nanometers) -> List<Scratch> {
  var heights = List.filled_by(2400, i => if i % 10 == 0 { -usual } else { 0 })
  heights[1000] = -depth
  flat = List.filled(2400, 0)
  find(Bands { shape: flat, waviness: flat, roughness: heights }, Layout.new(2400, 800))
}

test "a scratch is more than twice as deep as the usual valleys, and more than 0.1 µm deep" {
  (usual, edge) = each((300, 600), (10, 100))
  expect with_valley(usual, edge) == []
  expect with_valley(usual, edge + 1) == [Scratch { sample: 1000, depth: edge + 1 }]
}

test "a burr or a shoulder isn't a scratch" {
  expect places(surface(5600, x => groove(x, 3000.0, 30.0, -50_000.0))) == []
  expect places(surface(5600, x => if x < 3000.0 { 0.0 } else { 20_000.0 })) == []
}

test "the leftover samples are searched, and the unreliable ends aren't" {
  expect places(surface(5500, x => turned(x) + groove(x, 4900.0, 15.0, 9000.0))) == [4900]
  end = each(100.0, 5300.0)
  expect places(surface(5500, x => turned(x) + groove(x, end, 15.0, 9000.0))) == []
}

test "a scratch is found in a single sampling length" {
  expect places(surface(1600, x => turned(x) + groove(x, 700.0, 15.0, 9000.0))) == [700]
}

test "a scratch is found in the very middle of a single sampling length" {
  expect places(surface(1600, x => turned(x) + groove(x, 800.0, 15.0, 20_000.0))) == [800]
}

test "a scratch is found wherever it is in a single sampling length" {
  (form, at) = (each(Form.all), 420.0 + 8.0 * F64(each(0..96)))
  heights = surface(1600, x => form.height(x, 90.0) + groove(x, at, 20.0, 15_000.0))
  expect places(heights) is [place] and F64(place).is_near(at, 5.0)
}

test "a valley that's deeper than asked is one scratch, at its leftmost lowest sample" {
  // The first two samples and the last two are unreliable. A height of 0 ends a valley.
  heights = [-9, -9, -4, 0, -5, -1, -5, 0, -3, 2, -1, -6, -9, -9]
  expect deeper_than(3, heights, Layout.new(14, 4)).map(found => (found.sample, found.depth))
    == [(2, 4), (4, 5), (11, 6)]
}
