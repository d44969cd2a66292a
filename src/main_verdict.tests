// The figures and the verdict on the screen, at each cutoff.
import random
import ./main { fine_job, height_alone, part_job, save_file, save_part, screen_of }
import ./plain
import ./screens { agrees, figure, has_finish, line_of, no_advice }
import ./surfaces { added, groove, ground, rough_start, surface, wave }
import ./units

with main

fn with_exponents(x: F64, z: F64) -> Text {
  "{units.nearest(1.0e6 * x)}e-6,{units.nearest(1000.0 * z)}e-3"
}

test "the screen agrees with a plain measurement of the file" (seed: u16) {
  run_as_written()
  var rng = random.new(seed)
  cutoffs = [80, 250, 800, 2500, 8000]
  (chosen, presses) = (rng.below(5), rng.below(3))
  cutoff = cutoffs[(chosen + presses) % 5]
  per_length = 16 + rng.below(40)
  step = cutoff * 1000 / per_length
  count = 2 + rng.below(7 * per_length)
  period = F64(per_length) * (0.2 + 3.0 * rng.float())
  heights = added(
    ground(count, seed, 2.0, 1200.0),
    surface(count, x => wave(x, period, 3000.0) + 40.0 * x - 9000.0),
  )

  microns = heights.map(z => F64(z) / 1000.0)
  save_part(x => microns[units.nearest(1.0e6 * x) / step], "", count, step, row: with_exponents)
  shown = screen_of(
    "part.csv --um --feed 0.03 --limit 1.2 --cutoff {cutoffs[chosen]}e-3",
    "c".repeat(presses) + "+]",
  )

  expected = plain.inspect(microns, F64(step) / 1000.0, F64(cutoff))
  used = if expected.per_length >= 20 { "used" } else { "not used" }
  expect shown.contains(
    "{expected.lengths} × {expected.per_length} {used} of {count}; excluded {expected.start} start, "
      + "{expected.end} end, {expected.incomplete} incomplete"
  )

  // The tilt is shown to two places, from the line's ends, which are rounded to a nanometer.
  slack = 0.005 + 1000.0 / F64((count - 1) * step)
  expect figure(shown, "tilt ") is some(tilt) and tilt.is_near(expected.tilt, slack)
  expect shown.contains("NOT MEASURED") == (expected.figures is none)
  figures = expected.figures else {
    expect ["WITHIN LIMIT", "TOO ROUGH", "NO VERDICT", "Rz", "Rt", "Wt"].all(
      word => not shown.contains(word)
    )
    return
  }

  // Rounding moves a height by up to half a nanometer in the roughness band, and by twice that in
  // the waviness band. A range has two heights, and Ra and Rz are then rounded up.
  (_, some(finish)) = shown.cut_text("Finish") else panic("there's no verdict")
  expect agrees(finish, "  Ra ", figures.ra, -0.5, 1.5)
    and agrees(shown, "Rz ", figures.rz, -1.0, 2.0)
  expect agrees(shown, "Rt ", figures.rt, -1.0, 1.0) and agrees(shown, "Wt ", figures.wt, -2.0, 2.0)
  if figures.ra > 1.2005 {
    expect shown.contains("TOO ROUGH") and shown.contains("> 1.200 µm")
  }

  if figures.ra < 1.1995 {
    earlier = cutoffs[chosen..]
      .filter(other => other < cutoff)
      .filter_map(other => plain.inspect(microns, F64(step) / 1000.0, F64(other)).figures)
    is_shorter = cutoff < cutoffs[chosen]
    is_withheld = shown.contains("NO VERDICT")
    if is_shorter or earlier.any(other => other.ra > 1.2005) { expect is_withheld }
    if not is_shorter and earlier.all(other => other.ra < 1.1995) { expect not is_withheld }
    expect shown.contains("WITHIN LIMIT") != is_withheld
      and shown.contains("≤ 1.200 µm") != is_withheld
  }
}

test "the finish is judged by the limit that was given, to the nanometer" {
  run_as_written()
  (limit, word) = each(("0.998", "TOO ROUGH"), ("0.999", "WITHIN LIMIT"))
  save_file("1\n-1\n".repeat(240))
  expect screen_of("part.csv --feed 0.1 --limit {limit} --step 10 --um").contains(word)
}

test "a chamfer in an excluded end doesn't make a straight part look tilted or wavy" {
  run_as_written()
  save_part(x => wave(x, 0.1, 1.0) + groove(x, 0.0, 0.1, 200.0))
  shown = screen_of(fine_job)
  expect figure(shown, "tilt ") is some(tilt) and tilt.is_near(-0.01, 0.01)
  expect agrees(shown, "Wt ", 1.481, -3.0, 3.0) and has_finish(shown, "WITHIN LIMIT", 0.645)
}

test "the cutoff follows a wide feed, unless it's given" {
  run_as_written()
  (extra, cutoff) = each(("", "2.5"), ("--cutoff 0.250", "0.25"))
  expect screen_of("--demo --feed 0.5 --limit 1.6 {extra}").contains("cutoff {cutoff} mm")
}

test "pressing c doesn't pass a rough shaft" {
  run_as_written()
  (presses, cutoff, verdict, ra) = each(
    (1, "2.5", "TOO ROUGH", 1.907),
    (3, "0.08", "NO VERDICT", 0.191),
    (4, "0.25", "NO VERDICT", 1.259),
    (5, "0.8", "TOO ROUGH", 1.914),
  )
  save_part(x => wave(x, 0.2, 3.0))
  shown = screen_of(part_job, "c".repeat(presses))
  expect shown.contains("cutoff {cutoff} mm") and has_finish(shown, verdict, ra)
}

test "a cutoff that's too long for the trace still leaves it NOT MEASURED" {
  run_as_written()
  save_part(x => wave(x, 0.2, 3.0))
  shown = screen_of(part_job, "cc")
  expect shown.contains("cutoff 8 mm") and shown.contains("Finish   NOT MEASURED")
}

test "a shorter cutoff gives no verdict even where it has no caution" {
  run_as_written()
  (keys, verdict, ra) = each(("", "TOO ROUGH", 0.336), ("cccc", "NO VERDICT", 0.314))
  save_part(x => wave(x, 0.1, 0.5) + wave(x, 0.7, 0.4))
  shown = screen_of("part.csv --feed 0.1 --limit 0.325", keys)
  expect has_finish(shown, verdict, ra) and not shown.contains("Caution")
}

test "chatter that's too wide for the first cutoff isn't passed, unless that's the drawing's" {
  run_as_written()
  (flag, keys, verdict, ra) = each(
    ("", "", "NO VERDICT", 1.126),
    ("", "c", "TOO ROUGH", 1.911),
    ("--cutoff 0.8", "", "WITHIN LIMIT", 1.126),
  )
  save_part(x => wave(x, 0.7, 3.0), count: 15_001)
  shown = screen_of("{part_job} {flag}", keys)
  expect has_finish(shown, verdict, ra) and shown.contains("NOT THE FEED")
  expect shown.contains("too short for these marks") == (keys == "")
}

test "chatter that's just over a cutoff long passes with no caution, and fails at the next" {
  run_as_written()
  save_part(x => wave(x, 0.81, 4.0), count: 15_001)
  (first, next) = (screen_of(part_job), screen_of(part_job, "c"))
  expect has_finish(first, "WITHIN LIMIT", 1.225) and not first.contains("Caution")
  expect line_of(first, "Marks") == "no regular spacing"
  expect has_finish(next, "TOO ROUGH", 2.548) and line_of(next, "Marks").starts_with("NOT THE FEED")
}

test "the cautions are above the verdict, the most serious first" {
  run_as_written()
  save_part(x => wave(x, 0.5, 3.0), count: 2001, step: 2000)
  shown = screen_of("part.csv --feed 0.005 --limit 3.2")
  expect has_finish(shown, "NO VERDICT", 1.580) and shown.count("Caution") == 3
  expect line_of(shown, "Finish").ends_with("a longer cutoff is needed")
  expect shown.contains(
    "Caution  The cutoff is too short for these marks, so Ra may read low.\n"
      + "Caution  The samples are too far apart to show marks at this feed.\n"
      + "Caution  Ra rests on only 4 of the usual 5 sampling lengths.\nFinish "
  )
}

test "the drawing's own cutoff can pass a part, but a shorter one can't" {
  run_as_written()
  (keys, verdict, ra) = each(("", "WITHIN LIMIT", 1.259), ("cccc", "NO VERDICT", 0.191))
  save_part(x => wave(x, 0.2, 3.0))
  shown = screen_of("{part_job} --cutoff 0.25", keys)
  expect has_finish(shown, verdict, ra) and shown.contains("too short for this feed")
}

test "a smooth part passes at just those cutoffs that are long enough" {
  run_as_written()
  cutoffs = [80, 250, 800, 2500, 8000]
  given = each(none, some(0), some(1), some(2), some(3), some(4))

  // Each feed is with the cutoff that it starts at, and the first that has no caution.
  (feed, usual, enough) = each(("0.03", 2, 0), ("0.2", 2, 2), ("0.5", 3, 3), ("5", 4, 5))
  (first, presses) = (given else usual, each(0..5))
  current = (first + presses) % 5
  flag = if given is none { "" } else { "--cutoff {cutoffs[first]}e-3" }
  save_part(_ => 0.0, "z (um)", count: 100, row: height_alone)
  shown = screen_of(
    "part.csv --feed {feed} --limit 1 --step {cutoffs[current] / 40} {flag}",
    "c".repeat(presses),
  )

  passes = current >= first and (given is not none or current >= enough)
  expect shown.contains("WITHIN LIMIT") == passes and shown.contains("NO VERDICT") != passes
  expect shown.contains("cutoff is too short") == (current < enough)
}

test "a feed that's too wide for every cutoff is told how to get a verdict" {
  run_as_written()
  save_part(x => wave(x, 0.1, 1.0), step: 10_000)
  shown = screen_of("part.csv --feed 5 --limit 1.6")
  expect has_finish(shown, "NO VERDICT", 0.616)
  expect line_of(shown, "Finish").ends_with("µm   give --cutoff 8 to judge it")
  expect has_finish(screen_of("part.csv --feed 5 --limit 1.6 --cutoff 8"), "WITHIN LIMIT", 0.616)
}

test "a longer cutoff doesn't pass a part by leaving out its rough patch" {
  run_as_written()
  (flags, keys, verdict, ra) = each(
    ("--limit 1.6", "", "TOO ROUGH", 1.807),
    ("--limit 1.6", "c", "NO VERDICT", 0.637),
    ("--limit 1.6", "cccccc", "NO VERDICT", 0.637),
    ("--limit 1.6 --cutoff 0.8", "c", "NO VERDICT", 0.637),
    ("--limit 1.6 --cutoff 2.5", "", "WITHIN LIMIT", 0.637),
    ("--limit 1.9", "c", "WITHIN LIMIT", 0.637),
    ("--limit 0.6", "c", "TOO ROUGH", 0.637),
  )
  save_part(rough_start)
  shown = screen_of("part.csv --feed 0.1 {flags}", keys)
  expect has_finish(shown, verdict, ra)
  expect line_of(shown, "Finish").ends_with("µm   too rough at the first cutoff")
    == (verdict == "NO VERDICT")
}

test "a part that fails at the cutoff that was asked for doesn't pass at the next" {
  run_as_written()
  (limit, presses, verdict, ra, ending) = each(
    ("1.1", 0, "NO VERDICT", 1.031, "a longer cutoff is needed"),
    ("1.1", 1, "TOO ROUGH", 1.341, "µm"),
    ("1.1", 2, "NO VERDICT", 0.2, "too rough at a shorter cutoff"),
    ("1.1", 7, "NO VERDICT", 0.2, "too rough at a shorter cutoff"),
    ("1", 2, "NO VERDICT", 0.2, "too rough at the first cutoff"),
    ("1.6", 1, "WITHIN LIMIT", 1.341, "µm"),
    ("1.6", 2, "WITHIN LIMIT", 0.2, "µm"),
  )
  save_part(x => wave(x, 0.5, if 1.5 <= x < 3.8 { 14.0 } else { 0.3 }), count: 20_001)
  shown = screen_of("part.csv --feed 0.2 --limit {limit}", "c".repeat(presses) + "w")
  expect has_finish(shown, verdict, ra) and line_of(shown, "Finish").ends_with(ending)
  if verdict == "NO VERDICT" { expect line_of(shown, "Try") == no_advice }
}
