// What `w` shows: the causes of the roughness, and what to try.
import ./main { demo_job, part_job, save_part, screen_of }
import ./screens { find_wave, has_cause, has_finish, line_of, no_advice }
import ./surfaces { arcs, groove, rough_start, wave }

with main

const strict_job = "part.csv --feed 0.2 --limit 0.3 --nose 0.8"

test "plain feed marks are all Feed" {
  run_as_written()
  save_part(x => arcs(x, 0.2))
  command = "part.csv --feed 0.2 --limit 1.25"
  shown = screen_of(command, "w")
  expect has_finish(shown, "TOO ROUGH", 1.608) and shown.count("H ×") == 3
  expect line_of(shown, "Samples").starts_with("6 × 800 used")
  expect line_of(shown, "Feed") == "100%  Ra 1.607 µm  every 0.2000 mm"
  expect line_of(shown, "Wave") == "none" and line_of(shown, "Rest").starts_with("0%")
  expect line_of(shown, "Try") == "feed 0.165 mm (Ra about 1.09 µm)"
  expect screen_of(command, "ww") == screen_of(command)
}

test "--nose compares the feed marks with the ideal" {
  run_as_written()
  (nose, words) = each(
    ("0.8", "1.00 × ideal"),
    ("1.6", "2.00 × ideal; check the tool"),
    ("1.194", "1.49 × ideal"),
    ("1.195", "1.50 × ideal; check the tool"),  // 1.4956, before it's rounded
    ("0.001", "0.00 × ideal"),
    ("100", "125.16 × ideal; check the tool"),
  )
  save_part(x => arcs(x, 0.2))
  shown = screen_of("part.csv --feed 0.2 --limit 1.25 --nose {nose}", "w")
  expect line_of(shown, "Feed") == "100%  Ra 1.607 µm  every 0.2000 mm, {words}"
}

test "Try gives the highest feed and the smallest nose that should be enough" {
  run_as_written()
  (flags, words) = each(
    ("1.25 --nose 0.8", "feed 0.165 mm (Ra about 1.09 µm) or nose 1.2 mm (Ra about 1.07 µm)"),
    ("1.25 --nose 1.6", "feed 0.165 mm (Ra about 1.09 µm) or nose 2.4 mm (Ra about 1.07 µm)"),
    ("1.25 --nose 2.4", "feed 0.165 mm (Ra about 1.09 µm)"),
    ("0.39 --nose 0.8", "feed 0.090 mm (Ra about 0.33 µm)"),
    ("0.362", "feed 0.090 mm (Ra about 0.32 µm)"),  // 0.33 would be over 90% of the limit
    ("0.016 --nose 0.001", "nose 0.4 mm (Ra about 0.00 µm)"),
    ("3.2 --nose 0.8", "no change needed"),
  )
  save_part(x => arcs(x, 0.2))
  expect line_of(screen_of("part.csv --feed 0.2 --limit {flags}", "w"), "Try") == words
}

test "--nose changes no other finding" {
  run_as_written()
  keys = each("", "s", "c", "cc", "cccc")
  with_nose = "{demo_job} --nose 0.4"
  expect screen_of(with_nose, keys) == screen_of(demo_job, keys)

  (before, after) = (screen_of(demo_job, keys + "w"), screen_of(with_nose, keys + "w"))
  expect after.lines().size == before.lines().size
  for i, line in before.lines() { expect after.lines()[i].starts_with(line) }
}

test "chatter is told apart from the feed marks" {
  run_as_written()
  save_part(x => arcs(x, 0.2) + wave(x, 0.53, 2.0))
  shown = screen_of("{part_job} --nose 0.8", "w")
  expect has_finish(shown, "TOO ROUGH", 1.793)
  expect has_cause(shown, "Feed", 73, 1.609, 0.2) and has_cause(shown, "Rest", 0, 0.002)
  expect line_of(shown, "Feed").ends_with("every 0.2000 mm, 1.00 × ideal")
  expect line_of(shown, "Wave") == "27%  Ra 1.017 µm  every 0.5300 mm = 2.65 turns"
  expect line_of(shown, "Try")
    == "feed 0.170 mm (Ra about 1.43 µm) or nose 1.2 mm (Ra about 1.37 µm)"
}

test "no feed is advised for two patterns when neither matches it" {
  run_as_written()
  save_part(x => wave(x, 0.1, 1.0) + wave(x, 0.27, 0.9))
  shown = screen_of("part.csv --feed 0.3 --limit 0.7", "w")
  expect has_finish(shown, "TOO ROUGH", 0.769) and line_of(shown, "Feed") == "none"
  expect line_of(shown, "Wave").contains("every 0.1000 mm") and line_of(shown, "Try") == find_wave
}

test "feed marks are found under stronger chatter" {
  run_as_written()
  save_part(x => arcs(x, 0.2) + wave(x, 0.53, 4.0))
  expect screen_of(part_job).contains("NOT THE FEED")
  shown = screen_of("{part_job} --nose 0.8", "w")
  expect has_cause(shown, "Feed", 41, 1.613, 0.2) and has_cause(shown, "Wave", 59, 2.033, 0.53)
  expect line_of(shown, "Try") == find_wave and shown.contains("too short for these marks")
}

test "feed marks are found under a slow wave" {
  run_as_written()
  save_part(x => arcs(x, 0.1) + wave(x, 1.1, 5.0))
  command = "part.csv --feed 0.1 --limit 0.8"
  expect screen_of(command).contains("no regular spacing")
  shown = screen_of(command, "w")
  expect has_cause(shown, "Feed", 17, 0.402, 0.1) and has_cause(shown, "Wave", 83, 0.927, 1.1)
  expect line_of(shown, "Wave").ends_with("= 11.00 turns") and line_of(shown, "Try") == find_wave
}

test "marks at half or twice the feed aren't Feed" {
  run_as_written()
  (spacing, ra, turns) = each((0.1, 0.403, "0.50"), (0.4, 6.047, "2.00"))
  save_part(x => arcs(x, spacing))
  shown = screen_of(strict_job, "w")
  expect line_of(shown, "Feed") == "none"
  expect has_cause(shown, "Wave", 92, ra, spacing)
  expect line_of(shown, "Wave").ends_with("= {turns} turns") and line_of(shown, "Try") == find_wave
}

test "a gouge is all Rest, and so is a flat band" {
  run_as_written()
  (depth, rest, words) = each(
    (40.0, "100%  Ra 0.629 µm", "no feed to suggest; look for tearing, damage or a curve"),
    (0.0, "100%  Ra 0.000 µm", "no change needed"),
  )
  save_part(x => groove(x, 2.5, 0.05, depth))
  shown = screen_of(strict_job, "w")
  expect ["Feed", "Wave", "Rest"].map(title => line_of(shown, title)) == ["none", "none", rest]
  expect line_of(shown, "Try") == words
}

test "the causes follow the cutoff" {
  run_as_written()
  save_part(x => arcs(x, 0.2))
  command = "part.csv --feed 0.2 --limit 0.8"
  unmeasured = screen_of(command, "wcc")
  expect unmeasured.contains("NOT MEASURED") and unmeasured == screen_of(command, "cc")
  shown = screen_of(command, "wcccc")
  expect shown.contains("cutoff 0.25 mm") and has_finish(shown, "TOO ROUGH", 1.069)
  expect has_cause(shown, "Feed", 100, 1.068, 0.2) and line_of(shown, "Try") == no_advice
}

test "there's no advice with NO VERDICT" {
  run_as_written()
  save_part(rough_start)
  shown = screen_of("part.csv --feed 0.1 --limit 1.6", "wc")
  expect shown.contains("too rough at the first cutoff") and line_of(shown, "Try") == no_advice
}

test "a shorter cutoff or a caution about this feed withholds advice, but not a pass" {
  run_as_written()
  (flags, keys, caution, words) = each(
    ("--feed 0.1 --limit 0.3", "cccc", "", no_advice),
    ("--feed 0.1 --limit 0.3 --cutoff 0.25", "", "", "feed 0.080 mm (Ra about 0.25 µm)"),
    ("--feed 0.1 --limit 0.3", "c", "only 1 of", "feed 0.080 mm (Ra about 0.26 µm)"),
    ("--feed 0.1 --limit 0.1 --cutoff 0.08", "", "too short for this feed", no_advice),
    ("--feed 0.1 --limit 0.5 --cutoff 0.08", "", "too short for this feed", "no change needed"),
    ("--feed 0.003 --limit 0.3", "", "marks at this feed", no_advice),
    ("--feed 0.003 --limit 0.5", "", "marks at this feed", "no change needed"),
  )
  save_part(x => arcs(x, 0.1))
  shown = screen_of("part.csv {flags}", keys + "w")
  expect shown.contains("Caution") == (caution != "") and shown.contains(caution)
  expect line_of(shown, "Try") == words
}
