// What `r` shows: the Ra between the cursors.
import ./main { both_columns, save_part, screen_of }
import ./screens { has_finish, has_stretch, line_of }
import ./surfaces { wave }

with main

// A shaft that's torn from 2 to 2.8 mm. Each nick is one sample, for `s` to put a cursor on.
fn save_torn_part(nicks: [F64] = [1.2, 2.0, 2.8, 4.4], origin: F64 = 0.0) {
  save_part(
    x => wave(x, 0.1, if 2.0 <= x < 2.8 { 3.0 } else { 1.0 })
      - 10.0 * F64(nicks.count(at => at == x)),
    row: (x, z) => both_columns(origin + x, z),
  )
}

const torn_job = "part.csv --feed 0.1 --limit 1 --scratch 5"
const around_tear = "sss ss"

test "r swaps the Cursors line for a torn patch's Ra, and back" {
  run_as_written()
  save_torn_part()
  (before, shown) = (screen_of(torn_job, around_tear), screen_of(torn_job, around_tear + "r"))
  expect shown == before.replace(
    "Cursors  {line_of(before, "Cursors")}",
    "Stretch  2.0000 to 2.8000 mm  Ra 1.918 µm from 800 samples",
  )
  expect has_finish(shown, "WITHIN LIMIT", 0.858) and shown.count("H ×") == 3
  expect ["\nSamples ", "\nMarks ", "\nStretch ", "\nScratch ", "r\u{a0}stretch"].all(
    s => shown.contains(s)
  )
  expect screen_of(torn_job, around_tear + "rr") == before
}

test "the band, the magnifications and panning don't change a stretch" {
  run_as_written()
  save_torn_part()
  shown = screen_of(torn_job, around_tear + "r" + each("b", "bb", "+", "]", "\x1b[A", "b+]\x1b[A"))
  expect line_of(shown, "Stretch") == "2.0000 to 2.8000 mm  Ra 1.918 µm from 800 samples"
}

test "a stretch follows the cursors, whichever is on the left" {
  run_as_written()
  (keys, positions, ra, samples) = each(
    ("sss ssrS", "1.2000 to 2.8000", 1.286, 1600),
    ("ss sr", "1.2000 to 2.0000", 0.653, 800),
    ("s ssr", "1.2000 to 2.0000", 0.653, 800),
    ("ssss sr", "1.2000 to 4.4000", 0.965, 3200),
  )
  save_torn_part()
  expect has_stretch(screen_of(torn_job, keys), positions, ra, samples)
}

test "a stretch counts only the complete lengths that lie wholly in it" {
  run_as_written()
  (left, right, words) = each(
    (1.5, 3.3, "1.5000 to 3.3000 mm  Ra 1.906 µm from 800 of 1800 samples"),
    (2.0, 2.8, "2.0000 to 2.8000 mm  Ra 1.918 µm from 800 samples"),
    (2.0, 2.799, "2.0000 to 2.7990 mm  not measured"),
    (2.1, 2.5, "2.1000 to 2.5000 mm  not measured"),
  )
  save_torn_part([left, right])
  expect line_of(screen_of(torn_job, "ss sr"), "Stretch") == words
}

test "a stretch says that it leaves out the ends" {
  run_as_written()
  save_torn_part([1.5, 3.3])
  shown = screen_of(torn_job, "\x1b[F \x1b[Hr")
  expect line_of(shown, "Stretch") == "0.0000 to 5.6000 mm  Ra 0.854 µm from 4800 of 5600 samples"
  expect shown.contains("WITHIN LIMIT  Ra 0.854 µm")
}

test "a narrow terminal cuts the Stretch line between words" {
  run_as_written()
  (Terminal.columns, Terminal.rows) = (45, 30)
  save_torn_part([1.5, 3.3])
  shown = screen_of(torn_job, "ss sr")
  expect shown.contains("\nStretch  1.5000 to 3.3000 mm  Ra 1.906 µm\nScratch ")
}

test "two cursors on one sample have no stretch to measure" {
  run_as_written()
  save_torn_part()
  expect line_of(screen_of(torn_job, "s sr"), "Stretch") == "1.2000 to 1.2000 mm  not measured"
}

test "a stretch follows the cutoff" {
  run_as_written()
  save_torn_part([1.25, 3.75])
  keys = each("ss scr", "ss src")
  expect has_stretch(screen_of(torn_job, keys), "1.2500 to 3.7500", 1.049, 2500)
  shown = screen_of(torn_job, keys + "c")
  expect shown.contains("Finish   NOT MEASURED")
  expect line_of(shown, "Stretch") == "1.2500 to 3.7500 mm  not measured"
}

test "w hides the Stretch line, and r can be switched meanwhile" {
  run_as_written()
  save_torn_part()
  shown = screen_of(torn_job, around_tear + "rw")
  expect ["\nFeed ", "\nWave ", "\nRest ", "\nTry "].all(s => shown.contains(s))
  expect not shown.contains("Stretch") and shown == screen_of(torn_job, around_tear + "w")
  expect screen_of(torn_job, around_tear + "rww") == screen_of(torn_job, around_tear + "r")
  expect screen_of(torn_job, around_tear + "rwwwrw") == screen_of(torn_job, around_tear)
}

test "a stretch's positions are the file's own" {
  run_as_written()
  save_torn_part(origin: 12.0)
  expect has_stretch(screen_of(torn_job, around_tear + "r"), "14.0000 to 14.8000", 1.918, 800)
}

test "a stretch from end to end has the Ra in Finish, from the samples that are used" {
  run_as_written()
  save_torn_part()
  shown = screen_of(torn_job, "r\x1b[F \x1b[H")
  expect shown.contains("WITHIN LIMIT  Ra 0.858 µm") and shown.contains("6 × 800 used")
  expect line_of(shown, "Stretch") == "0.0000 to 5.6000 mm  Ra 0.858 µm from 4800 of 5600 samples"
}
