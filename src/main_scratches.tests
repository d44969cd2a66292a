// The Scratch line, with and without --scratch.
import math
import ./main { fine_job, save_part, screen_of }
import ./screens { line_of }
import ./surfaces { groove, wave }

with main

// Seven scratches, every 0.4 mm from 0.675 mm. They're 8 µm deep, but for the middle one's 9.
fn save_scratched_part() {
  save_part(x => {
    wave(x, 0.1, 1.0) + math.sum(List.filled_by(7, i => {
      groove(x, 0.675 + 0.4 * F64(i), 0.01, if i == 3 { 9.0 } else { 8.0 })
    }))
  })
}

test "seven deep scratches that hide each other don't read as none at all" {
  run_as_written()
  save_scratched_part()
  expect screen_of(fine_job)
    .contains("Scratch  none stand out; the deepest valley is 9.752 µm, at 1.8750 mm")
}

test "--scratch finds the valleys that are deeper, and changes no other finding" {
  run_as_written()
  (depth, words) = each(
    ("4", "7 found; the deepest is 9.752 µm, at 1.8750 mm"),
    ("9", "1 found; the deepest is 9.752 µm, at 1.8750 mm"),
    ("9.751", "1 found"),
    ("9.752", "none deeper than 9.752 µm"),
    ("12", "none deeper than 12.000 µm"),
  )
  save_scratched_part()
  (unaided, shown) = (screen_of(fine_job), screen_of("{fine_job} --scratch {depth}"))
  expect shown.contains("Scratch  {words}")
  expect shown.count("▲") == (words.cut(' ').0.to_int() else 0)
  expect shown.replace("▲", "─").cut_text("Scratch").0 == unaided.cut_text("Scratch").0
}

test "s visits just the scratches that are deeper than --scratch" {
  run_as_written()
  presses = each(1..=8)
  place = ["0.675", "1.075", "1.475", "1.875", "2.275", "2.675", "3.075"][(presses - 1) % 7]
  save_scratched_part()
  shown = screen_of("{fine_job} --scratch 4", "s".repeat(presses))
  expect shown.contains("B at {place}0 mm") and shown.contains("{(presses - 1) % 7 + 1} of 7")
}

test "a trace that's NOT MEASURED has no marks or scratches, even with --scratch" {
  run_as_written()
  save_part(x => wave(x, 0.1, 1.0) + groove(x, 0.7, 0.001, 10.0), count: 1500)
  command = "{fine_job} --scratch 5"
  shown = screen_of(command)
  expect line_of(shown, "Finish").starts_with("NOT MEASURED")
  expect ["Marks", "Scratch", "▲"].all(word => not shown.contains(word))
  expect screen_of(command, "s") == shown
}
