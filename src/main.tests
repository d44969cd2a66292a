// These tests run the real main on a fake terminal. Time is simulated, so waiting takes no time.
import math
import extra/tui
import ./screens { has_finish, has_stretch, line_of }
import ./surfaces { groove, wave }

with main

pub const demo_job = "--demo --feed 0.2 --limit 1.6"
pub const part_job = "part.csv --feed 0.2 --limit 1.6"
pub const fine_job = "part.csv --feed 0.1 --limit 1.6"

// Returns the command's exit code. The output and the log are then this run's alone.
pub fn run(command: Str) -> u8 {
  Env.arguments = command.words().map(word => "{word}")
  Stdout.out = []
  Log.lines = []
  main()
}

// Runs the command, types the keys and quits. Returns the screen before the terminal was put back.
pub fn screen_of(command: Str, keys: Str = "") -> Text {
  Stdin.after(1s, keys)
  Stdin.after(2s, "q")
  expect run(command) == 0

  var terminal_screen =
    tui.HeadlessTerminal.new(Terminal.columns, Terminal.rows, tui.PauseOptions {})
  _ = terminal_screen.push(Stdout.out.cut_bytes("\x1b[?1049l").0, Clock.monotonic())
  terminal_screen.text()
}

// Whether the command ends as it does for a bad file, with these words in its message.
pub fn is_refused(command: Str, message: Str) -> Bool {
  Stdin.after(1s, "q")  // in case it opens
  run(command) == 1 and Stdout.out.is_empty() and Log.lines.any(line => line.contains(message))
}

pub fn save_file(text: [u8]) { Fs.files["part.csv"] = copy text }

// Saves the lines in `top`, and then `count` samples that are `step` nanometers apart. `height`
// takes a position in mm, and `row` writes a sample's line from its position and its height.
pub fn save_part(
  height: fn(F64) -> F64,
  top: [u8] = "x (mm),z (um)",
  count: Size = 5601,
  step: Int = 1000,
  row: fn(F64, F64) -> Text = both_columns,
) {
  rows = List.filled_by(count, i => {
    x = F64(i * step) / 1.0e6
    row(x, height(x)) + "\n"
  })

  save_file(concat([top, if top.is_empty() { "" } else { "\n" }, rows.join("")]))
}

pub fn both_columns(x: F64, z: F64) -> Text { "{x.to_fixed(6)},{z.to_fixed(7)}" }

pub fn height_alone(_x: F64, z: F64) -> Text { z.to_fixed(7) }

test "a file is measured, q quits, and the terminal is put back" {
  run_as_written()  // If the q were lost, the program would rightly keep running.
  save_file("1\n-1\n".repeat(240))
  shown = screen_of("part.csv --feed 0.1 --limit 0.9 --step 10 --um")
  expect Terminal.mode is :normal

  // The filter's window is cut off at half a cutoff, so it takes 0.1% of even the finest wave.
  expect shown.contains("TOO ROUGH  Ra 0.999") and shown.contains("5 × 80 used of 480")
}

test "a bad command line is refused" {
  run_as_written()
  command = each(
    "--demo --feed 0.2",
    "--demo --feed 0 --limit 1",
    "--demo --feed 0.2 --limit -1",
    "--feed 0.2 --limit 1",
    "part.csv {demo_job}",
    "--demo --feed 0.2 --limit 1.5995",
    "{demo_job} --cutoff 1",
    "{demo_job} --tolerance -1",
    "{demo_job} --tolerance 4.96",
    "{demo_job} --tolerance 100",
    "{demo_job} --step 1",
    "{demo_job} --scratch 0",
    "{demo_job} --scratch -1",
    "{demo_job} --scratch 4.0005",
    "{demo_job} --nose 0",
    "{demo_job} --nose 101",
    "{demo_job} --nose 100.001",
    "{demo_job} --nose 0.8005",
    "part.csv --feed 0.2 --limit 1 --step 0",
  )
  expect run(command) == 2
}

// Seven scratches, every 0.4 mm from 0.675 mm. They're 8 µm deep, but for the middle one's 9.
fn save_scratched_part() {
  save_part(x => {
    wave(x, 0.1, 1.0) + math.sum(List.filled_by(7, i => {
      groove(x, 0.675 + 0.4 * F64(i), 0.01, if i == 3 { 9.0 } else { 8.0 })
    }))
  })
}

test "seven deep scratches that hide each other don't read as none at all" {
  run_as_written()
  save_scratched_part()
  expect screen_of(fine_job)
    .contains("Scratch  none stand out; the deepest valley is 9.752 µm, at 1.8750 mm")
}

test "--scratch finds the valleys that are deeper, and changes no other finding" {
  run_as_written()
  (depth, words) = each(
    ("4", "7 found; the deepest is 9.752 µm, at 1.8750 mm"),
    ("9", "1 found; the deepest is 9.752 µm, at 1.8750 mm"),
    ("9.751", "1 found"),
    ("9.752", "none deeper than 9.752 µm"),
    ("12", "none deeper than 12.000 µm"),
  )
  save_scratched_part()
  (unaided, shown) = (screen_of(fine_job), screen_of("{fine_job} --scratch {depth}"))
  expect shown.contains("Scratch  {words}")
  expect shown.count("▲") == (words.cut(' ').0.to_int() else 0)
  expect shown.replace("▲", "─").cut_text("Scratch").0 == unaided.cut_text("Scratch").0
}

test "s visits just the scratches that are deeper than --scratch" {
  run_as_written()
  presses = each(1..=8)
  place = ["0.675", "1.075", "1.475", "1.875", "2.275", "2.675", "3.075"][(presses - 1) % 7]
  save_scratched_part()
  shown = screen_of("{fine_job} --scratch 4", "s".repeat(presses))
  expect shown.contains("B at {place}0 mm") and shown.contains("{(presses - 1) % 7 + 1} of 7")
}

// A shaft that's torn from 2 to 2.8 mm. Each nick is one sample, for `s` to put a cursor on.
fn save_torn_part(nicks: [F64] = [1.2, 2.0, 2.8, 4.4], origin: F64 = 0.0) {
  save_part(
    x => wave(x, 0.1, if 2.0 <= x < 2.8 { 3.0 } else { 1.0 })
      - 10.0 * F64(nicks.count(at => at == x)),
    row: (x, z) => both_columns(origin + x, z),
  )
}

const torn_job = "part.csv --feed 0.1 --limit 1 --scratch 5"
const around_tear = "sss ss"

test "r swaps the Cursors line for a torn patch's Ra, and back" {
  run_as_written()
  save_torn_part()
  (before, shown) = (screen_of(torn_job, around_tear), screen_of(torn_job, around_tear + "r"))
  expect shown == before.replace(
    "Cursors  {line_of(before, "Cursors")}",
    "Stretch  2.0000 to 2.8000 mm  Ra 1.918 µm from 800 samples",
  )
  expect has_finish(shown, "WITHIN LIMIT", 0.858) and shown.count("H ×") == 3
  expect ["\nSamples ", "\nMarks ", "\nStretch ", "\nScratch ", "r\u{a0}stretch"].all(
    s => shown.contains(s)
  )
  expect screen_of(torn_job, around_tear + "rr") == before
}

test "the band, the magnifications and panning don't change a stretch" {
  run_as_written()
  save_torn_part()
  shown = screen_of(torn_job, around_tear + "r" + each("b", "bb", "+", "]", "\x1b[A", "b+]\x1b[A"))
  expect line_of(shown, "Stretch") == "2.0000 to 2.8000 mm  Ra 1.918 µm from 800 samples"
}

test "a stretch follows the cursors, whichever is on the left" {
  run_as_written()
  (keys, positions, ra, samples) = each(
    ("sss ssrS", "1.2000 to 2.8000", 1.286, 1600),
    ("ss sr", "1.2000 to 2.0000", 0.653, 800),
    ("s ssr", "1.2000 to 2.0000", 0.653, 800),
    ("ssss sr", "1.2000 to 4.4000", 0.965, 3200),
  )
  save_torn_part()
  expect has_stretch(screen_of(torn_job, keys), positions, ra, samples)
}

test "a stretch counts only the complete lengths that lie wholly in it" {
  run_as_written()
  (left, right, words) = each(
    (1.5, 3.3, "1.5000 to 3.3000 mm  Ra 1.906 µm from 800 of 1800 samples"),
    (2.0, 2.8, "2.0000 to 2.8000 mm  Ra 1.918 µm from 800 samples"),
    (2.0, 2.799, "2.0000 to 2.7990 mm  not measured"),
    (2.1, 2.5, "2.1000 to 2.5000 mm  not measured"),
  )
  save_torn_part([left, right])
  expect line_of(screen_of(torn_job, "ss sr"), "Stretch") == words
}

test "a stretch says that it leaves out the ends" {
  run_as_written()
  save_torn_part([1.5, 3.3])
  shown = screen_of(torn_job, "\x1b[F \x1b[Hr")
  expect line_of(shown, "Stretch") == "0.0000 to 5.6000 mm  Ra 0.854 µm from 4800 of 5600 samples"
  expect shown.contains("WITHIN LIMIT  Ra 0.854 µm")
}

test "two cursors on one sample have no stretch to measure" {
  run_as_written()
  save_torn_part()
  expect line_of(screen_of(torn_job, "s sr"), "Stretch") == "1.2000 to 1.2000 mm  not measured"
}

test "a stretch follows the cutoff" {
  run_as_written()
  save_torn_part([1.25, 3.75])
  keys = each("ss scr", "ss src")
  expect has_stretch(screen_of(torn_job, keys), "1.2500 to 3.7500", 1.049, 2500)
  shown = screen_of(torn_job, keys + "c")
  expect shown.contains("Finish   NOT MEASURED")
  expect line_of(shown, "Stretch") == "1.2500 to 3.7500 mm  not measured"
}

test "w hides the Stretch line, and r can be switched meanwhile" {
  run_as_written()
  save_torn_part()
  shown = screen_of(torn_job, around_tear + "rw")
  expect ["\nFeed ", "\nWave ", "\nRest ", "\nTry "].all(s => shown.contains(s))
  expect not shown.contains("Stretch") and shown == screen_of(torn_job, around_tear + "w")
  expect screen_of(torn_job, around_tear + "rww") == screen_of(torn_job, around_tear + "r")
  expect screen_of(torn_job, around_tear + "rwwwrw") == screen_of(torn_job, around_tear)
}

test "a stretch's positions are the file's own" {
  run_as_written()
  save_torn_part(origin: 12.0)
  expect has_stretch(screen_of(torn_job, around_tear + "r"), "14.0000 to 14.8000", 1.918, 800)
}

test "a stretch from end to end has the Ra in Finish, from the samples that are used" {
  run_as_written()
  save_torn_part()
  shown = screen_of(torn_job, "r\x1b[F \x1b[H")
  expect shown.contains("WITHIN LIMIT  Ra 0.858 µm") and shown.contains("6 × 800 used")
  expect line_of(shown, "Stretch") == "0.0000 to 5.6000 mm  Ra 0.858 µm from 4800 of 5600 samples"
}

test "Ctrl-C isn't a success" {
  run_as_written()
  Stdin.after(1s, "\x03")
  expect run(demo_job) == 130
}

test "the terminal is put back after SIGTERM" {
  run_as_written()
  Signals.after(1s, :term)
  _ = run(demo_job)
  expect Terminal.mode is :normal and Signals.exit_signal == :term
}

test "it says so if there's no terminal" {
  run_as_written()
  Terminal.attached = false
  expect run(demo_job) == 1 and Log.lines.any(line => line.contains("can't use the terminal"))
}
