// These tests run the real main on a fake terminal. Time is simulated, so waiting takes no time.
// This file has the helpers that run it, and the tests of the command line and the terminal. Each
// other subject has a file of its own, such as main_loading.tests.
import extra/tui
import ./screens { has_finish, line_of }

with main

pub const demo_job = "--demo --feed 0.2 --limit 1.6"
pub const part_job = "part.csv --feed 0.2 --limit 1.6"
pub const fine_job = "part.csv --feed 0.1 --limit 1.6"

// Returns the command's exit code. The output and the log are then this run's alone.
pub fn run(command: Str) -> u8 {
  Env.arguments = command.words().map(word => "{word}")
  Stdout.out = []
  Log.lines = []
  main()
}

// Runs the command, types the keys and quits. Returns the screen before the terminal was put back.
pub fn screen_of(command: Str, keys: Str = "") -> Text {
  Stdin.after(1s, keys)
  Stdin.after(2s, "q")
  expect run(command) == 0

  var terminal_screen =
    tui.HeadlessTerminal.new(Terminal.columns, Terminal.rows, tui.PauseOptions {})
  _ = terminal_screen.push(Stdout.out.cut_bytes("\x1b[?1049l").0, Clock.monotonic())
  terminal_screen.text()
}

// Whether the command ends as it does for a bad file, with these words in its message.
pub fn is_refused(command: Str, message: Str) -> Bool {
  Stdin.after(1s, "q")  // in case it opens
  run(command) == 1 and Stdout.out.is_empty() and Log.lines.any(line => line.contains(message))
}

pub fn save_file(text: [u8]) { Fs.files["part.csv"] = copy text }

// Saves the lines in `top`, and then `count` samples that are `step` nanometers apart. `height`
// takes a position in mm, and `row` writes a sample's line from its position and its height.
pub fn save_part(
  height: fn(F64) -> F64,
  top: [u8] = "x (mm),z (um)",
  count: Size = 5601,
  step: Int = 1000,
  row: fn(F64, F64) -> Text = both_columns,
) {
  rows = List.filled_by(count, i => {
    x = F64(i * step) / 1.0e6
    row(x, height(x)) + "\n"
  })

  save_file(concat([top, if top.is_empty() { "" } else { "\n" }, rows.join("")]))
}

pub fn both_columns(x: F64, z: F64) -> Text { "{x.to_fixed(6)},{z.to_fixed(7)}" }

pub fn height_alone(_x: F64, z: F64) -> Text { z.to_fixed(7) }

test "a file is measured, q quits, and the terminal is put back" {
  run_as_written()  // If the q were lost, the program would rightly keep running.
  save_file("1\n-1\n".repeat(240))
  shown = screen_of("part.csv --feed 0.1 --limit 0.9 --step 10 --um")
  expect Terminal.mode is :normal

  // The filter's window is cut off at half a cutoff, so it takes 0.1% of even the finest wave.
  expect shown.contains("TOO ROUGH  Ra 0.999") and shown.contains("5 × 80 used of 480")
}

const readme: [u8] = embed "../README.md"

test "the example in README.md runs as shown, and --um doesn't change it" {
  run_as_written()
  shown = screen_of(demo_job, "+++mm")
  expect has_finish(shown, "TOO ROUGH", 2.155)
  expect line_of(shown, "Cursors") == "0.6000 mm apart = 3.00 turns  B at 1.0700 mm, 5.570 µm"
  expect readme.contains(
    shown.replace("\u{a0}", " ").lines().map(line => line.trim_end()).join("\n")
  )
  expect screen_of("{demo_job} --um", "+++mm") == shown
}

test "a bad command line is refused" {
  run_as_written()
  command = each(
    "--demo --feed 0.2",
    "--demo --feed 0 --limit 1",
    "--demo --feed 0.2 --limit -1",
    "--feed 0.2 --limit 1",
    "part.csv {demo_job}",
    "--demo --feed 0.2 --limit 1.5995",
    "{demo_job} --cutoff 1",
    "{demo_job} --tolerance -1",
    "{demo_job} --tolerance 4.96",
    "{demo_job} --tolerance 100",
    "{demo_job} --step 1",
    "{demo_job} --scratch 0",
    "{demo_job} --scratch -1",
    "{demo_job} --scratch 4.0005",
    "{demo_job} --nose 0",
    "{demo_job} --nose 101",
    "{demo_job} --nose 100.001",
    "{demo_job} --nose 0.8005",
    "part.csv --feed 0.2 --limit 1 --step 0",
  )
  expect run(command) == 2
}

test "Ctrl-C isn't a success" {
  run_as_written()
  Stdin.after(1s, "\x03")
  expect run(demo_job) == 130
}

test "the terminal is put back after SIGTERM" {
  run_as_written()
  Signals.after(1s, :term)
  _ = run(demo_job)
  expect Terminal.mode is :normal and Signals.exit_signal == :term
}

test "it says so if there's no terminal" {
  run_as_written()
  Terminal.attached = false
  expect run(demo_job) == 1 and Log.lines.any(line => line.contains("can't use the terminal"))
}
