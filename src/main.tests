// These tests run the real main on a fake terminal. Time is simulated, so waiting takes no time.
import sockets { FakeSignals }
import system { FakeDisk, FakeEnv, FakeLog, FakeStdin, FakeStdout }
import unix { FakeTerminal }

with Env = FakeEnv.new(),
  Fs, Disk = FakeDisk.new(),
  Log = FakeLog.new(),
  Signals = FakeSignals.new(),
  Stdin = FakeStdin { input: [], stays_open: true },
  Stdout, Console = FakeStdout.new(),
  Terminal = FakeTerminal.new()

const demo_job = "--demo --feed 0.2 --limit 1.6"

fn words(command: Str) -> List<Text> { command.words().map(word => "{word}") }

test "a file is measured, q quits, and the terminal is put back" {
  run_as_written()  // If the q were lost, the program would rightly keep running.
  Fs.files["part.txt"] = copy "1\n-1\n".repeat(240).bytes
  Env.arguments = words("part.txt --feed 0.1 --limit 0.9 --step 10")
  Stdin.after(1s, "q")
  expect main() == 0 and Terminal.mode is :normal

  // The filter's window is cut off at half a cutoff, so it takes 0.1% of even the finest wave.
  expect Stdout.out.contains("TOO ROUGH") and Stdout.out.contains("Ra 0.999")
  expect Stdout.out.contains("5 × 80 used of 480")
}

test "the cutoff follows a wide feed, unless it's given" {
  run_as_written()
  (extra, cutoff) = each(("", "2.5"), ("--cutoff 0.250", "0.25"))
  Env.arguments = words("--demo --feed 0.5 --limit 1.6 {extra}")
  Stdin.after(1s, "q")
  expect main() == 0 and Stdout.out.contains("cutoff {cutoff} mm")
}

test "a bad command line is refused" {
  run_as_written()
  Env.arguments = words(
    each(
      "--demo --feed 0.2",
      "--demo --feed 0 --limit 1",
      "--demo --feed 0.2 --limit -1",
      "--feed 0.2 --limit 1",
      "part.txt {demo_job}",
      "{demo_job} --cutoff 1",
      "{demo_job} --tolerance 100",
      "{demo_job} --step 1",
      "part.txt --feed 0.2 --limit 1 --step 0",
    )
  )
  expect main() == 2
}

test "a bad file is refused with its line" {
  run_as_written()
  Env.arguments = words("part.txt --feed 0.1 --limit 0.9")
  expect main() == 1 and Log.lines.any(line => line.contains("no such file"))
  Fs.files["part.txt"] = copy "0,1\n1,x\n".bytes
  expect main() == 1 and Log.lines.any(line => line.contains("line 2: expected a height"))
}

test "Ctrl-C isn't a success" {
  run_as_written()
  Env.arguments = words(demo_job)
  Stdin.after(1s, "\x03")
  expect main() == 130
}

test "the terminal is put back after SIGTERM" {
  run_as_written()
  Env.arguments = words(demo_job)
  Signals.after(1s, :term)
  _ = main()
  expect Terminal.mode is :normal and Signals.exit_signal == :term
}

test "it says so if there's no terminal" {
  run_as_written()
  Env.arguments = words(demo_job)
  Terminal.attached = false
  expect main() == 1 and Log.lines.any(line => line.contains("can't use the terminal"))
}
