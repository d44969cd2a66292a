// profile FILE --feed MM --limit UM
//
// Shows a stylus trace as shape, waviness and roughness, and says why the finish is as it is.
import cli
import io
import screen_io { ScreenIo }
import terminal
import extra/term_ui as ui
import ./app { App }
import ./demo
import ./inspection { Depth, Feed, Inspection, Job, Limit, Nose, Tolerance }
import ./sampling { Cutoff }
import ./stylus { Trace }
import ./units
import ./view

type StepMicrons = F64 where 0.001 <= it <= 1.0e9, "must be from 0.001 µm to a kilometer"

// Shows a stylus trace as shape, waviness and roughness.
data Options {
  file: cli.File?,           // lines of a position in mm and a height in µm
  feed: Feed,                // the tool's advance per turn, in mm
  limit: Limit,              // the highest Ra that the drawing allows, in µm
  tolerance: Tolerance = 5,  // how far the marks' spacing may be from the feed, in percent
  cutoff: Text?,             // 0.08, 0.25, 0.8, 2.5 or 8 mm (default: 0.8, or more for a wide feed)
  scratch: Depth?,           // count every valley that's deeper than this as a scratch, in µm
  nose: Nose?,               // the radius of the tool's nose, in mm
  step: StepMicrons?,        // the µm between samples, for a file of heights alone
  um: Bool,                  // the heights are in µm, for a file that doesn't say so
  demo: Bool,                // show a made-up shaft, turned at 0.2 mm, in place of a file
}
  where demo == (file is none), "give either a FILE or --demo",
    not demo or step is none, "--step is for a FILE"

Options is cli.Cli {
  file as "FILE",
  feed as "--feed MM",
  limit as "--limit UM",
  tolerance as "--tolerance PERCENT",
  cutoff as "--cutoff MM",
  scratch as "--scratch UM",
  nose as "--nose MM",
  step as "--step UM"
}

type Failure { message: LogLine }

// How long the program has to finish after a signal such as SIGTERM.
const time_to_stop = 5s

// The viewer starts with the job that was on the command line.
claim before run_on_screen(app) {
  any cli.read<Options>(_, _, _, _, _) returned options { is_for(app.inspection, options) }
}

// If a file was read, it starts with that trace.
claim before run_on_screen(app) {
  every stylus.parse returned trace { identical(trace, app.inspection.trace) }
}

// A file is let off naming its heights' unit only by --um.
claim before stylus.parse(_, _, is_in_microns) {
  any cli.read<Options>(_, _, _, _, _) returned options { is_in_microns == options.um }
}

spec fn is_for(found: Inspection, options: Options) -> Bool {
  found.job.feed == options.feed
    and found.job.limit == options.limit
    and found.job.tolerance == options.tolerance
    and found.job.scratch == options.scratch
    and found.job.nose == options.nose
    and found.cutoff == found.job.first_cutoff()
    and (found.job.cutoff is none) == (options.cutoff is none)
    and match options.cutoff {
      some(text) => units.Millimeters.read(text)?.units == found.cutoff.length
      none => found.cutoff == Cutoff.for_feed(options.feed.units)
    }
}

fn read_job(options: Options) -> Job {
  Job {
    feed: options.feed,
    limit: options.limit,
    tolerance: options.tolerance,
    cutoff: options.cutoff.map(text => read_cutoff(text)),
    scratch: options.scratch,
    nose: options.nose,
  }
}

fn read_cutoff(text: Str) -> Cutoff {
  length = units.Millimeters.read(text)?.units
  Cutoff.all.first_where(cutoff => cutoff.length == length)
    else fail cli.invalid("profile", "--cutoff must be 0.08, 0.25, 0.8, 2.5 or 8")
}

fn load(file: cli.File, step: StepMicrons?, is_in_microns: Bool) -> Trace {
  // An instrument may write its heading in Latin-1.
  text = io.read(file.path()).utf8_lossy() catch e { fail Failure { message: "{e}" } }
  stylus.parse(text, step.map(microns => microns * units.per_micron), is_in_microns) catch e {
    place: LogLine = if e.line is some(line) { "{file}, line {line}" } else { "{file}" }
    fail Failure { message: "{place}: {e.problem.message}" }
  }
}

fn open(options: Options, job: Job) -> App {
  // What's inspected is the trace that was read, with nothing done to it.
  claim if succeeds and options.file is not none {
    last stylus.parse returned trace and identical(trace, result.inspection.trace)
  }

  cutoff = job.first_cutoff()
  file = options.file else return App.new("demo", Inspection.new(demo.shaft(), job, cutoff))
  App.new(file.text(), Inspection.new(load(file, options.step, options.um), job, cutoff))
}

// Takes over the terminal, runs the view until it ends, and then puts the terminal back.
fn run_on_screen(edit app: App) -> ui.Ending {
  (ending, received) = terminal.full_screen(time_to_stop, screen => with ScreenIo = screen.io() {
    ui.run(
      edit app,
      ui.Options { uses_mouse: false },
      (edit draft, edit provider) => with ui.View = edit provider { view.show(edit draft) },
    )
  })

  // If a signal stopped the program, it exits by that signal once main has returned.
  if received is some(signal) { Signals.exit_with_signal(signal) }
  ending
}

fn main() -> u8 {
  options = cli.read<Options>("profile") catch e { return cli.report(e) }
  job = read_job(options) catch e { return cli.report(e) }
  var app = open(options, job) catch e { return io.report(1, "profile: {e.message}") }
  ending = run_on_screen(edit app) catch e {
    return io.report(1, "profile: can't use the terminal: {e}")
  }

  match ending {
    :quit => 0
    :interrupted => 130  // as a shell reports Ctrl-C
  }
}
