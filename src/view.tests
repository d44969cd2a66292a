// A Session runs the view with no terminal.
import random
import ./bands { Band }
import ./demo
import ./inspection { Feed, Inspection, Job, Limit, plain_job }
import ./plain
import ./sampling { Cutoff }
import ./screens { line_of }
import ./stylus { Height, Step, Trace }
import ./surfaces { ground, trace_of }
import ./units

fn app_for(trace: Trace, feed: Feed = 0.2, limit: Limit = 1.6) -> App {
  app_with(trace, plain_job(feed, limit))
}

fn app_with(trace: Trace, job: Job) -> App {
  App.new("shaft.csv", Inspection.new(trace, job, :usual))
}

const up = "\x1b[A"
const down = "\x1b[B"
const right = "\x1b[C"
const left = "\x1b[D"
const home = "\x1b[H"
const end = "\x1b[F"

// Returns the text on the screen after these keys are typed.
fn screen(take app: App, keys: Str = "", size: (Int, Int) = (80, 24)) -> Text {
  var session = ui.Session.new(size)
  session.send_keys(keys)
  session.render((edit provider) => with ui.View = edit provider { show(edit app) }).text()
}

test "the first screen has the findings" {
  shown = screen(app_for(demo.shaft()))
  expect shown.contains("feed 0.2 mm/turn · limit Ra 1.6 µm · cutoff 0.8 mm")
  expect shown.contains("TOO ROUGH  Ra 2.1")
  expect shown.contains("6 × 800 used of 5900; excluded 400 start, 400 end, 300 incomplete")
  expect shown.contains("FROM THE FEED  every 0.2000 mm, 0.0% off the feed (5% allowed)")
  expect shown.contains("2 found; the deepest is")
}

test "another job gets other verdicts" {
  shown = screen(app_for(demo.shaft(), feed: 0.25, limit: 3.2))
  expect shown.contains("WITHIN LIMIT") and not shown.contains("TOO ROUGH")
  expect shown.contains("NOT THE FEED") and not shown.contains("FROM THE FEED")
}

test "the marks' percentage is the nearest tenth that agrees with the words beside it" {
  (feed, tolerance) = (189_000 + 173 * each(0..130), each(0, 25, 50))
  job = Job {
    ..plain_job(units.Millimeters.units(feed)),
    tolerance: inspection.Percent.units(tolerance),
  }

  trace = Trace { ..trace_of(240, x => surfaces.wave(x, 10.0, 1000.0)), step: 20_000.0 }
  app = app_with(trace, job)
  pattern = app.inspection.pattern else panic("no marks")
  exact = 1000.0 * (F64(pattern.repeat.spacing) / F64(feed) - 1.0).abs()
  is_within = exact <= F64(tolerance)
  tenths = List.filled_by(100, i => i).filter(i => (i <= tolerance) == is_within)
  best = tenths.min_by(i => (F64(i) - exact).abs()) else panic("no figure agrees")
  shown = screen(app)
  expect shown.contains(if is_within { "FROM THE FEED" } else { "NOT THE FEED" })
  expect shown.contains(" {best / 10}.{best % 10}% off the feed")
}

test "a ground surface has nothing to blame" {
  shown = screen(app_for(Trace { step: 1000.0, heights: ground(4800, 1, 5.0, 300.0) }))
  expect shown.contains("no regular spacing") and shown.contains("none stand out")
}

test "a flat surface has no valley at all" {
  expect screen(app_for(trace_of(2000, _ => 0.0))).contains("Scratch  none between the ends")
}

test "a trace that can't be measured gets no verdict" {
  step = each(1000.0, 100_000.0)
  shown = screen(app_for(Trace { ..trace_of(1500, _ => 0.0), step }))
  expect shown.contains("NOT MEASURED") and not shown.contains("WITHIN LIMIT")
}

test "the counts add up for a trace that can't be measured too" {
  expect screen(app_for(trace_of(500, _ => 0.0)))
    .contains("0 × 800 used of 500; excluded 400 start, 100 end, 0 incomplete")
  expect screen(app_for(Trace { ..trace_of(101, _ => 0.0), step: 100_000.0 }))
    .contains("11 × 8 not used of 101; excluded 4 start, 4 end, 5 incomplete")
}

test "c measures again with the next cutoff" {
  shown = screen(app_for(demo.shaft()), "c")
  expect shown.contains("cutoff 2.5 mm") and shown.contains("only 1 of the usual 5")
  expect shown.contains("1 × 2500 used of 5900; excluded 1250 start, 1250 end, 900 incomplete")
}

test "NO VERDICT keeps the figures and the other findings, and asks for a longer cutoff" {
  shown = screen(app_for(demo.shaft(), limit: 3.2), "cccc")
  finish = line_of(shown, "Finish")
  expect finish.starts_with("NO VERDICT  Ra 1.") and finish.contains("µm   Rz ")
  expect finish.ends_with("a longer cutoff is needed")
  expect ["Wt ", "Rt ", "22 × 250 used", "FROM THE FEED", "2 found"].all(s => shown.contains(s))
}

test "NO VERDICT looks like the warning NOT MEASURED" {
  job = plain_job(limit: 3.2)
  words = [Cutoff.fine, :coarsest]
    .flat_map(cutoff => report.findings(Inspection.new(demo.shaft(), job, cutoff)))
    .filter(line => line[0].text.starts_with("Finish"))
    .map(line => line[1])
  expect words.map(word => word.text) == ["NO VERDICT", "NOT MEASURED"]
  expect words[0].style == words[1].style
}

// Returns the horizontal and vertical magnification in each band's title.
fn magnifications(shown: Str) -> List<(Text, Text)> {
  shown.lines().filter_map(line => {
    (_, horizontal) = line.cut_text("H ×")
    (_, vertical) = line.cut_text("V ×")
    ("{(try horizontal).cut(' ').0}", "{(try vertical).cut(' ').0}")
  })
}

test "the three bands are drawn, with their sampling lengths and positions" {
  shown = screen(app_for(demo.shaft()))
  expect ["Shape tilt 5.", "Waviness Wt 4.", "▶ Roughness Rt 1"].all(title => shown.contains(title))
  expect shown.contains(
    "░░░░░├─────────┼─────▲───┼─────────┼─────────┼─────▲───┼─────────┤···░░░░░\n"
  )
  expect shown.contains("╵0 mm       ╵1           ╵2")
}

test "damage in an incomplete length is in none of the figures" {
  // The complete lengths end at 4400, and the filter reads up to 4800 for them. The groove's burrs
  // hold as much metal as it lost, so it doesn't move the line either.
  trace = trace_of(5500, x => {
    surfaces.groove(x, 4950.0, 50.0, 18_000.0) - surfaces.groove(x, 4950.0, 100.0, 9000.0)
  })

  shown = screen(app_for(trace))
  expect ["Wt", "Rt", "Ra", "Rz"].all(name => shown.contains("{name} 0.000 µm"))
  expect shown.contains("1 found")
}

test "keys change the magnifications, and f puts them back" {
  app = app_for(demo.shaft())
  expect magnifications(screen(app)) == [("25", "160"), ("25", "1600"), ("25", "1000")]
  expect magnifications(screen(app, "++{up}b{up}{up}"))
    == [("62.5", "400"), ("62.5", "1600"), ("62.5", "1600")]
  expect screen(app, "++]{up}f") == screen(app)
}

test "- undoes +, and the other keys for magnifying and panning do the same as theirs" {
  app = app_for(demo.shaft())
  expect magnifications(screen(app, "+++-")) == magnifications(screen(app, "++"))
  expect screen(app, "===") == screen(app, "+++")
  expect screen(app, "+++]]\x1b[6~") == screen(app, "+++]]]")
  expect screen(app, "+++]]\x1b[5~") == screen(app, "+++]][")
}

test "positions are the file's own, wherever it starts" {
  app = app_for(Trace { ..demo.shaft(), origin: 20_000_000 })
  shown = screen(app)
  expect shown.contains("\n╵20 mm      ╵21          ╵22         ╵23          ╵24         ╵25\n")
  expect shown.contains("B at 20.6700 mm") and shown.contains("deepest is 7.991 µm, at 21.7300 mm")
  expect screen(app, "+++" + end).contains("╵25.8")
}

test "a short screen has the selected band, its rulers and then the verdict" {
  lines = screen(app_for(demo.shaft()), "bb", (80, 7)).lines()
  expect lines[0].starts_with("▶ Waviness") and magnifications(lines.join("\n")).size == 1
  expect lines[5].starts_with("╵0 mm") and lines[6].contains("TOO ROUGH")
}

test "a short screen doesn't pass the rough shaft without its caution" {
  shown = screen(app_for(demo.shaft()), "ccc", (80, 7))
  expect shown.contains("Ra may read low") or not shown.contains("WITHIN LIMIT")
}

test "any screen that shows a verdict shows all of its cautions" {
  size = (each(21, 40, 80), each(1..=24))
  (cutoff, verdict) = each((some(Cutoff.usual), "WITHIN"), (none, "VERDICT"))
  app = app_with(trace_of(2000, _ => 0.0), Job { ..plain_job(0.5), cutoff })
  shown = screen(app, "", size).words().list().join(" ")
  expect shown.contains(verdict) or size.1 < 24
  expect not shown.contains(verdict)
    or (shown.contains("Ra may read low.") and shown.contains("5 sampling lengths."))
}

test "panning moves the positions" {
  app = app_for(demo.shaft())
  expect screen(app, "+++[[[[[[[[").contains("╵0 mm")
    and not screen(app, "+++[[[[[[[[").contains("╵5.")
  expect screen(app, "+++]]]]]]]]").contains("╵3.2 mm")
  expect screen(app, "+++" + "]".repeat(20)).contains("╵5.8")
}

test "both magnifications are on any screen that has 21 columns and a row" {
  size = (each(21, 30, 50, 80, 200), each(1, 2, 5, 9, 14, 24, 60))
  keys = each("", "+".repeat(30) + up.repeat(30))
  shown = magnifications(screen(app_for(trace_of(2000, x => x)), keys, size))
  expect shown.size >= 1
  expect keys == "" or shown[shown.size - 1] == ("16000", "1000000")
}

test "a narrower screen never shows part of a magnification as if it were whole" {
  (app, columns) = (app_for(trace_of(2000, x => x)), each(1..21))
  title = screen(app, "+".repeat(30) + up.repeat(30), (columns, 6)).lines()[0]
  expect title.contains("H ×16000 V ×1000000") or title.ends_with("…")
}

// Returns the length in µm that a title gives for a "col" or a "row".
fn microns_per(cell: Str, title: Str) -> F64 {
  (_, some(scale)) = title.cut_text("/{cell})").0.cut_last('(') else panic("there's no scale")
  number = scale.cut(' ').0.to_float() else panic("the scale isn't a number")
  if scale.ends_with("mm") { 1000.0 * number } else { number }
}

// Returns how many rows of dots there are from the highest dot in these lines to the lowest.
fn height_in_dots(lines: [Str]) -> Int {
  var rows = List<Int>()
  for row, line in lines {
    for c in line.chars {
      for level, bits in [0x09, 0x12, 0x24, 0xc0] {
        if c is '⠁'..='⣿' and (Int(c) & bits) != 0 { rows.push(4 * row + level) }
      }
    }
  }

  (rows.max() else 0) - (rows.min() else 0)
}

test "each band is drawn as tall as its title says" {
  (app, band) = (app_for(demo.shaft()), each(Band.all))
  keys = each("", down, "b" + down, "bb" + down + down)
  lines = screen(app, keys, (100, each(40, 70))).lines()
  top = lines.find_where(line => line.contains(band.title)) else panic("there's no title")
  below = lines[top + 1..]
  plot = below[..below.find_where(line => line.contains("H ×") or line.contains("░")) else 0]

  heights = app.inspection.bands.heights(band)
  microns = F64((heights.max() else 0) - (heights.min() else 0)) / 1000.0
  per_row = microns_per("row", lines[top])
  expect F64(height_in_dots(plot)).is_near(4.0 * microns / per_row, 1.0)

  // A cell is taken to be 4 mm tall.
  expect magnifications(lines[top])[0].1.to_float() is some(times)
    and (times * per_row).is_near(4000.0, 0.001)
}

test "the trace is drawn as wide as the titles say" {
  // The grooves are 300 µm apart, and s puts the first in the middle of the screen.
  app = app_for(trace_of(6000, x => {
    surfaces.groove(x, 3000.0, 1.0, 9000.0) + surfaces.groove(x, 3300.0, 1.0, 9000.0)
  }))

  lines = screen(app, "+".repeat(each(0..5)) + "s", (100, 40)).lines()
  top = lines.find_where(line => line.contains("Roughness")) else panic("there's no title")
  cells = lines[top + 6].char_list()
  grooves = List.filled_by(cells.size, i => i).filter(i => cells[i] is '⠁'..='⣿')
  columns = F64((grooves.max() else 0) - (grooves.min() else 0))
  for title in lines.filter(line => line.contains("H ×")) {
    per_column = microns_per("col", title)
    expect columns.is_near(300.0 / per_column, 1.5)

    // A cell is taken to be 2 mm wide.
    expect magnifications(title)[0].0.to_float() is some(times)
      and (times * per_column).is_near(2000.0, 0.001)
  }
}

test "the cursors count marks in turns of the feed" {
  app = app_for(demo.shaft())
  expect screen(app).contains("0.2000 mm apart = 1.00 turns  B at 0.6700 mm")
  expect screen(app, "mmmM").contains("0.6000 mm apart = 3.00 turns  B at 1.0700 mm")
  expect screen(app, "mm m").contains("0.4000 mm apart = 2.00 turns  A at 0.6700 mm")
}

test "the cursors count grooves in whole turns, though the land between them is flat" {
  grooves = surfaces.surface(5600, x => surfaces.groove(x.floor_mod(200.0), 20.0, 15.0, 5000.0))
  app = app_for(Trace {
    step: 1000.0,
    heights: surfaces.added(grooves, ground(5600, 1, 2.0, 50.0)),
  })

  expect screen(app).contains("= 1.00 turns")
    and screen(app, "m".repeat(9)).contains("= 10.00 turns")
}

test "the ticks of the feed meet the marks only if the feed is right" {
  expect screen(app_for(demo.shaft()), "+++mm")
    .contains("A         ╵         ╵         B         ╵")
  expect screen(app_for(demo.shaft(), feed: 0.16), "+++mm")
    .contains("A       ╵       ╵       ╵     B ╵")
}

test "an arrow moves a cursor by a column, and it stops at the ends" {
  app = app_for(demo.shaft())
  expect screen(app, right).contains("B at 0.7500 mm")
  expect screen(app, "+".repeat(20) + left).contains("B at 0.6690 mm")
  expect screen(app, home + left).contains("B at 0.0000 mm")
  expect screen(app, end + right).contains("B at 5.8990 mm")
}

test "the view follows a cursor that leaves it, and otherwise stays still" {
  app = app_for(demo.shaft())
  expect screen(app, "+++" + end).contains("╵5.8")
    and screen(app, "+++" + end + " ").contains("╵0.4")
  expect screen(app, "+++mmm").contains("╵0 mm")
}

test "the cursor reads its height from the selected band" {
  (keys, band) = each(("", Band.roughness), ("b", Band.shape), ("bb", Band.waviness))
  app = app_for(demo.shaft())
  height = units.microns(app.inspection.bands.heights(band)[670])
  expect screen(app, keys).contains("B at 0.6700 mm, {height}")
}

test "s jumps to each scratch in turn, and brings it into view" {
  app = app_for(demo.shaft())
  (keys, place, number) =
    each(("s", "1.7300", 1), ("ss", "4.1450", 2), ("sss", "1.7300", 1), ("S", "4.1450", 2))
  shown = screen(app, "++++++" + keys)
  expect shown.contains("B at {place} mm") and shown.contains("Scratch  {number} of 2")
  expect shown.contains("▲") and shown.contains(", counted in Ra")
}

test "a scratch in an incomplete length says that it isn't in Ra" {
  app = app_for(trace_of(5500, x => surfaces.groove(x, 4900.0, 15.0, 9000.0)))
  expect screen(app, "s").contains("not counted in Ra") and screen(app).contains("Ra 0.0")
}

test "if no scratch stands out, the screen gives the deepest valley between the ends" (seed: u16) {
  // Short lengths and heights of a few nanometers make ties, and valleys at the very ends.
  var rng = random.new(seed)
  (count, range) = (40 + rng.below(60), [1, 2, 5, 3000][rng.below(4)])
  app = app_for(Trace { step: 40_000.0, heights: List.filled_by(count, _ => rng.below(range)) })
  heights = app.inspection.bands.roughness
  var lowest = 10
  for i in 10..count - 10 {
    if heights[i] < heights[lowest] { lowest = i }
  }

  (depth, place) = (units.microns(-heights[lowest]), units.millimeters(40_000 * lowest))
  shown = screen(app)
  expect shown.contains("none between the ends") == (heights[lowest] >= 0)
  expect shown.contains("none stand out; the deepest valley is {depth}, at {place}")
    == (heights[lowest] < 0 and app.inspection.scratches == [])
}

test "m and s do nothing if there's nowhere to go" {
  app = app_for(trace_of(2000, _ => 0.0))
  expect screen(app, "mMsS") == screen(app)
}

fn figures(shown: Str) -> List<Text> {
  shown.lines().filter_map(line => {
    if ["Finish", "Samples", "Marks", "Cursors", "Scratch"].any(title => line.starts_with(title)) {
      return "{line}"
    }

    if ["tilt", "Wt", "Rt"].any(name => line.contains(name)) {
      "{line.cut_text("─").0}"
    } else {
      none
    }
  })
}

const look_keys: List<Text> = ["+", "+", "-", up, down, "[", "]", "f"]

test "no figure on the screen changes with magnifying or panning" {
  app = app_for(demo.shaft())
  expected = figures(screen(app, "s"))
  expect expected.size == 8
  for seed in 0..20 {
    var rng = random.new(seed)
    keys = List.filled_by(12, _ => look_keys[rng.below(look_keys.size)]).join("")
    expect figures(screen(app, "s" + keys)) == expected
  }
}

test "w swaps the marks, cursors and scratches for the causes, and back" {
  app = app_for(demo.shaft())
  (before, after) = (screen(app, "++m"), screen(app, "++mw"))
  expect figures(after) == figures(before)[..5] and after.contains("w\u{a0}why")
  expect ["\nFeed ", "\nWave ", "\nRest ", "\nTry "].all(
    s => after.contains(s) and not before.contains(s)
  )
  expect screen(app, "++mww") == before and screen(app, "w++mw") == before
}

test "w changes nothing on a trace that's NOT MEASURED, but stays on for the next cutoff" {
  app = app_for(demo.shaft())
  expect screen(app, "wcc") == screen(app, "cc") and screen(app, "ccw") == screen(app, "cc")
  expect screen(app, "wcccc") == screen(app, "ccccw")
    and screen(app, "ccwcc") == screen(app, "ccccw")
}

test "w hides no caution, verdict or magnification on any screen" {
  size = (each(21, 40, 80), each(1..=40))
  app = app_for(trace_of(3200, x => surfaces.wave(x, 450.0, 4000.0)), feed: each(0.2, 0.45))
  (before, after) = (screen(app, "", size), screen(app, "w", size))
  expect magnifications(after).size >= magnifications(before).size
  for words in ["Caution", "low.", "lengths.", "TOO", "ROUGH", "incomplete"] {
    expect after.count(words) >= before.count(words)
  }
}

const cursor_keys: List<Text> = [
  " ",
  " ",
  left,
  right,
  right.repeat(7),
  home,
  end,
  "m",
  "M",
  "s",
  "S",
]

fn drawn_keys(edit rng: random.Rng, keys: [Text]) -> Text {
  List.filled_by(8, _ => keys[rng.below(keys.size)]).join("")
}

test "the Stretch line agrees with a plain measurement, after any keys" (seed: u16) {
  var rng = random.new(seed)
  count = 20 + rng.below(300)
  heights = surfaces.added(ground(count, seed, 2.0, 1200.0), surfaces.surface(count, x => 40.0 * x))
  job = Job { ..plain_job(), scratch: 0.5 }
  var app = app_with(Trace { step: 25_000.0, heights }, job)
  var session = ui.Session.new((80, 24))
  session.send_keys(
    "r" + drawn_keys(edit rng, cursor_keys) + drawn_keys(edit rng, look_keys + ["b", "c"])
  )
  frame = session.render((edit provider) => with ui.View = edit provider { show(edit app) })

  (a, b) = (app.cursors.a, app.cursors.b)
  (from, to) = (0.025 * F64(min(a, b)), 0.025 * F64(max(a, b)))
  line = line_of(frame.text(), "Stretch")
  reading = line.strip_prefix("{from.to_fixed(4)} to {to.to_fixed(4)} mm  ")
    else panic("the positions are wrong")
  microns = heights.map(z => F64(z) / 1000.0)
  some((ra, samples)) = plain.stretch(
    microns,
    25.0,
    F64(app.inspection.cutoff.length) / 1000.0,
    a,
    b,
  ) else {
    expect reading == "not measured"
    return
  }

  // Each height is rounded by up to half a nanometer, and Ra is then rounded up.
  expect reading.trim_prefix("Ra ").cut(' ').0.to_float() is some(read)
    and -0.5 <= 1000.0 * (read - ra) <= 1.5
  of_all = if samples == (a - b).abs() { "" } else { " of {(a - b).abs()}" }
  expect reading.ends_with(" µm from {samples}{of_all} samples")
}

test "a stretch of a single sample isn't measured" {
  shown = screen(app_for(demo.shaft()), "rM" + "+".repeat(20) + right)
  expect line_of(shown, "Stretch") == "0.4700 to 0.4710 mm  not measured"
}

test "neither r nor moving a cursor changes the verdict, the counts, a caution or the advice" {
  app = app_for(demo.shaft())
  var rng = random.new(each(0..10))
  (before, after) =
    (screen(app, "cw"), screen(app, "cr" + drawn_keys(edit rng, cursor_keys + ["r"]) + "w"))
  expect ["\nCaution ", "\nFinish ", "\nSamples ", "\nTry      feed "].all(s => before.contains(s))
  expect after.cut_text("\nCaution ").1 == before.cut_text("\nCaution ").1
}

test "r changes no line but Cursors, on any screen" {
  size = (each(21, 40, 80), each(1..=40))
  app = app_for(trace_of(2000, x => x))
  (before, after) = (screen(app, "", size), screen(app, "r", size))
  expect after.lines().map(line => if line.starts_with("Stretch") { "Cursors" } else { line })
    == before.lines().map(line => if line.starts_with("Cursors") { "Cursors" } else { line })
}

test "w doesn't hide the Stretch line on a trace that's NOT MEASURED" {
  expect line_of(screen(app_for(demo.shaft()), "rwcc"), "Stretch").ends_with("mm  not measured")
}

type Few = Int where 0 <= it <= 40

test "any keys work on any trace and any screen" (
  motif: List<Height>,
  step: Step?,
  feed: Feed,
  size: (Few, Few),
  choices: [u8; 12],
) {
  heights = List.filled(6, motif.first_items(20) + [0]).flat_map(part => part)
  var app = app_for(Trace { step: step else 40_000.0, heights }, feed)
  var session = ui.Session.new((2 * size.0, size.1))
  for choice in choices {
    session.send_event(:key(bindings[choice % bindings.size].0, :plain))
    frame = session.render((edit provider) => with ui.View = edit provider { show(edit app) })
    expect app.cursors.a < heights.size and app.cursors.b < heights.size
    expect frame.columns < 21 or frame.rows == 0 or magnifications(frame.text()).size >= 1
  }
}
