// Puts the findings into words.
import extra/tui { Run, Style }
import ./advice { Advice, Change }
import ./bands { Band }
import ./cursors { Cursors }
import ./diagnosis { Cause, Diagnosis }
import ./inspection { Caution, Doubt, Inspection, Job, Percent }
import ./repeats
import ./roughness { Stretch }
import ./sampling { Cutoff }
import ./scratches { Scratch }
import ./units { Nanometers, microns, millimeters }

const good = Style { color: :green, bold: true }
const bad = Style { color: :red, bold: true }
const warning = Style { color: :yellow, bold: true }

pub type Line = List<Run>

pub fn settings(found: Inspection) -> Text {
  feed = found.job.feed.text().without_trailing_zeros()
  limit = found.job.limit.text().without_trailing_zeros()
  "feed {feed} mm/turn · limit Ra {limit} µm · cutoff {found.cutoff.label}"
}

spec fn says(line: Line, words: Str) -> Bool { line.size == 3 and line[1].text == words }

spec fn is_too_short(found: Inspection) -> Bool {
  if found.job.cutoff is some(own) { return found.cutoff.length < own.length }

  found.cutoff.length < found.job.first_cutoff().length
    or found.cautions().has(:short_cutoff)
    or found.cautions().has(:wide_marks)
}

spec fn was_too_rough(found: Inspection) -> Bool {
  any other: Cutoff {
    found.job.first_cutoff().length <= other.length < found.cutoff.length
      and inspection.is_too_rough_at(other, found.trace, found.job)
  }
}

// A small screen loses the last lines, so the cautions come before the verdict that they qualify.
pub fn findings(found: Inspection) -> List<Line> {
  // The verdict is put into the right words.
  spec at = found.cautions().size
  claim result.size >= at + 2 and match found.measurement {
    :measured(finish) => says(
      result[at],
      if finish.ra > found.job.limit.units {
        "TOO ROUGH"
      } else if is_too_short(found) or was_too_rough(found) {
        "NO VERDICT"
      } else {
        "WITHIN LIMIT"
      },
    )
    else => says(result[at], "NOT MEASURED")
  }

  // No part is passed at a shorter cutoff than the viewer started with.
  claim if says(result[at], "WITHIN LIMIT") {
    found.cutoff.length >= found.job.first_cutoff().length
  }

  // No other cutoff passes a part that failed at that one.
  claim if inspection.is_too_rough_at(found.job.first_cutoff(), found.trace, found.job) {
    not says(result[at], "WITHIN LIMIT")
  }

  // Once a part is TOO ROUGH at the first cutoff or a longer one, no cutoff after that passes it.
  claim if says(result[at], "WITHIN LIMIT") {
    every other: Cutoff {
      if found.job.first_cutoff().length <= other.length <= found.cutoff.length {
        not inspection.is_too_rough_at(other, found.trace, found.job)
      }
    }
  }

  var lines = found.cautions()
    .map(caution => line("Caution", caution_text(found, caution), Style { color: :yellow }))
  lines.push(verdict(found))
  lines.push(line("Samples", sample_counts(found)))
  lines
}

// These lines change as the cursors move.
pub fn readings(
  found: Inspection,
  cursors: Cursors,
  band: Band,
  shows_stretch: Bool,
) -> List<Line> {
  // A stretch reads the same whichever cursor is on the left, and whichever band is selected.
  claim if shows_stretch {
    result[0] == stretch_line(found, min(cursors.a, cursors.b), max(cursors.a, cursors.b))
  }

  first = if shows_stretch {
    (left, right) = cursors.left_and_right()
    stretch_line(found, left, right)
  } else {
    cursor_line(found, cursors, band)
  }

  var lines: List<Line> = [first]
  if found.measurement is :measured(_) {
    lines.push(line("Scratch", scratch_text(found, cursors.active_sample())))
  }

  lines
}

fn cursor_line(found: Inspection, cursors: Cursors, band: Band) -> Line {
  distance = found.trace.distance(cursors.samples_apart())
  active = cursors.active_sample()
  place = millimeters(found.trace.position(active))
  height = microns(found.bands.heights(band)[active])
  line(
    "Cursors",
    "{millimeters(distance)} apart = {turns(distance, found.job)}",
    Style { color: :yellow },
    "  {cursors.active.name.upper_ascii()} at {place}, {height}",
  )
}

fn stretch_line(found: Inspection, left: Size, right: Size) -> Line {
  from = millimeters(found.trace.position(left)).trim_suffix(" mm")
  to = millimeters(found.trace.position(right))
  stretch = roughness.measure_stretch(found.bands.roughness, found.layout, left, right)
  line(
    "Stretch",
    "{from} to {to}",
    Style { color: :yellow },
    "  {stretch_text(stretch, right - left)}",
  )
}

fn stretch_text(stretch: Stretch?, all_samples: Int) -> Text {
  measured = stretch else return "not measured"
  of_all = if measured.samples < all_samples { " of {all_samples}" } else { "" }
  "Ra {microns(measured.ra)} from {measured.samples}{of_all} samples"
}

fn turns(distance: Nanometers, job: Job) -> Text {
  "{(F64(distance) / F64(job.feed.units)).to_fixed(2)} turns"
}

fn line(title: Str, text: Str, style: Style = Style {}, rest: Str = "") -> Line {
  [
    Run { text: title.pad_end(9), style: Style { dim: true } },
    Run { text, style },
    Run { text: rest },
  ]
}

fn verdict(found: Inspection) -> Line {
  match found.measurement {
    :measured(finish) if finish.is_within_limit and found.doubt() is some(doubt) => {
      figures = "Ra {microns(finish.ra)}   Rz {microns(finish.rz)}"
      line("Finish", "NO VERDICT", warning, "  {figures}   {doubt_text(doubt, found.cutoff)}")
    }
    :measured(finish) => {
      (word, style, sign) = if finish.is_within_limit {
        ("WITHIN LIMIT", good, "≤")
      } else {
        ("TOO ROUGH", bad, ">")
      }

      limit = microns(found.job.limit.units)
      line(
        "Finish",
        word,
        style,
        "  Ra {microns(finish.ra)} {sign} {limit}   Rz {microns(finish.rz)}",
      )
    }
    :too_short =>
      line("Finish", "NOT MEASURED", warning, "  no complete sampling length between the ends")
    :too_coarse => {
      needed = roughness.min_samples_per_length
      line("Finish", "NOT MEASURED", warning, "  a sampling length has fewer than {needed} samples")
    }
  }
}

table doubt_text(doubt: Doubt, cutoff: Cutoff) -> Str {
  :cutoff_too_short     | :coarsest => "give --cutoff 8 to judge it"
  :cutoff_too_short     | _         => "a longer cutoff is needed"
  :too_rough_at_first   | _         => "too rough at the first cutoff"
  :too_rough_at_shorter | _         => "too rough at a shorter cutoff"
}

fn caution_text(found: Inspection, caution: Caution) -> Text {
  match caution {
    :short_cutoff => "The cutoff is too short for this feed, so Ra may read low."
    :wide_marks => "The cutoff is too short for these marks, so Ra may read low."
    :coarse_for_feed => "The samples are too far apart to show marks at this feed."
    :few_lengths => {
      lengths = found.layout.lengths
      "Ra rests on only {lengths} of the usual {inspection.standard_lengths} sampling lengths."
    }
  }
}

fn sample_counts(found: Inspection) -> Text {
  layout = found.layout
  used = if found.measurement is :too_coarse { "not used" } else { "used" }
  "{layout.lengths} × {layout.per_length} {used} of {layout.total}; "
    + "excluded {layout.head} start, {layout.tail} end, {layout.leftover} incomplete"
}

pub fn marks_line(found: Inspection) -> Line? {
  // The cause of the marks is put into the right words.
  claim (result is some(shown) and says(shown, "FROM THE FEED"))
    == (found.pattern is some(pattern) and pattern.is_from_feed)

  if found.measurement is not :measured(_) { return none }

  pattern = found.pattern else return line("Marks", "no regular spacing")
  off = Percent.units(
    repeats.shown_mismatch(pattern.repeat.spacing, found.job.feed.units, found.job.tolerance.units)
  )
  allowed = found.job.tolerance.text().without_trailing_zeros()
  (word, style) = if pattern.is_from_feed {
    ("FROM THE FEED", Style { color: :cyan, bold: true })
  } else {
    ("NOT THE FEED", warning)
  }

  line(
    "Marks",
    word,
    style,
    "  every {millimeters(pattern.repeat.spacing)}, {off}% off the feed ({allowed}% allowed)",
  )
}

fn scratch_text(found: Inspection, cursor: Size) -> Text {
  index = found.scratches.find_where(scratch => scratch.sample == cursor)
    else return scratch_summary(found)
  depth = microns(found.scratches[index].depth)
  counted = if found.layout.is_used(cursor) { "counted in Ra" } else { "not counted in Ra" }
  "{index + 1} of {found.scratches.size}, {depth} below the mean line, {counted}"
}

fn scratch_summary(found: Inspection) -> Text {
  deepest = found.scratches.max_by(scratch => scratch.depth) else return no_scratches(found)
  "{found.scratches.size} found; the deepest is {depth_and_place(found, deepest)}"
}

fn no_scratches(found: Inspection) -> Text {
  if found.job.scratch is some(depth) { return "none deeper than {microns(depth.units)}" }

  valley = found.deepest_valley else return "none between the ends"
  "none stand out; the deepest valley is {depth_and_place(found, valley)}"
}

fn depth_and_place(found: Inspection, valley: Scratch) -> Text {
  "{microns(valley.depth)}, at {millimeters(found.trace.position(valley.sample))}"
}

pub fn explanation(why: Diagnosis, job: Job) -> List<Line> {
  [
    line("Feed", feed_text(why.feed, job)),
    line("Wave", wave_text(why.wave, job)),
    line("Rest", cause_text(why.rest)),
    line("Try", advice_text(why.advice), Style { bold: true }),
  ]
}

fn cause_text(cause: Cause) -> Text { "{cause.share}%".pad_start(4) + "  Ra {microns(cause.ra)}" }

fn feed_text(feed: Cause, job: Job) -> Text {
  spacing = feed.spacing else return "none"
  "{cause_text(feed)}  every {millimeters(spacing)}{ideal_text(feed, job)}"
}

fn ideal_text(feed: Cause, job: Job) -> Text {
  times = diagnosis.times_ideal(feed, job) else return ""
  hint = if times >= diagnosis.suspect_multiple { "; check the tool" } else { "" }
  ", {times.to_fixed(2)} × ideal{hint}"
}

fn wave_text(wave: Cause, job: Job) -> Text {
  spacing = wave.spacing else return "none"
  "{cause_text(wave)}  every {millimeters(spacing)} = {turns(spacing, job)}"
}

fn advice_text(advice: Advice) -> Text {
  match advice {
    :no_change => "no change needed"
    :no_advice => "no advice from this measurement"
    :change(changes) => changes.map(change => change_text(change)).join(" or ")
    :find_wave => "no feed to suggest; find the wave's cause"
    :look_for_damage => "no feed to suggest; look for tearing, damage or a curve"
  }
}

fn change_text(change: Change) -> Text {
  to = if change.setting is :feed {
    change.to.text()
  } else {
    change.to.text().without_trailing_zeros()
  }

  "{change.setting.name} {to} mm (Ra about {change.estimate} µm)"
}
