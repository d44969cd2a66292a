// Puts into words what was found at this cutoff: the cautions, the verdict and the marks.
import extra/tui { Style }
import ./inspection { Caution, Doubt, Inspection, Percent }
import ./repeats
import ./roughness
import ./sampling { Cutoff }
import ./units { microns, millimeters }
import ./wording { Line, line }

const good = Style { color: :green, bold: true }
const bad = Style { color: :red, bold: true }
const warning = Style { color: :yellow, bold: true }

pub fn settings(found: Inspection) -> Text {
  feed = found.job.feed.text().without_trailing_zeros()
  limit = found.job.limit.text().without_trailing_zeros()
  "feed {feed} mm/turn · limit Ra {limit} µm · cutoff {found.cutoff.label}"
}

spec fn says(line: Line, words: Str) -> Bool { line.size == 3 and line[1].text == words }

spec fn is_too_short(found: Inspection) -> Bool {
  if found.job.cutoff is some(own) { return found.cutoff.length < own.length }

  found.cutoff.length < found.job.first_cutoff().length
    or found.cautions().has(:short_cutoff)
    or found.cautions().has(:wide_marks)
}

spec fn was_too_rough(found: Inspection) -> Bool {
  any other: Cutoff {
    found.job.first_cutoff().length <= other.length < found.cutoff.length
      and inspection.is_too_rough_at(other, found.trace, found.job)
  }
}

// A small screen loses the last lines, so the cautions come before the verdict that they qualify.
pub fn findings(found: Inspection) -> List<Line> {
  // The verdict is put into the right words.
  spec at = found.cautions().size
  claim result.size >= at + 2 and match found.measurement {
    :measured(finish) => says(
      result[at],
      if finish.ra > found.job.limit.units {
        "TOO ROUGH"
      } else if is_too_short(found) or was_too_rough(found) {
        "NO VERDICT"
      } else {
        "WITHIN LIMIT"
      },
    )
    else => says(result[at], "NOT MEASURED")
  }

  // No part is passed at a shorter cutoff than the viewer started with.
  claim if says(result[at], "WITHIN LIMIT") {
    found.cutoff.length >= found.job.first_cutoff().length
  }

  // Once a part is TOO ROUGH at the first cutoff or a longer one, no cutoff after that passes it.
  claim if says(result[at], "WITHIN LIMIT") {
    every other: Cutoff {
      if found.job.first_cutoff().length <= other.length <= found.cutoff.length {
        not inspection.is_too_rough_at(other, found.trace, found.job)
      }
    }
  }

  var lines = found.cautions()
    .map(caution => line("Caution", caution_text(found, caution), Style { color: :yellow }))
  lines.push(verdict(found))
  lines.push(line("Samples", sample_counts(found)))
  lines
}

fn verdict(found: Inspection) -> Line {
  match found.measurement {
    :measured(finish) if finish.is_within_limit and found.doubt() is some(doubt) => {
      figures = "Ra {microns(finish.ra)}   Rz {microns(finish.rz)}"
      line("Finish", "NO VERDICT", warning, "  {figures}   {doubt_text(doubt, found.cutoff)}")
    }
    :measured(finish) => {
      (word, style, sign) = if finish.is_within_limit {
        ("WITHIN LIMIT", good, "≤")
      } else {
        ("TOO ROUGH", bad, ">")
      }

      limit = microns(found.job.limit.units)
      line(
        "Finish",
        word,
        style,
        "  Ra {microns(finish.ra)} {sign} {limit}   Rz {microns(finish.rz)}",
      )
    }
    :too_short =>
      line("Finish", "NOT MEASURED", warning, "  no complete sampling length between the ends")
    :too_coarse => {
      needed = roughness.min_samples_per_length
      line("Finish", "NOT MEASURED", warning, "  a sampling length has fewer than {needed} samples")
    }
  }
}

table doubt_text(doubt: Doubt, cutoff: Cutoff) -> Str {
  :cutoff_too_short     | :coarsest => "give --cutoff 8 to judge it"
  :cutoff_too_short     | _         => "a longer cutoff is needed"
  :too_rough_at_first   | _         => "too rough at the first cutoff"
  :too_rough_at_shorter | _         => "too rough at a shorter cutoff"
}

fn caution_text(found: Inspection, caution: Caution) -> Text {
  match caution {
    :short_cutoff => "The cutoff is too short for this feed, so Ra may read low."
    :wide_marks => "The cutoff is too short for these marks, so Ra may read low."
    :coarse_for_feed => "The samples are too far apart to show marks at this feed."
    :few_lengths => {
      lengths = found.layout.lengths
      "Ra rests on only {lengths} of the usual {inspection.standard_lengths} sampling lengths."
    }
  }
}

fn sample_counts(found: Inspection) -> Text {
  layout = found.layout
  used = if found.measurement is :too_coarse { "not used" } else { "used" }
  "{layout.lengths} × {layout.per_length} {used} of {layout.total}; "
    + "excluded {layout.head} start, {layout.tail} end, {layout.leftover} incomplete"
}

pub fn marks_line(found: Inspection) -> Line? {
  // The cause of the marks is put into the right words.
  claim (result is some(shown) and says(shown, "FROM THE FEED"))
    == (found.pattern is some(pattern) and pattern.is_from_feed)

  if found.measurement is not :measured(_) { return none }

  pattern = found.pattern else return line("Marks", "no regular spacing")
  off = Percent.units(
    repeats.shown_mismatch(pattern.repeat.spacing, found.job.feed.units, found.job.tolerance.units)
  )
  allowed = found.job.tolerance.text().without_trailing_zeros()
  (word, style) = if pattern.is_from_feed {
    ("FROM THE FEED", Style { color: :cyan, bold: true })
  } else {
    ("NOT THE FEED", warning)
  }

  line(
    "Marks",
    word,
    style,
    "  every {millimeters(pattern.repeat.spacing)}, {off}% off the feed ({allowed}% allowed)",
  )
}
