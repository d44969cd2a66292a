// Puts into words what the cursors read: their distance or the Ra between them, and the scratches.
import extra/tui { Style }
import ./bands { Band }
import ./cursors { Cursors }
import ./inspection { Inspection }
import ./roughness { Stretch }
import ./scratches { Scratch }
import ./units { microns, millimeters }
import ./wording { Line, line, turns }

// These lines change as the cursors move.
pub fn readings(
  found: Inspection,
  cursors: Cursors,
  band: Band,
  shows_stretch: Bool,
) -> List<Line> {
  // A stretch reads the same whichever cursor is on the left, and whichever band is selected.
  claim if shows_stretch {
    result[0] == stretch_line(found, min(cursors.a, cursors.b), max(cursors.a, cursors.b))
  }

  first = if shows_stretch {
    (left, right) = cursors.left_and_right()
    stretch_line(found, left, right)
  } else {
    cursor_line(found, cursors, band)
  }

  var lines: List<Line> = [first]
  if found.measurement is :measured(_) {
    lines.push(line("Scratch", scratch_text(found, cursors.active_sample())))
  }

  lines
}

fn cursor_line(found: Inspection, cursors: Cursors, band: Band) -> Line {
  distance = found.trace.distance(cursors.samples_apart())
  active = cursors.active_sample()
  place = millimeters(found.trace.position(active))
  height = microns(found.bands.heights(band)[active])
  line(
    "Cursors",
    "{millimeters(distance)} apart = {turns(distance, found.job)}",
    Style { color: :yellow },
    "  {cursors.active.name.upper_ascii()} at {place}, {height}",
  )
}

fn stretch_line(found: Inspection, left: Size, right: Size) -> Line {
  from = millimeters(found.trace.position(left)).trim_suffix(" mm")
  to = millimeters(found.trace.position(right))
  stretch = roughness.measure_stretch(found.bands.roughness, found.layout, left, right)
  line(
    "Stretch",
    "{from} to {to}",
    Style { color: :yellow },
    "  {stretch_text(stretch, right - left)}",
  )
}

fn stretch_text(stretch: Stretch?, all_samples: Int) -> Text {
  measured = stretch else return "not measured"
  of_all = if measured.samples < all_samples { " of {all_samples}" } else { "" }
  "Ra {microns(measured.ra)} from {measured.samples}{of_all} samples"
}

fn scratch_text(found: Inspection, cursor: Size) -> Text {
  index = found.scratches.find_where(scratch => scratch.sample == cursor)
    else return scratch_summary(found)
  depth = microns(found.scratches[index].depth)
  counted = if found.layout.is_used(cursor) { "counted in Ra" } else { "not counted in Ra" }
  "{index + 1} of {found.scratches.size}, {depth} below the mean line, {counted}"
}

fn scratch_summary(found: Inspection) -> Text {
  deepest = found.scratches.max_by(scratch => scratch.depth) else return no_scratches(found)
  "{found.scratches.size} found; the deepest is {depth_and_place(found, deepest)}"
}

fn no_scratches(found: Inspection) -> Text {
  if found.job.scratch is some(depth) { return "none deeper than {microns(depth.units)}" }

  valley = found.deepest_valley else return "none between the ends"
  "none stand out; the deepest valley is {depth_and_place(found, valley)}"
}

fn depth_and_place(found: Inspection, valley: Scratch) -> Text {
  "{microns(valley.depth)}, at {millimeters(found.trace.position(valley.sample))}"
}
