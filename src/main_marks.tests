// The Marks line: the spacing, and whether it's the feed's.
import ./main { save_part, screen_of }
import ./screens { has_finish, has_marks, line_of }
import ./surfaces { arcs, wave }

with main

test "the marks are judged by the feed and the tolerance that were given" {
  run_as_written()

  // The demo's marks are 0.2 mm apart, which is 4.8% off 0.21 mm and 5.7% off 0.212 mm.
  (job, word, allowed) = each(
    ("--feed 0.21", "FROM THE FEED", "5"),
    ("--feed 0.212", "NOT THE FEED", "5"),
    ("--feed 0.21 --tolerance 4.5", "NOT THE FEED", "4.5"),
    ("--feed 0.212 --tolerance 6", "FROM THE FEED", "6"),
  )
  shown = screen_of("--demo --limit 1.6 {job}")
  expect shown.contains(word) and shown.contains("({allowed}% allowed)")
}

test "how far the marks are off the feed is given to the nearest tenth" {
  run_as_written()
  (feed, words) = each(
    ("0.2", "FROM THE FEED  every 0.2000 mm, 0.0%"),
    ("0.196", "FROM THE FEED  every 0.2000 mm, 2.0%"),
    ("0.1904", "NOT THE FEED  every 0.2000 mm, 5.1%"),  // 5.04%, which mustn't read as allowed
  )
  save_part(x => arcs(x, 0.2))
  shown = screen_of("part.csv --feed {feed} --limit 1.6")
  expect line_of(shown, "Marks") == "{words} off the feed (5% allowed)"
}

test "ripples with a weaker wave have their own spacing, unless it's at every third one" {
  run_as_written()
  (weaker, feed, words, spacing) = each(
    (0.27, "0.3", "NOT THE FEED", 0.1),
    (0.26, "0.3", "NOT THE FEED", 0.1),
    (0.28, "0.3", "NOT THE FEED", 0.1),
    (0.3, "0.3", "FROM THE FEED", 0.3),
    (0.27, "0.1", "FROM THE FEED", 0.1),
  )
  save_part(x => wave(x, 0.1, 1.0) + wave(x, weaker, 0.9))
  expect has_marks(screen_of("part.csv --feed {feed} --limit 0.7"), words, spacing)
}

test "weaker chatter doesn't disown the feed marks" {
  run_as_written()
  save_part(x => arcs(x, 0.2) + wave(x, 0.37, 2.3))
  shown = screen_of("part.csv --feed 0.2 --limit 3.2")
  expect has_marks(shown, "FROM THE FEED", 0.2)
  expect has_finish(shown, "WITHIN LIMIT", 1.978) and not shown.contains("Caution")
}
