fn phrases_of(line: Str) -> Text {
  Caption.new(line).phrases
    .map(phrase => "{phrase.words.join(" ")}: {phrase.unit?.name else "none"}")
    .join(", ")
}

test "a line is read as columns of words" {
  expect Caption.new("LateralUm;Z1 (µm)").columns == [["lateral", "um"], ["z1", "um"]]
}

test phrases_of {
  "# x in mm, z too"           => "x is: millimeter, z too: none"
  "Xmm,Z; um"                  => "x: millimeter, z: micron"
  "# x & z (um)"               => "x and z: micron"
  "# feed 0.2 mm, z in inches" => "z is: other"
}

test "a unit beside a number is mentioned, but has no phrase" {
  line = Caption.new(each("# feed 0.2 mm", "# feed (mm): 0.2", "z1mm"))
  expect line.mentioned_units() == [:millimeter] and line.phrase_units() == []
}
