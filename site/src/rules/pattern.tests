const dotted = Pattern {
  motif: Motif { picture: ["o.", ".#"] },
  placement: :all_over,
  spacing: 1,
  stripe: 2,
}

// Levels -8 to 9, with a bar at the underarm.
fn sketch(pattern: Pattern, lowest: Int = -8) -> Text {
  var text = ""
  for level in -8..10 {
    if level == 0 { text.add("|") }
    text.add(match pattern.course_at(level, lowest) {
      :rib => "r"
      :plain => "."
      :stripe => "="
      :motif(line) => "{line}"
    })
  }

  text
}

test "a band of the motif ends at the underarm, wherever the pattern is placed" {
  expect sketch(dotted) == "01.==.01|.==.01.==."
  expect sketch(Pattern { ..dotted, placement: :yoke }) == "...==.01|.==.01.==."
  expect sketch(Pattern { ..dotted, placement: :band }) == "...==.01|.==......."
}

test "without a stripe, bands are one spacing apart" {
  expect sketch(Pattern { ..dotted, stripe: 0 }) == "01.01.01|.01.01.01."
}

test "a band that the rib would cut is left out" {
  expect sketch(dotted, lowest: -5) == "rrr==.01|.==.01.==."
  expect sketch(dotted, lowest: -4) == "rrrr..01|.==.01.==."
  expect sketch(dotted, lowest: -1) == "rrrrrrr.|.==.01.==."
}

test "each course has its yarn" {
  expect dotted.yarn_at(:rib, 0) == :main and dotted.yarn_at(:plain, 0) == :main
  expect dotted.yarn_at(:stripe, 0) == :accent
  expect dotted.yarn_at(:motif(0), 0) == :contrast and dotted.yarn_at(:motif(1), -1) == :accent
}
