import ./samples { Choices }

const dotted = Pattern {
  motif: Motif { picture: ["o.", ".#"] },
  placement: :all_over,
  spacing: 1,
  stripe: 2,
}

// Levels -8 to 9, with a bar at the underarm.
fn sketch(pattern: Pattern, lowest: Int = -8) -> Text {
  var text = ""
  for level in -8..10 {
    if level == 0 { text.add("|") }
    text.add(match pattern.course_at(level, lowest) {
      :rib => "r"
      :plain => "."
      :stripe => "="
      :motif(line) => "{line}"
    })
  }

  text
}

test "a band of the motif ends at the underarm, wherever the pattern is placed" {
  expect sketch(dotted) == "01.==.01|.==.01.==."
  expect sketch(Pattern { ..dotted, placement: :yoke }) == "...==.01|.==.01.==."
  expect sketch(Pattern { ..dotted, placement: :band }) == "...==.01|.==......."
}

test "without a stripe, bands are one spacing apart" {
  expect sketch(Pattern { ..dotted, stripe: 0 }) == "01.01.01|.01.01.01."
}

test "a band that the rib would cut is left out" {
  expect sketch(dotted, lowest: -5) == "rrr==.01|.==.01.==."
  expect sketch(dotted, lowest: -4) == "rrrr..01|.==.01.==."
  expect sketch(dotted, lowest: -1) == "rrrrrrr.|.==.01.==."
}

test "each course has its yarn" {
  expect dotted.yarn_at(:rib, 0) == :main and dotted.yarn_at(:plain, 0) == :main
  expect dotted.yarn_at(:stripe, 0) == :accent
  expect dotted.yarn_at(:motif(0), 0) == :contrast and dotted.yarn_at(:motif(1), -1) == :accent
}

// Stacks the bands one on another, with the chest's band of the motif ending at the underarm, and
// returns the courses from the level `lowest` up to `top`.
fn stacked(pattern: Pattern, lowest: Int, top: Int) -> List<Course> {
  motif_band = List.filled_by(pattern.motif.height(), line => Course.motif(line))
  space = List.filled(pattern.spacing, Course.plain)
  stripe_band = List.filled(pattern.stripe, Course.stripe)
  bands: List<List<Course>> = if pattern.stripe == 0 {
    [motif_band, space]
  } else {
    [motif_band, space, stripe_band, space]
  }

  border = if pattern.stripe == 0 { 0 } else { pattern.spacing + pattern.stripe }
  chest = -motif_band.size
  var courses = List<Course>(), level = chest
  while level > lowest { level -= bands.sum(band => band.size) }
  while level < top {
    for band in bands {
      is_placed = match pattern.placement {
        :all_over => true
        :yoke => level >= chest - border
        :band => chest - border <= level < border
      }

      for at, course in band {
        if not (lowest <= level + at < top) { continue }
        courses.push(if is_placed and level >= lowest { course } else { :plain })
      }

      level += band.size
    }
  }

  courses
}

test "any pattern is its bands stacked whole, in order" (choices: Choices, below: u8) {
  pattern = choices.design().pattern
  lowest = -Int(below)
  expect List.filled_by(100 - lowest, at => pattern.course_at(lowest + at, lowest))
    == stacked(pattern, lowest, 100)
}
