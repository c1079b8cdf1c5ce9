import ./library
import ./samples { Choices }

const flag = Motif { picture: ["o...", "..##"] }

test "lines count from the bottom of the picture" {
  expect (flag.width(), flag.height()) == (4, 2)
  expect flag.yarn_at(0, 0) == :main
  expect flag.yarn_at(0, 3) == :contrast
  expect flag.yarn_at(1, 0) == :accent
}

test "the chart repeats outward from the center needle" {
  expect List.filled_by(7, at => column_at(4, at - 3)) == [3, 0, 1, 2, 3, 0, 1]
}

test "a chart of plain lines has no repeat" {
  expect flag.has_repeat()
  expect not Motif { picture: ["oooo", "...."] }.has_repeat()
}

test "a repeat is the narrowest even width that suits every line" {
  expect flag.repeat_width() == 4
  expect Motif { picture: ["#..#..#..#.."] }.repeat_width() == 6
  expect Motif { picture: ["#.#.#.#.#.#.", "o...o...o..."] }.repeat_width() == 4
  expect Motif { picture: ["#..#..#..#..", "o...o...o..."] }.repeat_width() == 12
}

test "a chart that's empty, odd, ragged or has strange marks isn't read" {
  picture = each(`[]`, `[""]`, `["..."]`, `["..", "...."]`, `[".x"]`)
  expect json.try_decode<Motif>(`{"picture":` + picture + `}`) is none
  expect json.try_decode<Motif>(`{"picture":["o...", "..##"]}`) == flag
}

test "a chart is resized about its middle and from its foot" {
  expect flag.with_width(6).picture == ["o.....", "...##."]
  expect flag.with_width(2).picture == ["o.", ".#"]
  expect flag.with_height(3).picture == ["....", "o...", "..##"]
  expect flag.with_height(1).picture == ["..##"]
}

test "a wider chart keeps its border unbroken" {
  expect Motif { picture: ["oooo", "..#."] }.with_width(6).picture == ["oooooo", "...#.."]
}

test "a line that's all in one yarn stays so at any width" (
  choices: Choices,
  yarn: Yarn,
  place: u8,
  width: Width,
) {
  var chart = choices.design().pattern.motif
  line = Int(place) % chart.height()
  for column in 0..chart.width() { chart = chart.with_stitch(line, column, yarn) }
  resized = chart.with_width(width)
  for column in 0..width { expect resized.yarn_at(line, column) == yarn }
}

test "of the ready-made motifs, only two join up" {
  expect library.motifs.filter(it => it.value.joins_up()).map(it => it.name)
    == ["Selbu rose", "Zigzag"]
}

test "a chart doesn't join up through a solid line, or from its top to its bottom" {
  expect Motif { picture: ["#...", "...o"] }.joins_up()
  expect not Motif { picture: ["#...", "oooo", "...#"] }.joins_up()
  expect not Motif { picture: ["#...", "....", ".#.#"] }.joins_up()
}

test "one stitch changes its yarn" {
  expect flag.with_stitch(0, 1, :accent).picture == ["o...", ".o##"]
}
