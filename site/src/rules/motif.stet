// The chart of a motif, and where it falls on the needles.
import json { Json }
import ./gauge { Level }

// `mark` is how a chart writes a stitch in this yarn.
pub table Yarn | letter: Str | role: Str  | mark: Str {
  main         | "A"         | "Main"     | "."
  contrast     | "B"         | "Contrast" | "#"
  accent       | "C"         | "Accent"   | "o"
}

pub const max_width = 24
pub const max_height = 24

// A repeat is even, so that whole repeats and one stitch for the seams make an odd count, which
// has a center stitch.
pub type Width = Int where 2 <= it <= max_width and it % 2 == 0
pub type Height = Int where 1 <= it <= max_height

// One repeat, written from the top down. Lines and columns count from 0 at the bottom left.
pub data Motif { picture: List<Text> } where is_chart(picture)
pub Motif is Json

fn is_chart(picture: [Text]) -> Bool {
  top = picture.first() else return false
  picture.size <= max_height
    and Width.of(top.size) is not none
    and picture.all(line => line.size == top.size and line.bytes.all(c => c is '.' | '#' | 'o'))
}

pub fn Motif.width(self) -> Width { @picture[0].size }
pub fn Motif.height(self) -> Height { @picture.size }

pub fn Motif.yarn_at(self, line: Int, column: Int) -> Yarn {
  require 0 <= line < @height() and 0 <= column < @width()
  claim never panics
  claim result.mark[0] == @picture[@height() - 1 - line][column]

  match @picture[@height() - 1 - line][column] {
    '#' => :contrast
    'o' => :accent
    else => :main
  }
}

pub fn Motif.with_stitch(self, line: Int, column: Int, yarn: Yarn) -> Motif {
  var picture = copy @picture
  at = @height() - 1 - line
  picture[at] = "{@picture[at][..column]}{yarn.mark}{@picture[at][column + 1..]}"
  Motif { picture }
}

// Columns come and go on both sides of the join, so the motif keeps its middle and its symmetry.
pub fn Motif.with_width(self, width: Width) -> Motif {
  claim never panics
  claim result.width() == width and result.height() == @height()

  added = max(width - @width(), 0) / 2
  trim = max(@width() - width, 0) / 2
  Motif {
    picture: @picture.map(marks => {
      // A line that's all in one yarn stays so.
      padding = (if is_mixed(marks) { Yarn.main.mark } else { marks[..1] }).repeat(added)
      "{marks[..1]}{padding}{marks[1 + trim..marks.size - trim]}{padding}"
    }),
  }
}

// Lines come and go at the top.
pub fn Motif.with_height(self, height: Height) -> Motif {
  padding = List.filled(max(height - @height(), 0), Yarn.main.mark.repeat(@width()))
  Motif { picture: padding + @picture[max(@height() - height, 0)..] }
}

pub fn Motif.changes_yarn(self, line: Int) -> Bool {
  require 0 <= line < @height()
  claim never panics
  claim result == any column in 0..@width() { @yarn_at(line, column) != @yarn_at(line, 0) }

  is_mixed(@picture[@height() - 1 - line])
}

fn is_mixed(marks: Str) -> Bool {
  claim never panics

  marks.bytes.any(mark => mark != marks[0])
}

// Whether any line changes yarn along the way. If none does, the motif suits every width.
pub fn Motif.has_repeat(self) -> Bool {
  claim never panics
  claim result == any line in 0..@height() { @changes_yarn(line) }

  prove every at, marks in @picture { @changes_yarn(@height() - 1 - at) == is_mixed(marks) }
  @picture.any(marks => is_mixed(marks))
}

// Whether a B or C stitch in the first column touches one in the second or the last, sideways or
// diagonally. That's where a wider chart gets its new stitches, which would part the two.
pub fn Motif.joins_up(self) -> Bool {
  claim never panics
  claim terminates

  for line in 0..@height() {
    if not @is_figure(line, 0) { continue }
    for beside in max(line - 1, 0)..min(line + 2, @height()) {
      if @is_figure(beside, 1) or @is_figure(beside, @width() - 1) { return true }
    }
  }

  false
}

// A line that's all in one yarn is a border, and no part of the figure.
fn Motif.is_figure(self, line: Int, column: Int) -> Bool {
  @changes_yarn(line) and @yarn_at(line, column) != :main
}

// The narrowest even repeat that the chart is made of. That's its own width, unless it has several
// copies of the motif side by side.
pub fn Motif.repeat_width(self) -> Width {
  claim never panics
  claim terminates
  claim @repeats_every(result)
  claim every narrower: Width {
    if narrower < result { not @repeats_every(narrower) }
  }

  claim if not @has_repeat() { result == 2 }

  for half in 1..@width() / 2 {
    if @repeats_every(2 * half) { return 2 * half }
  }

  @width()
}

// Whether the chart is two or more exact copies side by side. Unlike a repeat, a copy may be of an
// odd width.
pub fn Motif.has_copies(self) -> Bool {
  claim never panics
  claim terminates
  claim result == any stitches in 1..@width() { @repeats_every(stitches) }

  for stitches in 1..@width() {
    if @repeats_every(stitches) { return true }
  }

  false
}

fn Motif.repeats_every(self, stitches: Int) -> Bool {
  require stitches > 0
  claim never panics
  claim terminates
  claim result
    == (@width() % stitches == 0 and every line in 0..@height() {
      every column in 0..@width() { @yarn_at(line, column) == @yarn_at(line, column % stitches) }
    })

  if @width() % stitches != 0 { return false }
  for line in 0..@height() {
    for column in 0..@width() {
      if @yarn_at(line, column) != @yarn_at(line, column % stitches) { return false }
    }
  }

  true
}

// Whether the chart has the same yarns going on from one needle as from another, on every line.
pub spec fn Motif.runs_on(self, from: Int, to: Int) -> Bool {
  opaque

  every line in 0..@height() {
    every step in 0..@width() {
      @yarn_at(line, column_at(@width(), from + step))
        == @yarn_at(line, column_at(@width(), to + step))
    }
  }
}

// Across whole repeats, a panel ends on the stitch that the next one begins with. The seam takes
// half of each of those, so the motif runs on unbroken.
pub proof fn whole_repeats_run_on(chart: Motif, reach: Level, repeats: Int) {
  spec width = chart.width()
  spec repeat = chart.repeat_width()
  claim if 2 * reach == repeats * repeat { chart.runs_on(reach, -reach) }

  // Needles that are whole repeats apart knit the same stitch of the repeat.
  if 2 * reach == repeats * repeat {
    prove every step in 0..width {
      column_at(width, reach + step) % repeat == column_at(width, -reach + step) % repeat
    }
  }
}

// Whether every stitch is in the main yarn, so that there's nothing to see.
pub fn Motif.is_blank(self) -> Bool {
  claim never panics
  claim result == every line in 0..@height() {
    every column in 0..@width() { @yarn_at(line, column) == :main }
  }

  @picture.all(marks => marks.bytes.all(mark => mark == '.'))
}

// The column of the chart that a needle knits. Needle 0 is the center of every panel.
pub fn column_at(width: Width, needle: Int) -> Int {
  claim 0 <= result < width
  claim if needle == 0 { result == width / 2 }

  (needle + width / 2).floor_mod(width)
}

// The column that's as far from the middle one, on the other side. Column 0 is where two repeats
// join, and is its own opposite.
pub fn opposite_column(width: Width, column: Int) -> Int {
  if column == 0 { 0 } else { width - column }
}

// The motif is centered: however wide a row is, its two ends cut the chart at opposite columns.
pub proof fn is_centered(width: Width, needle: i32) {
  claim column_at(width, -Int(needle)) == opposite_column(width, column_at(width, needle))
}
