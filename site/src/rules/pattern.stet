// The order of motif bands and stripes up a panel.
//
// A row's level is its height above the underarm, where level 0 is the first row of the armhole.
// Every panel counts its stripes from there, which is what makes them meet at the seams.
import json { Json }
import ./gauge { Level }
import ./motif { Motif, Yarn }

pub table Placement | label: Str {
  all_over          | "All over"
  yoke              | "Yoke"
  band              | "Chest band"
}

pub const max_spacing = 20
pub const max_stripe = 12

pub type Spacing = Int where 0 <= it <= max_spacing
pub type StripeRows = Int where 0 <= it <= max_stripe

// Going up, it's the motif, `spacing` plain rows, the stripe, and `spacing` plain rows again.
pub data Pattern { motif: Motif, placement: Placement, spacing: Spacing, stripe: StripeRows }
pub Pattern is Json

// What a row is knitted in.
pub type Course = rib | plain | stripe | motif(line: Int)

pub fn Pattern.has_line_for(self, course: Course) -> Bool {
  if course is :motif(line) { 0 <= line < @motif.height() } else { true }
}

// The course at a level, on a panel whose rib ends just below the level `lowest`.
pub fn Pattern.course_at(self, level: Level, lowest: Level) -> Course {
  claim never panics
  claim @has_line_for(result)
  claim (result == :rib) == (level < lowest)

  // Unless the rib is in the way, a whole band of the motif ends at the underarm.
  claim if lowest <= -@motif.height() <= level < 0 { result == :motif(level + @motif.height()) }

  if level < lowest { return :rib }
  (course, rows_in) = @band_at(level)

  // A band that the rib would cut in two is left out.
  if level < 0 and level - rows_in < lowest { :plain } else { course }
}

// The course at a level, and how many rows of the same band lie below it.
fn Pattern.band_at(self, level: Level) -> (Course, Int) {
  if not @covers(level) { return (:plain, 0) }
  height = @motif.height()
  period = height + @spacing + if @stripe > 0 { @stripe + @spacing } else { 0 }

  // A band of the motif ends at the underarm, so it goes right round the chest.
  at = (level + height).floor_mod(period)
  if at < height { return (:motif(at), at) }
  in_stripe = at - height - @spacing
  if 0 <= in_stripe < @stripe { (:stripe, in_stripe) } else { (:plain, 0) }
}

fn Pattern.covers(self, level: Int) -> Bool {
  border = @spacing + @stripe
  match @placement {
    :all_over => true
    :yoke => level >= -@motif.height() - border
    :band => -@motif.height() - border <= level < border
  }
}

pub fn Pattern.yarn_at(self, course: Course, needle: Level) -> Yarn {
  require @has_line_for(course)
  claim never panics
  claim if course is :motif(line) {
    result == @motif.yarn_at(line, motif.column_at(@motif.width(), needle))
  }

  match course {
    :rib | :plain => :main
    :stripe => :accent
    :motif(line) => @motif.yarn_at(line, motif.column_at(@motif.width(), needle))
  }
}
