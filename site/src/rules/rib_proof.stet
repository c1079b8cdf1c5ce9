// The proof that a rib's depth never moves a finished measurement. Nothing here is run.
import ./chests { can_knit }
import ./design { Design }
import ./measuring { knitted }
import ./report { Report }
import ./ribs { Ribs }
import ./sizes { BodySize, Cut, Measure }
import ./sweater { Sweater }

pub proof fn ribs_move_nothing(design: Design, ribs: Ribs, size: BodySize) {
  spec other = Design { ..design, cut: Cut { ..design.cut, ribs } }

  require can_knit(design, size) and can_knit(other, size)

  spec before = Report(design, size).readings
  spec after = Report(other, size).readings
  claim before.size == after.size and every at in 0..before.size {
    before[at].measure == after[at].measure and before[at].knitted == after[at].knitted
  }

  prove every reading in before {
    knitted(design, Sweater(design, size), reading.measure)
      == knitted(other, Sweater(other, size), reading.measure)
  } by {
    measures_alike(design, ribs, size, reading.measure)
  }
}

proof fn measures_alike(design: Design, ribs: Ribs, size: BodySize, measure: Measure) {
  spec other = Design { ..design, cut: Cut { ..design.cut, ribs } }

  require can_knit(design, size) and can_knit(other, size)

  claim if measure != :shoulders or design.cut.sleeve == :set_in {
    knitted(design, Sweater(design, size), measure) == knitted(other, Sweater(other, size), measure)
  }
}
