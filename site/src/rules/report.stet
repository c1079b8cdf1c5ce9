// Sets a size's sweater against what was intended, and flags whatever is wrong with it.
import ./chests { Chests, can_knit }
import ./design { Design }
import ./gauge { Length }
import ./measuring { Knitted, is_only_rounded, knitted, measures_as_drafted }
import ./repeats
import ./size_order { misgraded_with }
import ./sizes { BodySize, Measure }
import ./sweater { Sweater }

// Both lengths are in millimeters.
pub data Reading { measure: Measure, intended: Length, knitted: Knitted }

pub fn Reading.difference(self) -> Int { @knitted - @intended }

// `misses` are the readings that are outside their tolerance. Of the other sizes in the range,
// `twins` have the same chest, and `out_of_order` are smaller sizes with a larger chest, or larger
// sizes with a smaller one.
pub type Report {
  pub readonly sweater: Sweater,
  pub readonly readings: List<Reading>,
  pub readonly misses: List<Reading>,
  pub readonly twins: List<BodySize>,
  pub readonly out_of_order: List<BodySize>,
  pub readonly is_motif_cut: Bool,
  pub readonly is_body_too_short: Bool,
  pub readonly is_sleeve_too_short: Bool,
}
  claim any reading in @readings { reading.measure == :chest }

pub fn Report.new(design: Design, size: BodySize) -> Report {
  proved require can_knit(design, size)

  // Every size whose figures don't clash can be drafted and measured.
  claim never panics
  claim terminates

  spec width = design.pattern.motif.repeat_width()
  spec chest = design.intended(size, :chest)

  // The motif is flagged exactly when no whole number of repeats is within the chest's tolerance.
  claim result.is_motif_cut
    == (design.pattern.motif.has_repeat() and every count: u16 {
      (repeats.chest_with(design.gauge, width, count) - chest).abs()
        > design.tolerance_for(:chest).units
    })

  // A motif that isn't flagged never has a broken repeat at the side seams.
  claim if not result.is_motif_cut and design.pattern.motif.has_repeat() {
    2 * result.sweater.front.widest_row().reach == result.sweater.repeat_fit.repeats * width
      and 2 * result.sweater.back.widest_row().reach == result.sweater.repeat_fit.repeats * width
      and result.sweater.meets_at_the_sides()
  }

  // A panel is too short exactly when the motif has more lines than the panel has rows from its rib
  // to the underarm.
  claim result.is_body_too_short
    == (not design.pattern.motif.is_blank()
      and design.pattern.motif.height() > result.sweater.front.rows_in(:body))
  claim result.is_sleeve_too_short
    == (not design.pattern.motif.is_blank()
      and design.pattern.motif.height() > result.sweater.sleeve.rows_in(:body))

  // A size whose motif fits has every line of it, in order, round the chest and each sleeve.
  claim if result.motif_fits() and not design.pattern.motif.is_blank() {
    result.sweater.front.has_chest_band(design.pattern)
      and result.sweater.back.has_chest_band(design.pattern)
      and result.sweater.sleeve.has_chest_band(design.pattern)
  }

  // It's flagged exactly when its motif is cut or too tall, another size has its chest or is out of
  // order with it, or a measurement is out.
  claim result.twins == misgraded_with(Chests(design), size, :same_chest)
  claim result.out_of_order == misgraded_with(Chests(design), size, :reversed)
  claim result.is_flagged()
    == (result.is_motif_cut
      or result.is_body_too_short
      or result.is_sleeve_too_short
      or not result.twins.is_empty()
      or not result.out_of_order.is_empty()
      or any reading in result.readings {
        (reading.knitted - reading.intended).abs() > design.tolerance_for(reading.measure).units
      })

  // The misses are all the measurements that are out and no others, even if the motif is flagged.
  claim result.misses == result.readings.filter(
    it => (it.knitted - it.intended).abs() > design.tolerance_for(it.measure).units
  )

  // Each measure of the cut is listed, beside what was intended for this size.
  claim result.readings.map(it => it.measure) == design.cut.measures()
  claim every reading in result.readings {
    reading.intended == design.intended(size, reading.measure)
  }

  // Only the motif can put a measurement out by more than rounding does, and only the chest.
  claim every reading in result.readings {
    is_only_rounded(design, reading.measure, reading.knitted - reading.intended)
  }

  // Each measurement is taken from the rows.
  claim result.is_measured(design)

  // The chest is what this size's front and back come to, less a stitch for each side seam.
  claim result.sweater == Sweater(design, size)
  spec round_chest =
    result.sweater.front.widest_row().stitches() + result.sweater.back.widest_row().stitches() - 2
  claim every reading in result.readings {
    if reading.measure == :chest { reading.knitted == design.gauge.width_of(round_chest) }
  }

  // That's the chest that was foreseen, to find its clashes and to compare it with other sizes.
  claim every reading in result.readings {
    if reading.measure == :chest { reading.knitted == Chests(design).knitted(size) }
  }

  sweater = Sweater(design, size)
  readings = design.cut.measures().map(measure => Reading {
    measure,
    intended: design.intended(size, measure),
    knitted: knitted(design, sweater, measure),
  })

  misses = readings.filter(it => it.difference().abs() > design.tolerance_for(it.measure).units)
  proof filter_same(
    readings,
    it => it.difference().abs() > design.tolerance_for(it.measure).units,
    it => (it.knitted - it.intended).abs() > design.tolerance_for(it.measure).units,
  )
  prove every reading in readings {
    is_only_rounded(design, reading.measure, reading.knitted - reading.intended)
  } by {
    measures_as_drafted(design, size, reading.measure)
  }

  motif = design.pattern.motif
  is_motif_cut = motif.has_repeat() and not sweater.repeat_fit.fits
  is_body_too_short = not motif.is_blank() and motif.height() > sweater.front.rows_in(:body)
  is_sleeve_too_short = not motif.is_blank() and motif.height() > sweater.sleeve.rows_in(:body)
  chests = Chests(design)
  Report {
    sweater,
    readings,
    misses,
    twins: misgraded_with(chests, size, :same_chest),
    out_of_order: misgraded_with(chests, size, :reversed),
    is_motif_cut,
    is_body_too_short,
    is_sleeve_too_short,
  }
}

pub fn Report.motif_fits(self) -> Bool {
  not @is_motif_cut and not @is_body_too_short and not @is_sleeve_too_short
}

pub fn Report.is_flagged(self) -> Bool {
  not @motif_fits() or not @misses.is_empty() or @is_chest_misgraded()
}

pub fn Report.is_chest_misgraded(self) -> Bool {
  not @twins.is_empty() or not @out_of_order.is_empty()
}

pub fn Report.reading(self, measure: Measure) -> Reading {
  require @readings.any(it => it.measure == measure)
  claim never panics
  claim result.measure == measure and @readings.has(result)

  @readings.first_where(it => it.measure == measure) else panic("this cut has no such measure")
}

spec fn Report.is_measured(self, design: Design) -> Bool {
  opaque

  every reading in @readings {
    reading.knitted == knitted(design, @sweater, reading.measure)
  }
}
