// What each size's chest comes to, and so whether the size can be knitted. It's all found without
// drafting a row.
import ./design { Design }
import ./figures { Clash, Figures }
import ./motif { Width }
import ./repeats { RepeatFit }
import ./sizes { BodySize }

// A chest is fitted to the narrowest repeat of the design's chart. Finding that is most of the
// work, so it's done once here, for all the sizes.
pub type Chests { pub readonly design: read Design, repeat: Width }
  claim @repeat == @design.pattern.motif.repeat_width()

pub fn Chests.new(design: Design) -> Chests {
  Chests { design, repeat: design.pattern.motif.repeat_width() }
}

pub fn Chests.repeat_fit(self, size: BodySize) -> RepeatFit {
  repeats.fit(
    @design.gauge,
    @repeat,
    @design.intended(size, :chest),
    @design.tolerance_for(:chest).units,
  )
}

// The finished chest, in millimeters.
pub fn Chests.knitted(self, size: BodySize) -> Int {
  claim never panics
  claim 0 <= result <= 10_000_000

  @design.gauge.width_of(4 * @repeat_fit(size).reach)
}

// Some of a size's figures are set against its knitted chest, and not the one that's intended.
pub fn Chests.clashes(self, size: BodySize) -> List<Clash> {
  Figures(@design, size).clashes(@design.cut, @knitted(size))
}

pub spec fn can_knit(design: Design, size: BodySize) -> Bool {
  opaque

  Figures(design, size).agree(design.cut, Chests(design).knitted(size))
}
