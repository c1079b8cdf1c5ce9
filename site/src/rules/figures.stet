// The measurements that are intended for one size, and the ways in which they can clash.
import ./design { Design }
import ./gauge { Length }
import ./sizes { BodySize, Cut, Measure }

// All are in millimeters.
pub type Figures {
  pub readonly chest: Length,
  pub readonly length: Length,
  pub readonly shoulders: Length,
  pub readonly armhole: Length,
  pub readonly neck_width: Length,
  pub readonly neck_depth: Length,
  pub readonly upper_arm: Length,
  pub readonly cuff: Length,
  pub readonly sleeve: Length,
  pub readonly cuff_rib: Length,
}
  // The page's own figures are within the limits on a buyer's.
  claim every measure: Measure { measure.least <= @of(measure) <= measure.most }
  claim 10 <= @cuff_rib <= 150

pub fn Figures.new(design: Design, size: BodySize) -> Figures {
  claim never panics
  claim every measure: Measure { result.of(measure) == design.intended(size, measure) }

  // A cuff has the depth that's asked for, unless that would clash with the page's own sleeve seam.
  spec asked = design.cut.rib_depth(:cuff)
  spec is_cramped = design.buyer.figure(size, :sleeve) is none and result.sleeve - asked < 40
  claim result.cuff_rib == if is_cramped { result.sleeve - 40 } else { asked }

  Figures {
    chest: design.intended(size, :chest),
    length: design.intended(size, :length),
    shoulders: design.intended(size, :shoulders),
    armhole: design.intended(size, :armhole),
    neck_width: design.intended(size, :neck_width),
    neck_depth: design.intended(size, :neck_depth),
    upper_arm: design.intended(size, :upper_arm),
    cuff: design.intended(size, :cuff),
    sleeve: design.intended(size, :sleeve),
    cuff_rib: cuff_rib(design, size),
  }
}

// The page's own figures never clash, so a rib stops short of a sleeve seam that's one of them.
fn cuff_rib(design: Design, size: BodySize) -> Length {
  depth = design.cut.rib_depth(:cuff)
  if design.buyer.figure(size, :sleeve) is not none { return depth }
  min(depth, design.intended(size, :sleeve) - above_cuff)
}

pub fn Figures.of(self, measure: Measure) -> Length {
  match measure {
    :chest => @chest
    :length => @length
    :shoulders => @shoulders
    :armhole => @armhole
    :neck_width => @neck_width
    :neck_depth => @neck_depth
    :upper_arm => @upper_arm
    :cuff => @cuff
    :sleeve => @sleeve
  }
}

// The least room beside the neck, below the armhole and above a cuff's rib.
pub const beside_neck = 60
pub const below_armhole = 150
pub const above_cuff = 40

pub type Clash =
  | wide_shoulders
  | wide_neck
  | deep_neck
  | short_body
  | wide_cuff
  | short_sleeve
  | unmatched_drop

// `chest` is the knitted one, which the motif has had a say in.
pub fn Figures.clashes(self, cut: Cut, chest: Int) -> List<Clash> {
  claim never panics
  claim every clash: Clash { result.has(clash) == @has(clash, cut, chest) }
  claim result.is_empty() == @agree(cut, chest)

  Clash.all.filter(clash => @has(clash, cut, chest))
}

fn Figures.has(self, clash: Clash, cut: Cut, chest: Int) -> Bool {
  match clash {
    :wide_shoulders => cut.sleeve == :set_in and 2 * @shoulders > chest
    :wide_neck => if cut.sleeve == :set_in {
      @neck_width + beside_neck > @shoulders
    } else {
      2 * (@neck_width + beside_neck) > chest
    }
    :deep_neck => @neck_depth > @armhole
    :short_body => @length < @armhole + below_armhole
    :wide_cuff => @cuff > @upper_arm
    :short_sleeve => @sleeve < @cuff_rib + above_cuff
    :unmatched_drop => cut.sleeve == :drop and @upper_arm != 2 * @armhole
  }
}

// What a size needs if it's to be knitted.
pub spec fn Figures.agree(self, cut: Cut, chest: Int) -> Bool {
  twice_across = if cut.sleeve == :set_in { 2 * @shoulders } else { chest }
  twice_across <= chest
    and twice_across - 2 * @neck_width >= 120
    and @neck_depth <= @armhole
    and @length - @armhole >= 150
    and @cuff <= @upper_arm
    and @sleeve - @cuff_rib >= 40
    and if cut.sleeve == :drop { @upper_arm == 2 * @armhole }
}

// The measurements that are at odds.
pub fn Clash.measures(self, cut: Cut) -> List<Measure> {
  match self {
    :wide_shoulders => [:shoulders, :chest]
    :wide_neck => [:neck_width, if cut.sleeve == :set_in { :shoulders } else { :chest }]
    :deep_neck => [:neck_depth, :armhole]
    :short_body => [:length, :armhole]
    :wide_cuff => [:cuff, :upper_arm]
    :short_sleeve => [:sleeve]
    :unmatched_drop => [:upper_arm, :armhole]
  }
}
