// The changes that replace a design, or a part of it that took work to make.
import ./buyer_spec { BuyerSpec }
import ./design { Design }
import ./library
import ./motif { Motif }

pub type Replacement =
  | linked_design(Design)
  | set_aside_design(Design)
  | ready_made_chart(Motif)
  | empty_spec

pub fn Replacement.applied_to(self, design: Design) -> Design {
  var changed = copy design
  match self {
    :linked_design(other) | :set_aside_design(other) => changed = other
    :ready_made_chart(motif) => changed.pattern.motif = motif
    :empty_spec => changed.buyer = BuyerSpec {}
  }

  changed
}

// The usual design and the ready-made charts are no loss.
pub fn Replacement.loses_work_in(self, design: Design) -> Bool {
  match self {
    :linked_design(other) | :set_aside_design(other) => design != other and design != Design {}
    :ready_made_chart(_) => not library.motifs.any(it => it.value == design.pattern.motif)
    :empty_spec => true
  }
}
