// The depths that are chosen for the ribs.
import json { Json }
import ./gauge { Tenths }

pub table Rib | label: Str {
  hem         | "Hem rib"
  cuff        | "Cuff rib"
}

// It's in centimeters, so its units are millimeters.
pub type RibDepth = Tenths where 1 <= it <= 15

// A rib that has none gets the page's own depth.
pub data Ribs { hem: RibDepth? = none, cuff: RibDepth? = none }
pub Ribs is Json

pub fn Ribs.get(self, rib: Rib) -> RibDepth? {
  match rib {
    :hem => @hem
    :cuff => @cuff
  }
}
