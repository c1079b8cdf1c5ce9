// The depths that are chosen for the ribs.
import json { Json }
import ./gauge { Tenths }
import ./typed_figure { read_figure }

pub table Rib | label: Str {
  hem         | "Hem rib"
  cuff        | "Cuff rib"
}

// It's in centimeters, so its units are millimeters.
pub type RibDepth = Tenths where 1 <= it <= 15

// A rib that has none gets the page's own depth.
pub data Ribs { hem: RibDepth? = none, cuff: RibDepth? = none }
pub Ribs is Json

pub fn Ribs.get(self, rib: Rib) -> RibDepth? {
  match rib {
    :hem => @hem
    :cuff => @cuff
  }
}

// Sets a depth from what was typed, or removes it if that's blank. Returns false if it's refused.
pub fn Ribs.enter(edit self, rib: Rib, text: Str) -> Bool {
  claim never panics
  claim result == (text.is_blank() or (read_figure(text) is some(figure) and 1 <= figure <= 15))
  claim if result {
    @get(rib)?.units == if text.is_blank() { none } else { read_figure(text)?.units }
  } else {
    identical(self, old self)
  }

  claim every other: Rib { other == rib or @get(other) == (old self).get(other) }

  var depth: RibDepth? = none
  if not text.is_blank() {
    figure = read_figure(text) else return false
    depth = RibDepth.of(figure) else return false
  }

  match rib {
    :hem => @hem = depth
    :cuff => @cuff = depth
  }

  true
}
