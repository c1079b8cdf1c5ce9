// What it means for a panel's rows to be shaped evenly, and the proof that a draft's are. Nothing
// here is run.
import ./draft { Draft }
import ./gauge { Level, max_count }
import ./outline { Outline, done_by, total }
import ./panel { Panel }
import ./pattern { Pattern }
import ./sizes { SleeveStyle }
import ./slope { Slope, is_alone, is_spread_evenly, runs_alone }

// Each of these is where an edge is on every row, in needles from the center.
spec fn side_reaches(panel: Panel) -> [Int] { panel.rows.map(row => row.reach) }
spec fn neck_gaps(panel: Panel) -> [Int] { panel.rows.map(row => row.gap) }

// Whether any stretch of the rows from `first` to `last` moves an edge by its share of the whole
// move, to within less than one stitch.
spec fn is_even(edge: [Int], first: Int, last: Int) -> Bool {
  opaque

  0 <= first < last < edge.size and every earlier in first..=last {
    every later in earlier..=last {
      shaped = edge[later] - edge[earlier]
      (shaped * (last - first) - (edge[last] - edge[first]) * (later - earlier)).abs()
        < last - first
    }
  }
}

// A raglan is one line, from the underarm to the top. Any other armhole does its narrowing in
// its first third, and its shoulder is one line.
pub spec fn of_body(body: Panel, style: SleeveStyle) -> Bool {
  opaque

  (edge, last) = (side_reaches(body), body.rows.size - 1)
  if style == :raglan { return is_even(edge, body.underarm, last) }
  third = body.underarm + body.rows_in(:armhole) / 3 - 1
  top = body.underarm + body.rows_in(:armhole) - 1
  is_even(edge, body.underarm, third) and is_even(edge, top, last) and edge[third] == edge[top]
}

// A sleeve does all its widening in one line, from its cuff to the last tenth of the arm.
pub spec fn of_taper(sleeve: Panel, rib_rows: Int) -> Bool {
  opaque

  edge = side_reaches(sleeve)
  (first, last) = (rib_rows - 1, sleeve.underarm - 1 - (sleeve.underarm - rib_rows) / 10)
  is_even(edge, first, last) and edge[first] == edge[0] and edge[last] == edge[sleeve.underarm - 1]
}

// A raglan cap is one line. A set-in cap is three, which meet a sixth of the way from each end.
pub spec fn of_cap(sleeve: Panel, style: SleeveStyle) -> Bool {
  opaque

  (edge, last) = (side_reaches(sleeve), sleeve.rows.size - 1)
  sixth = (sleeve.rows.size - sleeve.underarm) / 6
  match style {
    :drop => true
    :raglan => is_even(edge, sleeve.underarm, last)
    :set_in => is_even(edge, sleeve.underarm, sleeve.underarm + sixth - 1)
      and is_even(edge, sleeve.underarm + sixth - 1, last - sixth)
      and is_even(edge, last - sixth, last)
  }
}

// A V-neck opens at one stitch, and widens in one line up to the last tenth of its depth.
pub spec fn of_v_neck(front: Panel) -> Bool {
  opaque

  depth = front.divided_rows()
  edge = neck_gaps(front)
  (first, last) = (edge.size - depth, edge.size - 1 - depth / 10)
  is_even(edge, first, last) and edge[first] == 1 and edge[last] == edge[edge.size - 1]
}

pub proof fn holds_for_front(plan: Draft, pattern: Pattern) {
  spec outline = plan.front()
  claim of_body(outline.knit(pattern), plan.cut.sleeve)

  // A raglan.
  narrows_evenly(outline, pattern, 1, outline.armhole_rows)

  // A set-in armhole.
  narrows_evenly(outline, pattern, 1, outline.armhole_rows / 3)

  // A shoulder.
  narrows_evenly(outline, pattern, outline.armhole_rows, outline.above())
}

pub proof fn holds_for_v_neck(plan: Draft, pattern: Pattern) {
  spec outline = plan.front()
  spec front = outline.knit(pattern)
  claim if plan.cut.neckline == :v_neck { of_v_neck(front) }

  // The point of the V, and the row where it has its full width.
  spec depth = outline.neck_rows()
  prove if plan.cut.neckline == :v_neck {
    front.rows[front.rows.size - depth].gap == 1
      and front.rows[front.rows.size - 1 - depth / 10].gap == front.last_row().gap
  }

  divides_evenly(outline, pattern, outline.above() - depth + 1, outline.above() - depth / 10)
}

pub proof fn holds_for_sleeve(plan: Draft, pattern: Pattern) {
  spec outline = plan.sleeve()
  claim of_taper(outline.knit(pattern), outline.rib_rows)
  claim of_cap(outline.knit(pattern), plan.cut.sleeve)

  spec taper = outline.below - outline.rib_rows
  widens_evenly(outline, pattern, -taper, -(taper / 10))
  spec cap = outline.above()
  narrows_evenly(outline, pattern, 1, cap)
  narrows_evenly(outline, pattern, 1, cap / 6)
  narrows_evenly(outline, pattern, cap / 6, cap - cap / 6)
  narrows_evenly(outline, pattern, cap - cap / 6, cap)
}

// This covers a round neck too, apart from where it's so shallow that two slopes share a row.
pub proof fn divides_evenly(outline: Outline, pattern: Pattern, from: Int, until: Int) {
  require outline.is_knittable()

  spec edge = neck_gaps(outline.knit(pattern))
  claim if runs_alone(outline.neck, from, until) {
    is_even(edge, outline.below + from - 1, outline.below + until - 1)
  }

  if runs_alone(outline.neck, from, until) {
    follows(edge, outline.below, outline.neck, true, from, until)
  }
}

proof fn widens_evenly(outline: Outline, pattern: Pattern, from: Int, until: Int) {
  require outline.is_knittable()

  spec edge = side_reaches(outline.knit(pattern))
  claim if runs_alone(outline.widening, from, until) {
    is_even(edge, outline.below + from - 1, outline.below + until - 1)
  }

  if runs_alone(outline.widening, from, until) {
    follows(edge, outline.below, outline.widening, true, from, until)
  }
}

proof fn narrows_evenly(outline: Outline, pattern: Pattern, from: Int, until: Int) {
  require outline.is_knittable()

  spec edge = side_reaches(outline.knit(pattern))
  claim if runs_alone(outline.narrowing, from, until) and until <= outline.above() {
    is_even(edge, outline.below + from - 1, outline.below + until - 1)
  }

  if runs_alone(outline.narrowing, from, until) and until <= outline.above() {
    follows(edge, outline.below, outline.narrowing, false, from, until)
  }
}

// An edge that some slopes move is even wherever just one of them is at work.
proof fn follows(edge: [Int], below: Int, slopes: [Slope], grows: Bool, from: Int, until: Int) {
  require total(slopes) <= max_count and runs_alone(slopes, from, until)
  require 0 <= below <= max_count and 0 < below + from and below + until <= edge.size <= max_count
  require every at in below + from - 1..below + until {
    moved = done_by(slopes, at - below) - done_by(slopes, from - 1)
    edge[at] - edge[below + from - 1] == if grows { moved } else { -moved }
  }

  claim is_even(edge, below + from - 1, below + until - 1)

  prove every place, slope in slopes {
    if slope.from == from and slope.until() == until and is_alone(slopes, place) {
      is_even(edge, below + from - 1, below + until - 1)
    }
  } by {
    prove every at in below + from - 1..below + until {
      done_by(slopes, at - below) - done_by(slopes, from - 1) == slope.done_by(at - below)
    }

    follows_one(edge, below, slope, grows)
  }
}

proof fn follows_one(edge: [Int], below: Int, slope: Slope, grows: Bool) {
  spec first = below + slope.from - 1
  spec last = first + slope.rows

  require 0 <= below <= max_count and 0 <= first and last < edge.size <= max_count
  require every at in first..=last {
    edge[at] - edge[first]
      == if grows { slope.done_by(at - below) } else { -slope.done_by(at - below) }
  }

  claim is_even(edge, first, last)

  prove every earlier in first..=last {
    every later in earlier..=last {
      (
        (edge[later] - edge[earlier]) * (last - first)
          - (edge[last] - edge[first]) * (later - earlier)
      ).abs() < last - first
    }
  } by {
    is_spread_evenly(slope, earlier - below, later - below)
  }
}
