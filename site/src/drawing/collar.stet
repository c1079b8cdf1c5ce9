// Bends the neckband round the neck edge of a panel.
import ../rules/panel { Panel, Span }
import ./point { Point }
import ./strip { Strip }

// The right half of a panel's neck edge, as points a stitch apart from the center up to `top`.
pub fn neck_path(panel: Panel, top: F64, stitch: Point) -> List<Point> {
  var steps = List<Point>()
  for at, row in panel.rows {
    if row.gap == 0 { continue }
    y = F64(at - panel.underarm - 1) * stitch.y
    if steps.is_empty() {
      steps.push(Point(0.0, y - if row.gap == 1 { 2.0 * stitch.x } else { 0.0 }))
    }

    steps.push(Point((F64(row.gap) + 0.6) * stitch.x, y))
  }

  steps.push(Point(steps[steps.size - 1].x, top))
  smoothed(smoothed(evenly_spaced(steps, stitch.x)))
}

fn evenly_spaced(path: [Point], spacing: F64) -> List<Point> {
  lengths = List.filled_by(path.size - 1, at => path[at + 1].minus(path[at]).length())
  count = (lengths.sum() / spacing).ceil()
  step = lengths.sum() / count
  var points = List<Point>(), ahead = 0.0
  for at, length in lengths {
    while ahead < length and F64(points.size) < count {
      points.push(path[at].part_way(path[at + 1], ahead / length))
      ahead += step
    }

    ahead -= length
  }

  points + [path[path.size - 1]]
}

fn smoothed(path: [Point]) -> List<Point> {
  List.filled_by(path.size, at => {
    if at == 0 or at == path.size - 1 { return path[at] }
    path[at].part_way(path[at - 1].part_way(path[at + 1], 0.5), 0.6)
  })
}

// The free edge of a band that lies flat. At the side of the neck, it follows the shoulder.
pub fn flat_rim(edge: [Point], depth: F64) -> List<Point> {
  side = edge[edge.size - 1]
  smoothed(List.filled_by(edge.size, at => {
    along = edge[min(at + 4, edge.size - 1)].minus(edge[max(at - 4, 0)]).unit()
    nearness = max(1.0 - side.minus(edge[at]).length() / (3.0 * depth), 0.0)
    edge[at].plus(along.turned_left().part_way(Point.toward(148.0), nearness).unit().times(depth))
  }))
}

// The free edge of a band that stands up, from a center that's `sag` lower than its side.
pub fn arc(side: Point, count: Int, sag: F64) -> List<Point> {
  List.filled_by(count, at => {
    share = Point.toward(60.0 * F64(at) / F64(count - 1)).y / Point.toward(60.0).y
    Point(side.x * share, side.y - sag * (1.0 - share * share))
  })
}

// Both halves of a band, as single stitches between its sewn edge and its rim.
pub fn strips(edge: [Point], rim: [Point], rows: Int) -> List<Strip> {
  var stitches = List<Strip>()
  for row in 0..rows {
    share = F64(row) / F64(rows)
    for needle in 1..edge.size {
      corner = edge[needle - 1].part_way(rim[needle - 1], share)
      next = edge[needle].part_way(rim[needle], share)

      // The halves of a V-neck are mitered where they would cross.
      if next.x < 0.0 { continue }
      stitch = Strip {
        corner,
        // A little overlap keeps the worktop from showing between neighbors.
        across: next.minus(corner).times(1.2),
        up: rim[needle].minus(edge[needle]).times(1.0 / F64(rows)),
        span: Span { first: needle - 1, last: needle - 1 },
        course: :rib,
      }

      stitches.extend([stitch, stitch.mirrored()])
    }
  }

  stitches
}
