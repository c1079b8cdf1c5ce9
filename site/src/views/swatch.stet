// A small picture of a motif.
import ../rules/library { Colorway }
import ../rules/motif { Motif, column_at }

// The middle 21 stitches of a band, or more if it takes more to show the whole chart.
pub view Swatch(motif: Motif, colorway: Colorway, ...svg) {
  reach = max(10, motif.width() / 2)
  middle = max(7, motif.height() / 2 + 1)

  <svg
    viewBox="{-reach} 0 {2 * reach + 1} {2 * middle + 1}"
    aria-hidden="true"
    style.background-color="{colorway.main}"
    ...
  >
    for line in 0..motif.height() {
      for needle in -reach..=reach {
        yarn = motif.yarn_at(line, column_at(motif.width(), needle))
        if yarn != :main {
          <rect
            x={needle}
            y={middle + motif.height() / 2 - line}
            width="1"
            height="1"
            fill="{colorway.color_of(yarn)}"
          />
        }
      }
    }
  </svg>
}
