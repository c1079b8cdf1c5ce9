// Ready-made motifs, gauges and colorways.
import colors { Color }
import json { Json }
import ./gauge { Gauge }
import ./motif { Motif, Yarn }

pub data Named<T> { name: Text, value: T }

fn chart(name: Str, picture: Str) -> Named<Motif> {
  Named { name, value: Motif { picture: picture.lines().map(line => "{line}") } }
}

pub const motifs: List<Named<Motif>> = [
  chart(
    "Star",
    """
      ....#...#...
      ....##.##...
      ..###.#.###.
      ...#.#o#.#..
      o...#ooo#...
      ...#.#o#.#..
      ..###.#.###.
      ....##.##...
      ....#...#...
      """,
  ),
  chart(
    "Selbu rose",
    """
      .....#.....#....
      .....##...##....
      .....###.###....
      ..###.##.##.###.
      ...###.#.#.###..
      o...###.o.###...
      .o.....o.o.....o
      o...###.o.###...
      ...###.#.#.###..
      ..###.##.##.###.
      .....###.###....
      .....##...##....
      .....#.....#....
      """,
  ),
  chart(
    "Diamond",
    """
      o...#...
      ...#.#..
      ..#...#.
      .#..o..#
      ..#...#.
      ...#.#..
      o...#...
      """,
  ),
  chart(
    "Fir",
    """
      .....o....
      .....#....
      ....###...
      o..#.#.#..
      ....###...
      ...#####..
      ..#..#..#.
      ...#####..
      ..#######.
      .....#....
      """,
  ),
  chart(
    "Heart",
    """
      ...oo.oo..
      ..ooooooo.
      #.ooooooo.
      ...ooooo..
      ....ooo...
      .....o....
      """,
  ),
  chart(
    "Zigzag",
    """
      ...#..
      ..###.
      .##.##
      ##...#
      #..o..
      """,
  ),
  chart(
    "Check",
    """
      .###
      .#o#
      .###
      """,
  ),
  chart("No motif", ".."),
]

pub const gauges: List<Named<Gauge>> = [
  Named { name: "Chunky, 3 gg", value: Gauge { stitches: 14, rows: 20 } },
  Named { name: "Aran, 4 gg", value: Gauge { stitches: 18, rows: 24 } },
  Named { name: "Double knit, 5 gg", value: Gauge { stitches: 22, rows: 30 } },
  Named { name: "Sport, 6 gg", value: Gauge { stitches: 25, rows: 32 } },
  Named { name: "Four-ply, 7 gg", value: Gauge { stitches: 30, rows: 40 } },
  Named { name: "Fine, 12 gg", value: Gauge { stitches: 56, rows: 76 } },
]

pub data Colorway { main: Color, contrast: Color, accent: Color }
pub Colorway is Json

pub fn Colorway.color_of(self, yarn: Yarn) -> Color {
  match yarn {
    :main => @main
    :contrast => @contrast
    :accent => @accent
  }
}

pub fn Colorway.dye(edit self, yarn: Yarn, color: Color) {
  match yarn {
    :main => @main = color
    :contrast => @contrast = color
    :accent => @accent = color
  }
}

fn colorway(name: Str, main: Str, contrast: Str, accent: Str) -> Named<Colorway> {
  Named { name, value: Colorway { main: hex(main), contrast: hex(contrast), accent: hex(accent) } }
}

fn hex(text: Str) -> Color {
  colors.parse(text) else panic("a colorway has a misspelled color")
}

pub const colorways: List<Named<Colorway>> = [
  colorway("Fjord", "#2b4568", "#f4eddf", "#d9603b"),
  colorway("Oatmeal", "#e9dfcc", "#40362f", "#b5402f"),
  colorway("Moss", "#4d6142", "#f1e8cf", "#dfa83a"),
  colorway("Rowan", "#a5302d", "#f7efe4", "#2a2c38"),
  colorway("Heather", "#75608a", "#f0e6ee", "#9cc5b0"),
  colorway("Breton", "#f5f1e8", "#c33d32", "#22345c"),
]
