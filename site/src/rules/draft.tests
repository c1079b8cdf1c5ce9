import ../instructions
import ./design { Design }
import ./library
import ./report { Report }
import ./samples { with_cell }

// A set-in L in the chunky yarn, with the buyer's neck.
fn chunky_l(width: Str, depth: Str) -> Report {
  design = Design { gauge: library.gauges[0].value, cut: Cut { sleeve: :set_in } }
  Report(
    with_cell(with_cell(design, :neck_width, :size(:l), width), :neck_depth, :size(:l), depth),
    :l,
  )
}

fn band_cast_on(width: Str, depth: Str) -> Text {
  instructions.for_piece(chunky_l(width, depth).sweater, :neckband)[0].knit
}

test band_cast_on {
  "15.9", "5" => "Cast on 51 in A"
  "16", "5"   => "Cast on 53 in A"
  "10", "12"  => "Cast on 53 in A"
}

test "necks of 15.9 and 16 cm have the same rows, although their bands differ" {
  (narrow, wide) = (chunky_l("15.9", "5"), chunky_l("16", "5"))
  expect narrow.sweater.front == wide.sweater.front and narrow.sweater.back == wide.sweater.back
  expect narrow.reading(:neck_width).knitted == 157 and wide.reading(:neck_width).knitted == 157
}
