// Converts between lengths, which are in millimeters, and whole stitches and rows.
import json { Json }

pub type Tenths = Decimal(1)
pub type StitchDensity = Tenths where 10 <= it <= 70, "Enter 10 to 70 stitches."
pub type RowDensity = Tenths where 14 <= it <= 100, "Enter 14 to 100 rows."

// Both densities are counted over 10 cm, so their tenths are the count in a meter.
pub data Gauge { stitches: StitchDensity, rows: RowDensity }
pub Gauge is Json

// A number of stitches or rows, and a row's place above or below another. No design comes near
// these limits, which are only there to show that the arithmetic on them can't overflow.
pub const max_count = 9999
pub type Count = Int where 0 <= it <= max_count
pub type Level = Int where -max_count <= it <= max_count

// It's in millimeters.
pub type Length = Int where 0 <= it <= 9999

const meter = 1000

// Divides to the nearest whole number. A half rounds up.
fn divide_rounding(amount: Int, divisor: Int) -> Int {
  require divisor > 0
  claim -divisor < 2 * (result * divisor - amount) <= divisor

  (2 * amount + divisor).floor_div(2 * divisor)
}

pub fn Gauge.rows_in(self, length: Length) -> Count {
  claim never panics

  // The answer is never more than half a row out, and a half rounds up.
  claim -meter < 2 * (result * meter - length * @rows.units) <= meter

  divide_rounding(length * @rows.units, meter)
}

// How many stitches a panel of this width has on each side of its center stitch. A seam takes half
// of each edge stitch, so a panel that reaches 10 needles each way has 21 stitches and shows 20.
pub fn Gauge.reach_for(self, width: Length) -> Count {
  claim never panics

  // The answer is never more than half a stitch out on each side.
  claim (2 * result * meter - width * @stitches.units).abs() <= meter

  divide_rounding(width * @stitches.units, 2 * meter)
}

// The reach of a front and a back that together go round this girth.
pub fn Gauge.reach_around(self, girth: Length) -> Count {
  claim never panics
  claim (4 * result * meter - girth * @stitches.units).abs() <= 2 * meter

  divide_rounding(girth * @stitches.units, 4 * meter)
}

pub fn Gauge.width_of(self, stitches: Int) -> Int {
  // The answer is never more than half a millimeter out.
  claim 2 * (result * @stitches.units - stitches * meter).abs() <= @stitches.units

  divide_rounding(stitches * meter, @stitches.units)
}

pub fn Gauge.height_of(self, rows: Int) -> Int {
  claim 2 * (result * @rows.units - rows * meter).abs() <= @rows.units

  divide_rounding(rows * meter, @rows.units)
}

// A length that's rounded to stitches or rows and measured again is out by no more than this.
pub proof fn measures_back(gauge: Gauge, length: Length) {
  claim (gauge.width_of(2 * gauge.reach_for(length)) - length).abs() <= gauge.width_of(1)
  claim (gauge.height_of(gauge.rows_in(length)) - length).abs() <= (gauge.height_of(1) + 1) / 2
}
