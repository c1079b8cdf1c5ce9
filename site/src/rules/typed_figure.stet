// Reads a figure that's typed or pasted, for a rib's depth or a cell of the buyer's spec.
import ./gauge { Tenths }

// A figure is in centimeters, with one decimal at most, after a point or a comma.
pub fn read_figure(text: Str) -> Tenths? {
  claim never panics

  written = text.trim().replace(",", ".")
  (whole, decimal) = written.cut('.')
  tenth = decimal else "0"
  if written.is_empty() or tenth.size != 1 { return none }
  Tenths.units(try "{whole}{tenth}".parse_digits(10))
}
