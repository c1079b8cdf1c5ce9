// The design that's being worked on, and the size that's on show.
import ./rules/design { Design }
import ./rules/report { Report }
import ./rules/sizes { BodySize }

pub var design = Design {}
var chosen_size = BodySize.l

pub live reports = @design.sizes().map(size => Report(@design, size))

// If the range leaves out the chosen size, the nearest one stands in for it.
pub live report = @reports[(Int(@chosen_size) - Int(@design.smallest)).clamp(0, @reports.size - 1)]

pub fn show_size(size: BodySize) { @chosen_size = size }

pub fn change(make_change: fn(edit Design)) {
  var changed = @design
  make_change(edit changed)
  @design = changed
}
