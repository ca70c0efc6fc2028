// How badly a line suits its width.

import ./ruler { Widths }

// A squared strain, in steps of 2^-80, which is far finer than a strain is known. It's a whole
// number so that a total is the same in whatever order its lines are added, and ties stay ties.
pub type Badness = i128

// More than any total.
pub const unbearable: Badness = i128.max_value() / 2

// Stretching to twice the natural width is as bad as giving up half of the room that can be given
// up. The 1s keep a line that has no width, or no such room, from dividing by zero.
pub fn badness(widths: Widths, width: Int) -> Badness {
  if widths.natural <= width { return squared_strain(widths.natural + 1, width + 1) }
  squared_strain(width - widths.least + 1, widths.natural - widths.least + 1)
}

// The larger is always on top, since a ratio's logarithm and its inverse's may be rounded apart.
fn squared_strain(smaller: Int, larger: Int) -> Badness {
  require 0 < smaller <= larger

  strain = (F64(larger) / F64(smaller)).ln()

  // A float only converts to an Int, so the steps are counted in two halves.
  half = 1 << 40
  coarse = strain * strain * F64(half)
  high = coarse.to_int() else panic("a strain is under 44")
  low = ((coarse - F64(high)) * F64(half)).to_int() else panic("what's left is under 1")
  i128(high) * half + low
}
