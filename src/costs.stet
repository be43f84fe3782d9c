// Estimates of how many bytes the parts of an update take, for planning scrolls.

import ./cell { Cell, blank, text_size }
import ./erasing { skip_size }
import ./style { change_size, plain }

// These are typical sizes in bytes, and each includes a cursor move. Their sums saturate, since an
// estimate that's too large for an Int is no better than the largest.
pub const shift_cost = 7
const row_start_cost = 3
const erase_cost = 3

pub type Cost = Int where it >= 0

// Estimates the bytes that it takes to turn one row into another.
pub fn row_cost(shown: [Cell], wanted: [Cell]) -> Cost {
  require shown.size == wanted.size
  claim never panics

  nothing = blank(plain)
  used = if wanted.find_last_where(cell => cell != nothing) is some(last) { last + 1 } else { 0 }
  var cost = if shown[used..] == wanted[used..] { 0 } else { erase_cost }
  var gap = 0, pen = plain
  for x, cell in wanted[..used] {
    if cell == shown[x] {
      gap += 1
    } else {
      cost = cost.saturating_add(skip_size(gap) + change_size(pen, cell.style) + text_size(cell))
      (gap, pen) = (0, cell.style)
    }
  }

  if cost == 0 { 0 } else { cost.saturating_add(row_start_cost) }
}
