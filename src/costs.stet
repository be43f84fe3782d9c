// Estimates of how many bytes the parts of an update take, for planning moves.

import ./cell { Cell, blank, is_guarded, is_vowel_sign, may_join_left, text_size }
import ./erasing { is_erasable, skip_size }
import ./row { left_of }
import ./style { Style, change_size, plain }

// Sums of costs saturate, since an estimate that's too large for an Int is no better than the
// largest.
pub type Cost = Int where it >= 0

// These are the typical bytes of a shift, with the cursor's move to it. One of a few shifts of rows
// needs a move to its row, but among many, each is usually just a line feed or two from the last. A
// slide needs a move to its column too.
pub const lone_shift_cost = 7
pub const chained_shift_cost = 5
pub const slide_cost = 8

// These are the typical bytes of a move to the next row, and of erasing to a row's end.
const row_start_cost = 3
pub const erase_cost = 3

// A move along the row, as is needed after a guarded cell.
const move_cost = 4

// A longer run of blanks is erased and moved over, which takes as many bytes as these would.
pub const most_spaces = 10

// Estimates the bytes that it takes to turn one row into another, and leaves the pen as that would.
pub fn row_cost(shown: [Cell], wanted: [Cell], erases_in_color: Bool, edit pen: Style) -> Cost {
  require shown.size == wanted.size
  claim never panics

  nothing = if wanted.last() is some(last) and is_erasable(last, erases_in_color) {
    last
  } else {
    blank(plain)
  }

  used = if wanted.find_last_where(cell => cell != nothing) is some(last) { last + 1 } else { 0 }
  var cost = 0, gap = 0, blanks = 0
  for x, cell in wanted[..used] {
    if cell == shown[x] {
      gap += 1
      continue
    }

    is_in_run = gap == 0 and cell.style == pen and is_erasable(cell, erases_in_color)
    blanks = if is_in_run { blanks + 1 } else { 0 }
    if blanks < most_spaces {
      cost = cost.saturating_add(skip_size(gap) + change_size(pen, cell.style) + text_size(cell))
      if is_guarded(cell) { cost = cost.saturating_add(guard_cost(x, wanted)) }
      (gap, pen) = (0, cell.style)
    }
  }

  if shown[used..] != wanted[used..] {
    cost = cost.saturating_add(change_size(pen, nothing.style) + erase_cost)
    pen = nothing.style
  }

  if cost == 0 { 0 } else { cost.saturating_add(row_start_cost) }
}

// A guarded cell is blanked first, and may need the one on its left to be written again.
fn guard_cost(x: Size, row: [Cell]) -> Int {
  require x < row.size

  cell = row[x]
  mends = may_join_left(cell)
    and not is_vowel_sign(cell)
    and left_of(x, row) is some(left)
    and not may_join_left(row[left])
  2 * Int(cell.width) + move_cost + if mends { move_cost + 1 } else { 0 }
}

// Returns the sum of the first n costs, for each n.
pub fn running_totals(costs: [Cost]) -> List<Cost> {
  claim result.size == costs.size + 1

  var totals: List<Cost> = [0]
  for at, cost in costs { totals.push(totals[at].saturating_add(cost)) }
  totals
}
