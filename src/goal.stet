// A row that's wanted, in a form that's quick to cost over many different rows that it could be
// painted on. Those are given as the keys of their cells.

import ./cell { Cell, blank, text_size }
import ./costs { Cost, erase_cost, most_spaces }
import ./erasing { is_erasable, skip_size }
import ./paths { Offset }
import ./runs { blank_key, key_of }
import ./style { change_size, plain }

// From column `used` on, the row can be erased at once.
pub type Goal { pub readonly keys: List<u64>, sizes: List<CellSize>, used: Size }
  claim @sizes.size == @keys.size, @used <= @keys.size

// The bytes of a cell's text, and of changing to its style where that began. `style` is the key of
// a blank in that style.
data CellSize { text: Cost, styling: Cost, style: u64, is_erasable: Bool }

pub fn Goal.new(cells: [Cell], erases_in_color: Bool) -> Goal {
  claim never panics
  claim result.keys.size == cells.size

  var pen = plain, style = blank_key, styling: Cost = 0
  sizes = cells.map(cell => {
    if cell.style != pen {
      (pen, style, styling) = (cell.style, key_of(blank(cell.style)), change_size(pen, cell.style))
    }

    CellSize {
      text: text_size(cell),
      styling,
      style,
      is_erasable: is_erasable(cell, erases_in_color),
    }
  })

  var used = cells.size
  while used > 0 and sizes[used - 1].is_erasable and cells[used - 1] == cells[cells.size - 1] {
    used -= 1
  }

  Goal { keys: cells.map(key_of), sizes, used }
}

pub fn Goal.part(self, start: Size, end: Size) -> Goal {
  require start <= end <= @keys.size
  claim result.keys.size == end - start

  used = @used.clamp(start, end) - start
  Goal { keys: copy @keys[start..end], sizes: copy @sizes[start..end], used }
}

// Returns the cost of painting each cell over the old one that's an offset to its right, or over a
// blank one if there's none. That includes getting there from the last one that's painted.
pub fn Goal.costs_over(self, shown: [u64], offset: Offset) -> List<Cost> {
  claim never panics
  claim result.size == @keys.size

  var costs = List<Cost>.filled(@keys.size, 0), gap = 0, pen = blank_key
  var blanking: Cost = 0  // What the run of blanks that x is in has cost so far.
  for x, size in @sizes {
    if size.style != pen or not size.is_erasable { blanking = 0 }
    if @keys[x] == (shown.get(x + offset) else blank_key) {
      gap += 1
      continue
    }

    styling = if size.style == pen { 0 } else { size.styling }
    if x >= @used {
      costs[@keys.size - 1] = styling.saturating_add(skip_size(gap) + erase_cost)
      break
    }

    var cost = size.text.saturating_add(skip_size(gap))
    if size.is_erasable {
      cost = min(cost, most_spaces - blanking)
      blanking += cost
    }

    costs[x] = cost.saturating_add(styling)
    (gap, pen) = (0, size.style)
  }

  costs
}
