// A row that's wanted, in a form that's quick to cost over many different rows that it could be
// painted on. Those are given as the keys of their cells.

import ./cell { Cell, text_size }
import ./costs { Cost, erase_cost, most_spaces }
import ./erasing { is_erasable, skip_size }
import ./paths { Offset }
import ./runs { blank_key, key_of }
import ./style { change_size, plain }

// From column `used` on, the row can be erased at once.
pub type Goal { pub readonly keys: List<u64>, sizes: List<CellSize>, used: Size }
  claim @sizes.size == @keys.size, @used <= @keys.size

// The bytes of a cell's text, and of changing to its style from that of the cell before.
data CellSize { text: Cost, style: Cost, is_erasable: Bool }

pub fn Goal.new(cells: [Cell], erases_in_color: Bool) -> Goal {
  claim never panics
  claim result.keys.size == cells.size

  sizes = List.filled_by(cells.size, x => CellSize {
    text: text_size(cells[x]),
    style: change_size(if x > 0 { cells[x - 1].style } else { plain }, cells[x].style),
    is_erasable: is_erasable(cells[x], erases_in_color),
  })

  var used = cells.size
  while used > 0 and sizes[used - 1].is_erasable and cells[used - 1] == cells[cells.size - 1] {
    used -= 1
  }

  Goal { keys: cells.map(key_of), sizes, used }
}

pub fn Goal.part(self, start: Size, end: Size) -> Goal {
  require start <= end <= @keys.size
  claim result.keys.size == end - start

  used = @used.clamp(start, end) - start
  Goal { keys: copy @keys[start..end], sizes: copy @sizes[start..end], used }
}

// Returns the cost of painting each cell over the old one that's an offset to its right, or over a
// blank one if there's none. That includes getting there from the last one that's painted.
pub fn Goal.costs_over(self, shown: [u64], offset: Offset) -> List<Cost> {
  claim never panics
  claim result.size == @keys.size

  var costs = List<Cost>.filled(@keys.size, 0), gap = 0, styling: Cost = 0
  var blanking: Cost = 0  // What the run of blanks that x is in has cost so far.
  for x, size in @sizes {
    if size.style > 0 { styling = size.style }
    if size.style > 0 or not size.is_erasable { blanking = 0 }
    if @keys[x] == (shown.get(x + offset) else blank_key) {
      gap += 1
      continue
    }

    if x >= @used {
      costs[@keys.size - 1] = skip_size(gap) + erase_cost
      break
    }

    var cost = size.text.saturating_add(skip_size(gap))
    if size.is_erasable {
      cost = min(cost, most_spaces - blanking)
      blanking += cost
    }

    costs[x] = cost.saturating_add(styling)
    (gap, styling) = (0, 0)
  }

  costs
}
