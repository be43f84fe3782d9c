// A row that's wanted, in a form that's quick to cost over many different rows that it could be
// painted on. Those are given as the keys of their cells.

import ./cell { Cell, text_size }
import ./costs { Cost, erase_cost, most_spaces, running_totals }
import ./erasing { is_erasable, skip_size }
import ./runs { blank_key, key_of }
import ./shift { Offset }
import ./style { change_size, plain }
import ./styling { StyleKey, Styling, plain_key, with_stylings }

// From column `used` on, the row can be erased at once.
pub type Goal {
  pub readonly keys: List<u64>,
  pub readonly stylings: List<Styling>,
  sizes: List<CellSize>,
  used: Size,
}
  claim @stylings.size == @keys.size, @sizes.size == @keys.size, @used <= @keys.size

data CellSize { text: Cost, is_erasable: Bool }

pub fn Goal.new(cells: [Cell], erases_in_color: Bool) -> Goal {
  claim never panics
  claim result.keys.size == cells.size

  var pen = plain, styling = Styling { key: plain_key, cost: 0 }
  stylings = cells.map(cell => {
    if cell.style != pen {
      styling = Styling { key: StyleKey.of(cell.style), cost: change_size(pen, cell.style) }
      pen = cell.style
    }

    styling
  })

  sizes = cells.map(cell => CellSize {
    text: text_size(cell),
    is_erasable: is_erasable(cell, erases_in_color),
  })

  var used = cells.size
  while used > 0 and sizes[used - 1].is_erasable and cells[used - 1] == cells[cells.size - 1] {
    used -= 1
  }

  Goal { keys: cells.map(key_of), stylings, sizes, used }
}

pub fn Goal.part(self, start: Size, end: Size) -> Goal {
  require start <= end <= @keys.size
  claim result.keys.size == end - start

  used = @used.clamp(start, end) - start
  Goal {
    keys: copy @keys[start..end],
    stylings: copy @stylings[start..end],
    sizes: copy @sizes[start..end],
    used,
  }
}

// Returns the cost of painting each cell over the old one that's an offset to its right, or over a
// blank one if there's none. That includes getting there from the last one that's painted, but
// not its styling.
pub fn Goal.costs_over(self, shown: [u64], offset: Offset) -> List<Cost> {
  claim never panics
  claim result.size == @keys.size

  var costs = List<Cost>.filled(@keys.size, 0), gap = 0, pen_key = plain_key, last = 0
  var blanking: Cost = 0  // What the run of blanks that x is in has cost so far.
  for x, size in @sizes {
    if @stylings[x].key != pen_key or not size.is_erasable { blanking = 0 }
    if @keys[x] == (shown.get(x + offset) else blank_key) {
      gap += 1
      continue
    }

    // The erasure is counted at the last cell, which a slide anywhere may leave wrong. On a row
    // that's all new, it's counted where it starts, for an insert that reaches that far.
    if x >= @used {
      costs[if shown.is_empty() { x } else { @keys.size - 1 }] = skip_size(gap) + erase_cost
      break
    }

    var cost = size.text.saturating_add(skip_size(gap))
    if size.is_erasable {
      cost = min(cost, most_spaces - blanking)
      blanking += cost

      // The run's last blank is never free, or a slide into the middle of it would seem to be.
      if cost == 0 { (cost, costs[last]) = (costs[last], 0) }
    }

    costs[x] = cost
    (gap, pen_key, last) = (0, @stylings[x].key, x)
  }

  costs
}

// Returns the cost of painting the columns from `start` on, if they show cells with these keys.
// `row` has the keys that the whole row shows otherwise.
pub fn Goal.part_cost(self, row: [u64], start: Size, shown: [u64]) -> Cost {
  require row.size == @keys.size, start + shown.size <= @keys.size
  claim never panics

  end = start + shown.size
  part = @part(start, end)
  costs = part.costs_over(shown, 0)
  first = costs.find_where(cost => cost > 0) else return 0

  // The pen isn't reset between rows, and the row above is taken to be like this one.
  last = @last_change(row, 0, start) else @last_change(row, end, row.size) else start + first
  running_totals(with_stylings(costs, part.stylings, @stylings[last].key))[costs.size]
}

fn Goal.last_change(self, row: [u64], start: Size, end: Size) -> Size? {
  require row.size == @keys.size, end <= row.size
  claim if result is some(x) { x < end }

  for x in reverse start..end {
    if row[x] != @keys[x] { return x }
  }

  none
}
