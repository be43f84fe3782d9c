// A row that's wanted, in a form that's quick to cost over many different rows that it could be
// painted on. Those are given as the keys of their cells.

import ./cell { Cell, text_size }
import ./costs { Cost, erase_cost, most_spaces, running_totals }
import ./erasing { is_erasable, skip_size }
import ./runs { blank_key, key_of }
import ./shift { Offset }
import ./style { change_size, plain }
import ./styling { StyleKey, Styling, plain_key, with_stylings }

// From column `used` on, the row can be erased at once.
pub type Goal {
  pub readonly keys: List<u64>,
  pub readonly stylings: List<Styling>,
  sizes: List<CellSize>,
  used: Size,
}
  claim @stylings.size == @keys.size, @sizes.size == @keys.size, @used <= @keys.size

data CellSize { text: Cost, is_erasable: Bool }

pub fn Goal.new(cells: [Cell], erases_in_color: Bool) -> Goal {
  claim never panics
  claim result.keys.size == cells.size

  var pen = plain, styling = Styling { key: plain_key, cost: 0 }
  stylings = cells.map(cell => {
    if cell.style != pen {
      styling = Styling { key: StyleKey.of(cell.style), cost: change_size(pen, cell.style) }
      pen = cell.style
    }

    styling
  })

  sizes = cells.map(cell => CellSize {
    text: text_size(cell),
    is_erasable: is_erasable(cell, erases_in_color),
  })

  var used = cells.size
  while used > 0 and sizes[used - 1].is_erasable and cells[used - 1] == cells[cells.size - 1] {
    used -= 1
  }

  Goal { keys: cells.map(key_of), stylings, sizes, used }
}

pub fn Goal.part(self, start: Size, end: Size) -> Goal {
  require start <= end <= @keys.size
  claim result.keys.size == end - start

  used = @used.clamp(start, end) - start
  Goal {
    keys: copy @keys[start..end],
    stylings: copy @stylings[start..end],
    sizes: copy @sizes[start..end],
    used,
  }
}

// Returns the cost of painting each cell over the old one that's an offset to its right, or over a
// blank one if there's none. That includes getting there from the last one that's painted, but
// not its styling.
pub fn Goal.costs_over(self, shown: [u64], offset: Offset) -> List<Cost> {
  claim never panics
  claim result.size == @keys.size

  // An erasure is counted at the last cell, which a slide anywhere may leave wrong.
  var (costs, erasure) = @estimate(x => shown.get(x + offset) else blank_key)
  if erasure is some(Erasure { cost, .. }) { costs[@keys.size - 1] = cost }
  costs
}

// Does the same for a row that's all blank, as inserted cells are.
pub fn Goal.costs_afresh(self) -> List<Cost> {
  claim never panics
  claim result.size == @keys.size

  // An erasure is counted where it starts, for an insert that reaches that far.
  var (costs, erasure) = @estimate(_ => blank_key)
  if erasure is some(Erasure { start, cost }) { costs[start] = cost }
  costs
}

// Erasing the rest of the row, with the move to where that starts.
data Erasure { start: Size, cost: Cost }

// Returns the cost of writing each cell before `used`, and the erasure that's needed after those.
fn Goal.estimate(self, shown_at: pure fn(Size) -> u64) -> (List<Cost>, Erasure?) {
  claim result.0.size == @keys.size, if result.1 is some(erasure) { erasure.start < @keys.size }

  var costs = List<Cost>.filled(@keys.size, 0), gap = 0, blanks = BlankRun { key: plain_key }
  for x, size in @sizes {
    key = @stylings[x].key
    if key != blanks.key or not size.is_erasable { blanks = BlankRun { key } }
    if @keys[x] == shown_at(x) {
      gap += 1
      continue
    }

    if x >= @used {
      return (costs, Erasure { start: x, cost: skip_size(gap) + erase_cost })
    }

    costs[x] = size.text.saturating_add(skip_size(gap))
    if size.is_erasable { blanks.limit(edit costs, x) }
    gap = 0
  }

  (costs, none)
}

// A run of erasable blanks in one style, what it has cost so far, and its last cell that's painted.
type BlankRun { key: StyleKey, cost: Cost = 0, last: Size = 0 } where cost <= most_spaces

// Adds the blank at x to the run, and keeps the run's cost down to that of erasing it.
fn BlankRun.limit(edit self, edit costs: [Cost], x: Size) {
  proved require @last <= x < costs.size
  claim @last == x

  if @cost < most_spaces {
    costs[x] = min(costs[x], most_spaces - @cost)
    @cost += costs[x]
  } else {
    // The run's last blank is never free, or a slide into the middle of it would seem to be.
    costs[x] = replace(edit costs[@last], 0)
  }

  @last = x
}

// Returns the cost of painting the columns from `start` on, if they show cells with these keys.
// `row` has the keys that the whole row shows otherwise.
pub fn Goal.part_cost(self, row: [u64], start: Size, shown: [u64]) -> Cost {
  require row.size == @keys.size, start + shown.size <= @keys.size
  claim never panics

  end = start + shown.size
  part = @part(start, end)
  costs = part.costs_over(shown, 0)
  first = costs.find_where(cost => cost > 0) else return 0

  // The pen isn't reset between rows, and the row above is taken to be like this one.
  last = @last_change(row, 0, start) else @last_change(row, end, row.size) else start + first
  running_totals(with_stylings(costs, part.stylings, @stylings[last].key))[costs.size]
}

fn Goal.last_change(self, row: [u64], start: Size, end: Size) -> Size? {
  require row.size == @keys.size, end <= row.size
  claim if result is some(x) { x < end }

  for x in reverse start..end {
    if row[x] != @keys[x] { return x }
  }

  none
}
