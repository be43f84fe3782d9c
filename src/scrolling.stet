// Plans which rows to delete and insert, so that those that scrolled needn't be written again.
//
// Costs are estimates, and a bad plan can only make an update longer, since the rows are compared
// again after it's carried out.

import ./bands { Band }
import ./costs { Cost, row_cost, shift_cost }
import ./grid { Grid }
import ./offsets { guess }
import ./paths { Offset, Shift, all_fit, is_increasing, lanes_for, line_up }
import ./row { Row }

// What it would cost to paint each row, at each offset that's worth trying.
pub type Scrolls {
  pub readonly height: Size,
  offsets: List<Offset>,
  costs: List<List<Cost>>,
  afresh: List<Cost>,
  only_band: Band?,
}
  claim is_increasing(@offsets), @offsets.has(0), @costs.size == @offsets.size
  claim @afresh.size == @height, every lane in @costs { lane.size == @height }
  claim if @only_band is some(band) { band.offset != 0 }

// Returns none if no row seems to have moved.
pub fn Scrolls.find(before: Grid, after: Grid, erases_in_color: Bool) -> Scrolls? {
  require before.width == after.width, before.height() == after.height()
  claim never panics
  claim if result is some(scrolls) { scrolls.height == after.height() }

  guesses = guess(before, after, erases_in_color)
  if guesses.offsets.is_empty() { return none }
  offsets = lanes_for(guesses.offsets)
  empty = Row.new(after.width)
  afresh = List<Cost>.filled_by(
    after.height(),
    y => row_cost(empty.cells, after.cells(y), erases_in_color),
  )
  costs = offsets.map(offset => row_costs(before, after, offset, afresh, erases_in_color))
  Scrolls { height: after.height(), offsets, costs, afresh, only_band: guesses.only_band }
}

// Returns the plans that are worth trying, each with its shifts in the order that they're to be
// sent.
pub fn Scrolls.plans(self) -> List<List<Shift>> {
  claim never panics
  claim every plan in result { all_fit(plan, @height) }

  var plans: List<List<Shift>> = [line_up(@offsets, @costs, @afresh, shift_cost).shifts]

  // The estimates may be out, so if one band moved, just scrolling that is tried too.
  if @only_band is some(band) { plans.push_unique(shifts_for(band, @height)) }
  plans.filter(plan => not plan.is_empty())
}

// Returns the best shifts, given that each row saves this much by sliding if it stays where it is.
pub fn Scrolls.plan_around(self, savings: [Cost]) -> List<Shift> {
  require savings.size == @height
  claim never panics
  claim all_fit(result, @height)

  // Adding to the other ways of painting a row comes to the same, and no cost goes below 0.
  costs = List.filled_by(@offsets.size, lane => {
    if @offsets[lane] == 0 { @costs[lane] } else { sums(@costs[lane], savings) }
  })

  line_up(@offsets, costs, sums(@afresh, savings), shift_cost).shifts
}

fn sums(costs: [Cost], others: [Cost]) -> List<Cost> {
  require costs.size == others.size
  claim result.size == costs.size

  List<Cost>.filled_by(costs.size, y => costs[y].saturating_add(others[y]))
}

// The rows at the bottom of the screen needn't be deleted or inserted, as the other shift does
// that.
fn shifts_for(band: Band, height: Size) -> List<Shift> {
  proved require band.offset != 0
  claim every shift in result { shift.fits(height) }

  count = band.offset.abs()
  (upper, lower) = (band.top, band.bottom - count)
  (leaving, entering) = if band.offset > 0 { (upper, lower) } else { (lower, upper) }
  [
    Shift { kind: :delete, at: leaving, count },
    Shift { kind: :insert, at: entering, count },
  ].filter(shift => shift.at + count < height)
}

// Returns the cost of painting each row over the old one that's an offset below it, or its cost
// afresh if there's none.
fn row_costs(
  before: Grid,
  after: Grid,
  offset: Offset,
  afresh: [Cost],
  erases_in_color: Bool,
) -> List<Cost> {
  require before.width == after.width,
    before.height() == after.height(),
    afresh.size == after.height()
  claim never panics
  claim result.size == after.height()

  List<Cost>.filled_by(after.height(), y => {
    if not (0 <= y + offset < after.height()) { return afresh[y] }
    row_cost(before.cells(y + offset), after.cells(y), erases_in_color)
  })
}
