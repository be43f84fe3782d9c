// Plans which rows to delete and insert, so that those that scrolled needn't be written again.
//
// Costs are estimates, and a bad plan can only make an update longer, since the rows are compared
// again after it's carried out.

import ./bands { Band }
import ./costs { Cost, row_cost, shift_cost }
import ./grid { Grid }
import ./offsets { guess }
import ./paths { Offset, Shift, lanes_for, line_up }
import ./row { Row }

// Returns the plans that are worth trying, each with its shifts in the order that they're to be
// sent.
pub fn plans(before: Grid, after: Grid, erases_in_color: Bool) -> List<List<Shift>> {
  require before.width == after.width, before.height() == after.height()
  claim never panics
  claim every plan in result {
    every shift in plan { shift.fits(after.height()) }
  }

  guesses = guess(before, after, erases_in_color)
  if guesses.offsets.is_empty() { return [] }
  offsets = lanes_for(guesses.offsets)
  costs = offsets.map(offset => row_costs(before, after, offset, erases_in_color))
  afresh = row_costs(before, after, after.height(), erases_in_color)
  var plans: List<List<Shift>> = [line_up(offsets, costs, afresh, shift_cost)]

  // The estimates may be out, so if one band moved, just scrolling that is tried too.
  if guesses.only_band is some(band) { plans.push_unique(shifts_for(band, after.height())) }
  plans.filter(plan => not plan.is_empty())
}

// The rows at the bottom of the screen needn't be deleted or inserted, as the other shift does
// that.
fn shifts_for(band: Band, height: Size) -> List<Shift> {
  proved require band.offset != 0
  claim every shift in result { shift.fits(height) }

  count = band.offset.abs()
  (upper, lower) = (band.top, band.bottom - count)
  (leaving, entering) = if band.offset > 0 { (upper, lower) } else { (lower, upper) }
  [
    Shift { kind: :delete, at: leaving, count },
    Shift { kind: :insert, at: entering, count },
  ].filter(shift => shift.at + count < height)
}

// Returns the cost of painting each row over the old one that's an offset below it, or over a blank
// one if there's none.
fn row_costs(before: Grid, after: Grid, offset: Offset, erases_in_color: Bool) -> List<Cost> {
  require before.width == after.width, before.height() == after.height()
  claim never panics
  claim result.size == after.height()

  empty = Row.new(after.width)
  List<Cost>.filled_by(after.height(), y => {
    shown = if 0 <= y + offset < after.height() {
      before.cells(y + offset)
    } else {
      empty.cells[..]
    }

    row_cost(shown, after.cells(y), erases_in_color)
  })
}
