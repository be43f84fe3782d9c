// Plans which rows to delete and insert, so that those that scrolled needn't be written again.
//
// It's too slow to cost every new row over every old one, so three searches of the rows' hashes
// first say which offsets are worth it.
// - Votes (offsets.stet) find rows of which only a part moved, but mislead where rows are alike.
// - Bands (bands.stet) find whole rows however alike they are, but at only a few offsets.
// - Matching (matching.stet) finds whole rows at any number of offsets, as in a filtered list.
//
// Each row is costed at those offsets (choices.stet), and the shifts are chosen in one of two ways.
// - A path (paths.stet) takes time with the square of the number of offsets, so it's only given
//   those of the votes and the bands. That's enough for most frames.
// - A chain (chains.stet) takes any number, so it's used if the matching found others. It expects
//   many shifts close together, and so takes each to cost less.
//
// Costs are estimates, and a bad plan can only make an update longer, since the rows are compared
// again after it's carried out.

import ./bands { Band }
import ./chains { Chains, Link, shifts_to }
import ./choices { Choice, Choices, are_on_screen, choices_for, costs_afresh }
import ./costs { Cost, lone_shift_cost }
import ./grid { Grid }
import ./matching { matching_sources }
import ./offsets { guess }
import ./paths { is_increasing, lanes_for, line_up }
import ./row_hashes { RowHashes }
import ./shift { Offset, Shift, all_fit }

// What the searches found for two frames.
pub type Scrolls {
  rows: List<Choices>,
  offsets: List<Offset>,  // Those of the votes and the bands, and 0.
  has_other_offsets: Bool,
  bands: List<Band>,
}
  claim are_on_screen(@rows), is_increasing(@offsets), @offsets.has(0)
  claim every band in @bands { band.offset != 0 }

pub fn Scrolls.height(self) -> Size { @rows.size }

// Returns none if no row seems to have moved.
pub fn Scrolls.find(before: Grid, after: Grid, erases_in_color: Bool) -> Scrolls? {
  require before.width == after.width, before.height() == after.height()
  claim never panics
  claim if result is some(scrolls) { scrolls.height() == after.height() }

  (old_hashes, new_hashes) = (RowHashes.of(before), RowHashes.of(after))
  guesses = guess(before, after, old_hashes, new_hashes, erases_in_color)
  if guesses.offsets.is_empty() { return none }

  offsets = lanes_for(guesses.offsets)
  afresh = costs_afresh(after, erases_in_color)
  matches = matching_sources(old_hashes.rows, new_hashes.rows, afresh, after.width)
  Scrolls {
    rows: choices_for(before, after, afresh, offsets, matches, erases_in_color),
    has_other_offsets: not are_all_at(matches, offsets),
    offsets,
    bands: guesses.bands,
  }
}

fn are_all_at(matches: [Size?], offsets: [Offset]) -> Bool {
  for y, source in matches {
    if source is some(row) and not offsets.has(row - y) { return false }
  }

  true
}

// Returns every plan that may be the best, for the caller to paint and measure, since the estimates
// may be out. Each has its shifts in the order that they're to be sent.
pub fn Scrolls.plans(self) -> List<List<Shift>> {
  claim never panics
  claim every plan in result { all_fit(plan, @height()) }

  var plans: List<List<Shift>> = [by_path(@rows, @offsets)]
  if @bands is [only_band] { plans.push_unique(by_band(only_band, @height())) }
  if @has_other_offsets { plans.push_unique(by_chain(@rows)) }
  plans.filter(plan => not plan.is_empty())
}

// Returns the best shifts, given that each row saves this much by sliding if it stays where it is.
// Each plan would need a search for slides, so there's just one, by the way that has every offset.
pub fn Scrolls.plan_around(self, savings: [Cost]) -> List<Shift> {
  require savings.size == @height()
  claim never panics
  claim all_fit(result, @height())

  rows = List.filled_by(@height(), y => @rows[y].with_cost_of_moving(y, savings[y]))
  if @has_other_offsets { by_chain(rows) } else { by_path(rows, @offsets) }
}

// A row that has no old one at an offset costs as much there as it does afresh.
fn by_path(rows: [Choices], offsets: [Offset]) -> List<Shift> {
  proved require is_increasing(offsets), offsets.has(0)
  claim never panics
  claim all_fit(result, rows.size)

  afresh = rows.map(row => row.afresh)
  var costs = List<List<Cost>>.filled(offsets.size, afresh)
  for y, row in rows {
    for Choice { source, cost } in row.over {
      if offsets.find(source - y) is some(lane) { costs[lane][y] = cost }
    }
  }

  line_up(offsets, costs, afresh, lone_shift_cost).shifts
}

fn by_chain(rows: [Choices]) -> List<Shift> {
  proved require are_on_screen(rows)
  claim never panics
  claim all_fit(result, rows.size)

  var chains = Chains.new(rows.size)
  for y, Choices { afresh, over } in rows {
    chains.add_row(y, over.map(choice => Link {
      source: choice.source,
      saving: afresh - choice.cost,
    }))
  }

  shifts_to(chains.sources())
}

// Scrolls just the band. The rows at the bottom of the screen needn't be deleted or inserted, as
// the other shift does that.
fn by_band(band: Band, height: Size) -> List<Shift> {
  proved require band.offset != 0
  claim every shift in result { shift.fits(height) }

  count = band.offset.abs()
  (upper, lower) = (band.top, band.bottom - count)
  (leaving, entering) = if band.offset > 0 { (upper, lower) } else { (lower, upper) }
  [
    Shift { kind: :delete, at: leaving, count },
    Shift { kind: :insert, at: entering, count },
  ].filter(shift => shift.at + count < height)
}
