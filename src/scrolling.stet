// Plans which rows to delete and insert, so that those that scrolled needn't be written again.
//
// Costs are estimates, and a bad plan can only make an update longer, since the rows are compared
// again after it's carried out.

import ./bands { Band }
import ./chains { Chains, Link, are_within, shifts_to }
import ./costs { Cost, lone_shift_cost, next_row_cost }
import ./grid { Grid }
import ./matching { matching_sources }
import ./offsets { guess }
import ./paths { is_increasing, lanes_for, line_up }
import ./row { Row }
import ./row_hashes { RowHashes }
import ./shift { Offset, Shift, all_fit }
import ./style { plain }

// What it would cost to paint each row, at each offset that's worth trying.
pub type Scrolls {
  pub readonly height: Size,
  offsets: List<Offset>,
  costs: List<List<Cost>>,
  afresh: List<Cost>,
  only_band: Band?,

  // If whole rows moved by other offsets too, this has the ones that are worth trying in each row.
  links: List<List<Link>>? = none,
}
  claim is_increasing(@offsets), @offsets.has(0), @costs.size == @offsets.size
  claim @afresh.size == @height, every lane in @costs { lane.size == @height }
  claim if @only_band is some(band) { band.offset != 0 }
  claim if @links is some(rows) {
    rows.size == @height and every links in rows { are_within(links, @height) }
  }

// Returns none if no row seems to have moved.
pub fn Scrolls.find(before: Grid, after: Grid, erases_in_color: Bool) -> Scrolls? {
  require before.width == after.width, before.height() == after.height()
  claim never panics
  claim if result is some(scrolls) { scrolls.height == after.height() }

  (old_hashes, new_hashes) = (RowHashes.of(before), RowHashes.of(after))
  guesses = guess(before, after, old_hashes, new_hashes, erases_in_color)
  if guesses.offsets.is_empty() { return none }
  offsets = lanes_for(guesses.offsets)
  empty = Row.new(after.width)
  var pen = plain
  afresh = List<Cost>.filled_by(
    after.height(),
    y => next_row_cost(empty.cells, after.cells(y), erases_in_color, edit pen),
  )
  costs = offsets.map(offset => row_costs(before, after, offset, afresh, erases_in_color))
  var scrolls = Scrolls {
    height: after.height(),
    offsets,
    costs,
    afresh,
    only_band: if guesses.bands.size == 1 { guesses.bands[0] } else { none },
  }

  sources = matching_sources(old_hashes.rows, new_hashes.rows, afresh, after.width)
  if not scrolls.has_offsets_of(sources) {
    scrolls.links = scrolls.links_around(sources, before, after, erases_in_color)
  }

  scrolls
}

fn Scrolls.has_offsets_of(self, sources: [Size?]) -> Bool {
  for y, source in sources {
    if source is some(row) and not @offsets.has(row - y) { return false }
  }

  true
}

// Links each row to its source, and to the rows at each of the offsets. One that has no source may
// still be cheap to paint if it moves with the band above or below it, so those are tried too.
fn Scrolls.links_around(
  self,
  sources: [Size?],
  before: Grid,
  after: Grid,
  erases_in_color: Bool,
) -> List<List<Link>> {
  require before.width == after.width, before.height() == after.height()
  proved require sources.size == @height, after.height() == @height
  claim never panics
  claim result.size == @height, every links in result { are_within(links, @height) }

  var below = List<Offset>.filled(@height, 0), next: Offset = 0
  for y, source in reverse sources {
    if source is some(row) { next = row - y }
    below[y] = next
  }

  var rows = List<List<Link>>(), above: Offset = 0, pen = plain
  for y in 0..@height {
    if sources[y] is not none { above = below[y] }
    var links = List<Link>(), guesses: List<Offset> = [above, below[y]]
    guesses.extend(@offsets)
    for offset in lanes_for(guesses) {
      source = y + offset
      if not (0 <= source < @height) { continue }
      cost = if @offsets.find(offset) is some(lane) {
        @costs[lane][y]
      } else {
        next_row_cost(before.cells(source), after.cells(y), erases_in_color, edit pen)
      }

      links.push(Link { source, saving: @afresh[y] - cost })
    }

    rows.push(links)
  }

  rows
}

// Returns the plans that are worth trying, each with its shifts in the order that they're to be
// sent.
pub fn Scrolls.plans(self) -> List<List<Shift>> {
  claim never panics
  claim every plan in result { all_fit(plan, @height) }

  var plans: List<List<Shift>> = [line_up(@offsets, @costs, @afresh, lone_shift_cost).shifts]

  // The estimates may be out, so if one band moved, just scrolling that is tried too.
  if @only_band is some(band) { plans.push_unique(shifts_for(band, @height)) }
  if @links is some(links) {
    plans.push_unique(chain_up(links, List<Cost>.filled(@height, 0)))
  }

  plans.filter(plan => not plan.is_empty())
}

// Returns the best shifts, given that each row saves this much by sliding if it stays where it is.
pub fn Scrolls.plan_around(self, savings: [Cost]) -> List<Shift> {
  require savings.size == @height
  claim never panics
  claim all_fit(result, @height)

  if @links is some(links) { return chain_up(links, savings) }

  // Adding to the other ways of painting a row comes to the same, and no cost goes below 0.
  costs = List.filled_by(@offsets.size, lane => {
    if @offsets[lane] == 0 { @costs[lane] } else { sums(@costs[lane], savings) }
  })

  line_up(@offsets, costs, sums(@afresh, savings), lone_shift_cost).shifts
}

// Returns the shifts of the best chain, given what else each row saves if it stays where it is.
fn chain_up(rows: [List<Link>], savings: [Cost]) -> List<Shift> {
  proved require savings.size == rows.size, every links in rows { are_within(links, rows.size) }
  claim never panics
  claim all_fit(result, rows.size)

  var chains = Chains.new(rows.size)
  for y, links in rows {
    chains.add_row(y, links.map((Link { source, saving }) => {
      Link { source, saving: if source == y { saving.saturating_add(savings[y]) } else { saving } }
    }))
  }

  shifts_to(chains.sources())
}

fn sums(costs: [Cost], others: [Cost]) -> List<Cost> {
  require costs.size == others.size
  claim result.size == costs.size

  List<Cost>.filled_by(costs.size, y => costs[y].saturating_add(others[y]))
}

// The rows at the bottom of the screen needn't be deleted or inserted, as the other shift does
// that.
fn shifts_for(band: Band, height: Size) -> List<Shift> {
  proved require band.offset != 0
  claim every shift in result { shift.fits(height) }

  count = band.offset.abs()
  (upper, lower) = (band.top, band.bottom - count)
  (leaving, entering) = if band.offset > 0 { (upper, lower) } else { (lower, upper) }
  [
    Shift { kind: :delete, at: leaving, count },
    Shift { kind: :insert, at: entering, count },
  ].filter(shift => shift.at + count < height)
}

// Returns the cost of painting each row over the old one that's an offset below it, or its cost
// afresh if there's none.
fn row_costs(
  before: Grid,
  after: Grid,
  offset: Offset,
  afresh: [Cost],
  erases_in_color: Bool,
) -> List<Cost> {
  require before.width == after.width,
    before.height() == after.height(),
    afresh.size == after.height()
  claim never panics
  claim result.size == after.height()

  var pen = plain
  List<Cost>.filled_by(after.height(), y => {
    if not (0 <= y + offset < after.height()) { return afresh[y] }
    next_row_cost(before.cells(y + offset), after.cells(y), erases_in_color, edit pen)
  })
}
