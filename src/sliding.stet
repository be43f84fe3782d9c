// Plans which cells of a row to delete and insert, so that those that moved sideways needn't be
// written again. Such a shift within a row is called a slide.

import ./cell { Cell, blank, has_disputed_width }
import ./costs { Cost, column_costs, running_totals, shift_cost }
import ./paths { Offset, Shift, lanes_for, line_up }
import ./runs { key_of, moved_runs, shortest_run }
import ./style { plain }

// Each offset costs a comparison of the two rows.
const max_offsets = 6

// Returns the slides that are worth making, in the order that they're to be sent.
pub fn plan_slides(shown: [Cell], wanted: [Cell], erases_in_color: Bool) -> List<Shift> {
  require shown.size == wanted.size
  claim never panics

  if shown == wanted { return [] }

  // Only what's right of every guarded character can be moved.
  guarded = shown.find_last_where(cell => has_disputed_width(cell))
  start = if guarded is some(x) { min(x + shown[x].width, shown.size) } else { 0 }
  var slides = List<Shift>()
  for Shift { kind, at, count } in cheapest_slides(
    shown[start..],
    wanted[start..],
    erases_in_color,
  ) {
    // An insert that's wider than what it pushes along is made in two, for tmux's sake.
    first = if kind is :insert { min(count, (shown.size - start - at) / 2) } else { count }
    for part in [first, count - first] {
      if part > 0 { slides.push(Shift { kind, at: start + at, count: part }) }
    }
  }

  slides
}

fn cheapest_slides(shown: [Cell], wanted: [Cell], erases_in_color: Bool) -> List<Shift> {
  require shown.size == wanted.size
  claim never panics
  claim every shift in result { shift.fits(wanted.size) }

  in_place = column_costs(shown, wanted, erases_in_color)
  guesses = likely_offsets(shown, wanted, running_totals(in_place))
  if guesses.is_empty() { return [] }

  offsets = lanes_for(guesses)
  costs = offsets.map(offset => {
    if offset == 0 { in_place } else { costs_at(offset, shown, wanted, erases_in_color) }
  })

  line_up(offsets, costs, costs_at(wanted.size, shown, wanted, erases_in_color), shift_cost)
}

// Returns the offsets of the runs that would cost the most to write again. `totals` has the cost of
// painting the first x columns in place.
fn likely_offsets(shown: [Cell], wanted: [Cell], totals: [Cost]) -> List<Offset> {
  require shown.size == wanted.size, totals.size == wanted.size + 1
  claim never panics

  var savings = Map<Offset, Cost>()
  for run in moved_runs(shown.map(key_of), wanted.map(key_of), shortest_run(wanted.size)) {
    saving = totals[run.end] - totals[run.start]
    if saving > shift_cost {
      savings[run.offset] = (savings.get(run.offset) else 0).saturating_add(saving - shift_cost)
    }
  }

  var offsets = savings.keys()
  offsets.sort_by(offset => (-(savings.get(offset) else 0), offset.abs()))
  offsets.truncate(max_offsets)
  offsets
}

// Returns the cost of painting each cell over the old one that's an offset to its right, or over a
// blank one if there's none.
fn costs_at(offset: Offset, shown: [Cell], wanted: [Cell], erases_in_color: Bool) -> List<Cost> {
  require shown.size == wanted.size
  claim never panics
  claim result.size == wanted.size

  moved = List.filled_by(shown.size, x => shown.get(x + offset) else blank(plain))
  column_costs(moved, wanted, erases_in_color)
}
