// Plans which cells of a row to delete and insert, so that those that moved sideways needn't be
// written again. Such a shift within a row is called a slide.

import ./cell { Cell, blank, has_disputed_width }
import ./costs { Cost, column_costs, running_totals, shift_cost }
import ./grid { Grid }
import ./paths { Offset, Shift, all_fit, lanes_for, line_up }
import ./runs { key_of, moved_runs, shortest_run }
import ./style { plain }

// Each offset costs a comparison of the two rows.
const max_offsets = 6

// The shifts are in the order that they're to be sent.
pub data Slides { shifts: List<Shift> = [], saving: Cost = 0 }

// Plans the slides of one update. It keeps those of the rows that are still as they were, since
// several ways of scrolling are tried.
pub type Slider {
  before: read Grid,
  after: read Grid,
  erases_in_color: Bool,
  in_place: Map<Size, Slides> = Map(),
}

pub fn Slider.new(before: Grid, after: Grid, erases_in_color: Bool) -> Slider {
  Slider { before, after, erases_in_color }
}

// Returns the slides that are worth making in row y, once it shows these cells.
pub fn Slider.plan(edit self, y: Size, shown: [Cell]) -> Slides {
  wanted = @after.cells(y)
  if shown == wanted { return Slides {} }
  if shown != @before.cells(y) { return plan_slides(shown, wanted, @erases_in_color) }
  if @in_place.get(y) is some(known) { return known }

  slides = plan_slides(shown, wanted, @erases_in_color)
  @in_place[y] = slides
  slides
}

fn plan_slides(shown: [Cell], wanted: [Cell], erases_in_color: Bool) -> Slides {
  require shown.size == wanted.size
  claim never panics

  // Only what's right of every guarded character can be moved.
  guarded = shown.find_last_where(cell => has_disputed_width(cell))
  start = if guarded is some(x) { min(x + shown[x].width, shown.size) } else { 0 }
  cheapest = cheapest_slides(shown[start..], wanted[start..], erases_in_color)
  var shifts = List<Shift>()
  for Shift { kind, at, count } in cheapest.shifts {
    // An insert that's wider than what it pushes along is made in two, for tmux's sake.
    first = if kind is :insert { min(count, (shown.size - start - at) / 2) } else { count }
    for part in [first, count - first] {
      if part > 0 { shifts.push(Shift { kind, at: start + at, count: part }) }
    }
  }

  Slides { shifts, saving: cheapest.saving }
}

fn cheapest_slides(shown: [Cell], wanted: [Cell], erases_in_color: Bool) -> Slides {
  require shown.size == wanted.size
  claim never panics
  claim all_fit(result.shifts, wanted.size)

  in_place = column_costs(shown, wanted, erases_in_color)
  totals = running_totals(in_place)
  guesses = likely_offsets(shown, wanted, totals)
  if guesses.is_empty() { return Slides {} }

  offsets = lanes_for(guesses)
  costs = offsets.map(offset => {
    if offset == 0 { in_place } else { costs_at(offset, shown, wanted, erases_in_color) }
  })

  plan = line_up(offsets, costs, costs_at(wanted.size, shown, wanted, erases_in_color), shift_cost)
  saving = Cost.of(totals[wanted.size].saturating_sub(plan.cost)) else return Slides {}
  Slides { shifts: plan.shifts, saving }
}

// Returns the offsets of the runs that would cost the most to write again. `totals` has the cost of
// painting the first x columns in place.
fn likely_offsets(shown: [Cell], wanted: [Cell], totals: [Cost]) -> List<Offset> {
  require shown.size == wanted.size, totals.size == wanted.size + 1
  claim never panics

  var savings = Map<Offset, Cost>()
  for run in moved_runs(shown.map(key_of), wanted.map(key_of), shortest_run(wanted.size)) {
    saving = totals[run.end] - totals[run.start]
    if saving > shift_cost {
      savings[run.offset] = (savings.get(run.offset) else 0).saturating_add(saving - shift_cost)
    }
  }

  var offsets = savings.keys()
  offsets.sort_by(offset => (-(savings.get(offset) else 0), offset.abs()))
  offsets.truncate(max_offsets)
  offsets
}

// Returns the cost of painting each cell over the old one that's an offset to its right, or over a
// blank one if there's none.
fn costs_at(offset: Offset, shown: [Cell], wanted: [Cell], erases_in_color: Bool) -> List<Cost> {
  require shown.size == wanted.size
  claim never panics
  claim result.size == wanted.size

  moved = List.filled_by(shown.size, x => shown.get(x + offset) else blank(plain))
  column_costs(moved, wanted, erases_in_color)
}
