// Plans which cells of a row to delete and insert, so that those that moved sideways needn't be
// written again. Such a shift within a row is called a slide.

import ./cell { Cell, has_disputed_width, text_size }
import ./costs { Cost, erase_cost, most_spaces, running_totals }
import ./erasing { is_erasable, skip_size }
import ./grid { Grid }
import ./paths { Moves, Offset, Shift, all_fit, lanes_for, line_up }
import ./row { shift_cells }
import ./runs { Run, blank_key, hash_of, key_of, moved_runs, shortest_run }
import ./style { change_size, plain }

// Each offset costs a comparison of the two rows.
const max_offsets = 4

// The typical bytes of a slide, with the move to it.
const slide_cost = 8

// What chance may seem to save in a long row.
const chance_bytes = 12
const chance_cells = 4

// Plans the slides that lead to one frame. A row may be asked about before and after a scroll, so
// the plans are kept, by the row and a hash of what it shows.
pub type Slider {
  after: read Grid,
  pub readonly erases_in_color: Bool,
  known: Map<(Size, u64), Moves> = Map(),
}

pub fn Slider.new(after: Grid, erases_in_color: Bool) -> Slider {
  Slider { after, erases_in_color }
}

// Returns the slides that are worth making in row y, if it shows these cells.
pub fn Slider.plan(edit self, y: Size, shown: [Cell]) -> Moves {
  wanted = @after.cells(y)
  if shown == wanted { return Moves {} }

  keys = shown.map(key_of)
  row = (y, hash_of(keys))
  if @known.get(row) is some(slides) { return slides }

  // Only what's right of every guarded character can be moved.
  guarded = shown.find_last_where(cell => has_disputed_width(cell))
  start = if guarded is some(x) { min(x + shown[x].width, shown.size) } else { 0 }
  cheapest = cheapest_slides(keys[start..], Goal.new(wanted[start..], @erases_in_color))
  slides = Moves { shifts: placed(cheapest.shifts, start, shown.size), saving: cheapest.saving }
  @known[row] = slides
  slides
}

// Returns what row y would show after its slides, or none if it has none.
pub fn Slider.slid(edit self, y: Size, shown: [Cell]) -> List<Cell>? {
  claim if result is some(cells) { cells.size == shown.size }

  slides = @plan(y, shown).shifts
  if slides.is_empty() { return none }

  var cells = copy shown
  for slide in slides { shift_cells(edit cells, slide) }
  cells
}

// Returns the slides of a whole row, given those of its columns from `start` on.
fn placed(slides: [Shift], start: Size, width: Size) -> List<Shift> {
  proved require start <= width, all_fit(slides, width - start)
  claim never panics
  claim all_fit(result, width)

  var shifts = List<Shift>()
  for Shift { kind, at, count } in slides {
    // An insert that's wider than what it pushes along is made in two, for tmux's sake.
    first = if kind is :insert { min(count, (width - start - at) / 2) } else { count }
    for part in [first, count - first] {
      if part > 0 { shifts.push(Shift { kind, at: start + at, count: part }) }
    }
  }

  shifts
}

fn cheapest_slides(shown: [u64], goal: Goal) -> Moves {
  require shown.size == goal.keys.size
  claim never panics
  claim all_fit(result.shifts, shown.size)

  in_place = goal.costs_over(shown, 0)
  runs = moved_runs(shown, goal.keys, shortest_run(shown.size))

  guesses = likely_offsets(runs, running_totals(in_place))
  if guesses.is_empty() { return Moves {} }

  offsets = lanes_for(guesses)
  costs = offsets.map(offset => if offset == 0 { in_place } else { goal.costs_over(shown, offset) })
  line_up(offsets, costs, goal.costs_over(shown, shown.size), slide_cost)
}

// Returns the offsets of the runs that would cost the most to write again. `totals` has the cost of
// painting the first x columns in place.
fn likely_offsets(runs: [Run], totals: [Cost]) -> List<Offset> {
  proved require not totals.is_empty(), every run in runs { run.fits(totals.size - 1) }
  claim never panics

  var savings = Map<Offset, Cost>()
  for run in runs {
    // The first cell's cost is mostly a move or a style, which the cell after the run then needs.
    saving = totals[run.end] - totals[run.start + 1]
    if saving > slide_cost {
      savings[run.offset] = (savings.get(run.offset) else 0).saturating_add(saving - slide_cost)
    }
  }

  // Short runs match by chance in a row that's mostly new, and would save little.
  total = totals[totals.size - 1]
  least = min(total / 16, max(chance_bytes, chance_cells.saturating_mul(total / totals.size)))
  savings.retain((_, saving) => saving > least)
  var offsets = savings.keys()
  offsets.sort_by(offset => (-(savings.get(offset) else 0), offset.abs()))
  offsets.truncate(max_offsets)
  offsets
}

// The row that's wanted, in a form that's quick to cost at several offsets. From column `used` on,
// it can be erased at once.
type Goal { keys: List<u64>, sizes: List<CellSize>, used: Size }
  claim @sizes.size == @keys.size, @used <= @keys.size

// The bytes of a cell's text, and of changing to its style from that of the cell before.
data CellSize { text: Cost, style: Cost, is_erasable: Bool }

fn Goal.new(cells: [Cell], erases_in_color: Bool) -> Goal {
  claim never panics
  claim result.keys.size == cells.size

  sizes = List.filled_by(cells.size, x => CellSize {
    text: text_size(cells[x]),
    style: change_size(if x > 0 { cells[x - 1].style } else { plain }, cells[x].style),
    is_erasable: is_erasable(cells[x], erases_in_color),
  })

  var used = cells.size
  while used > 0 and sizes[used - 1].is_erasable and cells[used - 1] == cells[cells.size - 1] {
    used -= 1
  }

  Goal { keys: cells.map(key_of), sizes, used }
}

// Returns the cost of painting each cell over the old one that's an offset to its right, or over a
// blank one if there's none. That includes getting there from the last one that's painted.
fn Goal.costs_over(self, shown: [u64], offset: Offset) -> List<Cost> {
  claim never panics
  claim result.size == @keys.size

  var costs = List<Cost>.filled(@keys.size, 0), gap = 0, styling: Cost = 0
  var blanking: Cost = 0  // What the run of blanks that x is in has cost so far.
  for x, size in @sizes {
    if size.style > 0 { styling = size.style }
    if size.style > 0 or not size.is_erasable { blanking = 0 }
    if @keys[x] == (shown.get(x + offset) else blank_key) {
      gap += 1
      continue
    }

    if x >= @used {
      costs[@keys.size - 1] = skip_size(gap) + erase_cost
      break
    }

    var cost = size.text.saturating_add(skip_size(gap))
    if size.is_erasable {
      cost = min(cost, most_spaces - blanking)
      blanking += cost
    }

    costs[x] = cost.saturating_add(styling)
    (gap, styling) = (0, 0)
  }

  costs
}
