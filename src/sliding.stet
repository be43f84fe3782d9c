// Plans which cells of a row to delete and insert, so that those that moved sideways needn't be
// written again. Such a shift within a row is called a slide.

import ./cell { Cell, is_guarded }
import ./costs { Cost, running_totals, slide_cost }
import ./goal { Goal }
import ./grid { Grid }
import ./hashing { hash_of }
import ./paths { Moves, lanes_for, line_up }
import ./row { shift_cells }
import ./runs { Run, key_of, moved_runs, shortest_run }
import ./shift { Offset, Shift, all_fit }
import ./shown { Shown }
import ./styling { Styling, with_stylings }

// Each offset costs a comparison of the two rows.
const max_offsets = 4

// The typical bytes of a move to any cell.
const place_cost = 4

// A pattern matches at several offsets, so the nearer of two that save about as much goes first. In
// that ranking, an offset loses a byte for this many columns, and at most this share of its saving.
const columns_per_byte = 2
const tie_share = 16

// Short runs match by chance in a row that's mostly new. That may seem to save this share of the
// row's cost, up to this many bytes.
const chance_share = 16
const most_chance_saving = 12

// Longer runs match by chance if the cells are alike. The offset of this rank is taken to be such a
// match, and a real one has to save this many times as much.
const chance_rank = 12
const chance_factor = 3

// Plans the slides that lead to one frame. A row may be asked about before and after a scroll, so
// the plans are kept, by the row and a hash of what it shows.
pub type Slider {
  after: read Grid,
  pub readonly erases_in_color: Bool,
  goals: Map<Size, Goal> = Map(),
  known: Map<(Size, u64), Moves> = Map(),
}
  claim every _, goal in @goals { goal.keys.size == @after.width }
  claim every _, slides in @known { all_fit(slides.shifts, @after.width) }
  claim every method {
    @width() == (old self).width() and @height() == (old self).height()
  }

pub spec fn Slider.width(self) -> Int { @after.width }
pub spec fn Slider.height(self) -> Int { @after.height() }

pub spec fn Slider.is_for(self, frame: Grid) -> Bool {
  @width() == frame.width and @height() == frame.height()
}

pub fn Slider.new(after: Grid, erases_in_color: Bool) -> Slider {
  claim result.is_for(after)

  Slider { after, erases_in_color }
}

// Asks something of row y's goal, which is made when it's first needed.
inline fn Slider.with_goal<T: Owned>(edit self, y: Size, ask: fn(Goal) -> T) -> T {
  proved require y < @height()

  edit goal = @goals.get_or_insert_by(y, () => Goal.new(@after.cells(y), @erases_in_color))
  ask(goal)
}

// Estimates the bytes that it takes to get to a part of row y and paint it, if from `start` on it
// shows cells with these keys, and elsewhere those of `row`.
pub fn Slider.painting_cost(edit self, y: Size, row: [u64], start: Size, shown: [u64]) -> Cost {
  proved require y < @height(), row.size == @width(), start + shown.size <= @width()
  claim never panics

  cost = @with_goal(y, goal => goal.part_cost(row, start, shown))
  if cost == 0 { 0 } else { cost.saturating_add(place_cost) }
}

// Returns the slides that are worth making in row y, if it shows these cells.
pub fn Slider.plan(edit self, y: Size, shown: [Cell]) -> Moves {
  proved require y < @height(), shown.size == @width()
  claim never panics
  claim all_fit(result.shifts, shown.size)

  if shown == @after.cells(y) { return Moves {} }

  keys = shown.map(key_of)
  row = (y, hash_of(keys))
  if @known.get(row) is some(slides) { return slides }

  // Only what's right of every guarded character can be moved.
  guarded = shown.find_last_where(cell => is_guarded(cell))
  start = if guarded is some(x) { min(x + shown[x].width, shown.size) } else { 0 }
  cheapest = @with_goal(y, goal => cheapest_slides(keys[start..], goal.part(start, shown.size)))
  slides = Moves { shifts: placed(cheapest.shifts, start, shown.size), saving: cheapest.saving }
  @known[row] = slides
  slides
}

// Returns the slides that are worth making in each row.
pub fn Slider.plan_all(edit self, shown: Shown) -> List<Moves> {
  proved require shown.height() == @height(), shown.width() == @width()
  claim never panics
  claim result.size == shown.height()

  List.filled_by(shown.height(), y => @plan(y, shown.cells(y)))
}

// Returns what row y would show after its slides, or none if it has none.
pub fn Slider.slid(edit self, y: Size, shown: [Cell]) -> List<Cell>? {
  proved require y < @height(), shown.size == @width()
  claim never panics
  claim if result is some(cells) { cells.size == shown.size }

  slides = @plan(y, shown).shifts
  if slides.is_empty() { return none }

  var cells = copy shown
  for slide in slides { shift_cells(edit cells, slide) }
  cells
}

// Returns the slides of a whole row, given those of its columns from `start` on.
fn placed(slides: [Shift], start: Size, width: Size) -> List<Shift> {
  proved require start <= width, all_fit(slides, width - start)
  claim never panics
  claim all_fit(result, width)

  var shifts = List<Shift>()
  for Shift { kind, at, count } in slides {
    // An insert that's wider than what it pushes along is made in two, for tmux's sake.
    first = if kind is :insert { min(count, (width - start - at) / 2) } else { count }
    for part in [first, count - first] {
      if part > 0 { shifts.push(Shift { kind, at: start + at, count: part }) }
    }
  }

  shifts
}

fn cheapest_slides(shown: [u64], goal: Goal) -> Moves {
  require shown.size == goal.keys.size
  claim never panics
  claim all_fit(result.shifts, shown.size)

  in_place = goal.costs_over(shown, 0)
  runs = moved_runs(shown, goal.keys, shortest_run(shown.size))
  guesses = likely_offsets(runs, in_place, goal.stylings)
  if guesses.is_empty() { return Moves {} }

  offsets = lanes_for(guesses)
  costs = offsets.map(offset => if offset == 0 { in_place } else { goal.costs_over(shown, offset) })
  line_up(offsets, costs, goal.costs_afresh(), slide_cost, goal.stylings)
}

// Returns the offsets of the runs that would cost the most to write again in place.
fn likely_offsets(runs: [Run], in_place: [Cost], stylings: [Styling]) -> List<Offset> {
  proved require stylings.size == in_place.size, every run in runs { run.fits(in_place.size) }
  claim never panics

  totals = running_totals(with_stylings(in_place, stylings))
  var savings = Map<Offset, Cost>()
  for run in runs {
    // The first cell's cost is mostly a move or a style, which a like cell after the run then
    // needs.
    is_continued = stylings.get(run.end)?.key == stylings[run.start].key
    saving = totals[run.end] - totals[run.start + Int(is_continued)]
    if saving > slide_cost {
      savings[run.offset] = (savings.get(run.offset) else 0).saturating_add(saving - slide_cost)
    }
  }

  var ranked = savings.entry_list()
  ranked.sort_by(entry => (-merit(entry.key, entry.value), entry.key.abs()))

  among_new = min(totals[totals.size - 1] / chance_share, most_chance_saving)
  among_alike = (ranked.get(chance_rank)?.value else 0).saturating_mul(chance_factor)
  by_chance = max(among_new, among_alike)
  ranked.first_items(max_offsets).filter(entry => entry.value > by_chance).map(entry => entry.key)
}

// Returns the saving, less a little for being far off.
fn merit(offset: Offset, saving: Cost) -> Cost {
  saving - min(offset.abs() / columns_per_byte, saving / tie_share)
}
