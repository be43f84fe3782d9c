// Turns whole frames into output.

import ./costs { Cost }
import ./grid { Grid }
import ./moving { scroll_panes, shift_rows }
import ./painter { Options, Painter }
import ./pane { Pane }
import ./panes { Panes, plan_panes }
import ./paths { Moves }
import ./repainting { repaint }
import ./row { Row }
import ./scrolling { Scrolls }
import ./shift { Shift, all_fit }
import ./showing {
  draws, has_cells, nothing_changes_nothing, redraws, showing, spots_of, spots_of_frame, turns,
  used_terminal,
}
import ./shown { Shown }
import ./sliding { Slider }
import ./terminal { blank_row }

pub fn redraw(frame: Grid, options: Options) -> Text {
  claim if has_cells(frame) { redraws(result, frame, options) }

  if frame.width == 0 or frame.height() == 0 { return "" }

  var painter = Painter.clearing(frame, options)
  empty = Row.new(frame.width)
  for y in 0..frame.height() {
    invariant painter.width() == frame.width, painter.rows().size == frame.height()
    invariant every at in 0..frame.height() {
      painter.rows()[at] == if at < y { spots_of(frame.cells(at)) } else { blank_row(frame.width) }
    }

    painter.paint_row(y, empty.cells, frame.cells(y))
  }

  painter.finish(frame)
}

pub fn diff(before: Grid, after: Grid, options: Options) -> Text {
  claim if has_cells(after) { turns(before, result, after, options) }
  claim result.size <= diff_by_whole_rows(before, after, options).size

  proof nothing_changes_nothing(showing(before, options), after)
  if before == after { return "" }
  if not can_patch(before, after) { return redraw(after, options) }

  scrolls = Scrolls.find(before, after, options.erases_in_color)
  (rows, saving) = by_whole_rows(before, after, scrolls, options)
  shorter(by_any_moves(before, after, scrolls, rows, saving, options), redraw(after, options))
}

// Returns the update that `diff` would if it never slid cells or scrolled panes. It's only here for
// the claims and the tests to measure against.
pub fn diff_by_whole_rows(before: Grid, after: Grid, options: Options) -> Text {
  if before == after { return "" }
  if not can_patch(before, after) { return redraw(after, options) }

  scrolls = Scrolls.find(before, after, options.erases_in_color)
  shorter(by_whole_rows(before, after, scrolls, options).0.output, redraw(after, options))
}

// Two grids with no cells can still differ, in their titles.
fn can_patch(before: Grid, after: Grid) -> Bool {
  is_same_size = before.width == after.width and before.height() == after.height()
  is_same_size and after.width > 0 and after.height() > 0
}

// Returns the shortest update that moves nothing but whole rows, and what its moves save.
fn by_whole_rows(before: Grid, after: Grid, scrolls: Scrolls?, options: Options) -> (ByRows, Cost) {
  from before

  require before.width == after.width, before.height() == after.height()
  proved require after.width > 0, if scrolls is some(found) { found.height() == after.height() }
  claim draws(showing(before, options), result.0.output, after)
  claim result.0.scrolled.height() == after.height()

  var best = shift_and_repaint(before, after, [], options)
  in_place = best.output.size
  for shifts in scrolls.map(found => found.plans()) else [] {
    other = shift_and_repaint(before, after, shifts, options)
    if other.output.size < best.output.size { best = other }
  }

  saving = in_place - best.output.size
  (best, saving)
}

// Returns an update that slides cells or scrolls panes, if that's shorter than the best one that
// does neither.
fn by_any_moves(
  before: Grid,
  after: Grid,
  scrolls: Scrolls?,
  rows: ByRows,
  rows_saving: Cost,
  options: Options,
) -> Text {
  require before.width == after.width, before.height() == after.height()
  proved require after.width > 0, rows.scrolled.height() == after.height()
  proved require if scrolls is some(found) { found.height() == after.height() }
  proved require draws(showing(before, options), rows.output, after)
  claim draws(showing(before, options), result, after), result.size <= rows.output.size

  var best = rows.output, slider = Slider.new(after, options.erases_in_color)
  panes = if options.has_left_right_margins {
    plan_panes(Shown.new(before), after, edit slider)
  } else {
    Panes {}
  }

  // Painting is slow, so a start that seems to save much less than the other isn't tried.
  tries_panes = panes.has_sides and panes.saving > rows_saving / 2
  if tries_panes {
    if by_moves(before, after, [], panes.panes, true, edit slider, options) is some(output) {
      best = shorter(best, output)
    }

    if rows_saving < panes.saving - panes.saving / 4 { return best }
  }

  shifts = if scrolls is some(found) {
    found.plan_around(slide_savings(before, after, rows.scrolled, edit slider))
  } else {
    []
  }

  looks_for_panes = options.has_left_right_margins
    and not tries_panes
    and (panes.has_sides or not shifts.is_empty())
  output =
    by_moves(before, after, shifts, [], looks_for_panes, edit slider, options) else return best
  shorter(best, output)
}

// Shifts whole rows or else scrolls panes, and then slides and paints each row. Returns none if it
// would only shift and paint. A look for more panes finds one that was carried along, or that
// overlaps another.
fn by_moves(
  before: Grid,
  after: Grid,
  shifts: [Shift],
  panes: [Pane],
  looks_for_panes: Bool,
  edit slider: Slider,
  options: Options,
) -> Text? {
  require before.width == after.width, before.height() == after.height()
  proved require slider.is_for(after)
  proved require after.width > 0, all_fit(shifts, after.height())
  proved require every pane in panes { pane.fits(after.width, after.height()) }
  proved require options.has_left_right_margins or (panes.is_empty() and not looks_for_panes)
  claim if result is some(output) { draws(showing(before, options), output, after) }
  claim slider.is_for(after)

  var painter = Painter.resuming(before, options)
  var moved = shift_rows(edit painter, before, shifts)
  if not panes.is_empty() { scroll_panes(edit painter, edit moved, panes) }

  more = if looks_for_panes { plan_panes(moved, after, edit slider).panes } else { [] }
  if not more.is_empty() { scroll_panes(edit painter, edit moved, more) }

  slides = List.filled_by(after.height(), y => slider.plan(y, moved.cells(y)))
  if panes.is_empty() and more.is_empty() and slides.all(own => own.shifts.is_empty()) {
    return none
  }

  repaint(painter, moved, after, slides)
}

// Returns what each row would save by sliding if it stayed where it is. If the best scroll leaves
// no row that could slide, those that it makes right aren't searched.
fn slide_savings(before: Grid, after: Grid, scrolled: Shown, edit slider: Slider) -> List<Cost> {
  require before.width == after.width, before.height() == after.height()
  proved require slider.is_for(after), scrolled.height() == after.height()
  claim result.size == after.height(), slider.is_for(after)

  for y in 0..after.height() {
    if scrolled.cells(y) != after.cells(y) and slider.plan(y, before.cells(y)).saving > 0 {
      return List<Cost>.filled_by(after.height(), at => slider.plan(at, before.cells(at)).saving)
    }
  }

  List<Cost>.filled(after.height(), 0)
}

// An update that moves nothing but whole rows, and what the terminal shows once they have moved.
data ByRows { output: Text, scrolled: Shown }

fn shift_and_repaint(before: Grid, after: Grid, shifts: [Shift], options: Options) -> ByRows {
  from before

  require before.width == after.width, before.height() == after.height()
  proved require after.width > 0, all_fit(shifts, after.height())
  claim draws(showing(before, options), result.output, after)
  claim result.scrolled.height() == after.height()

  var painter = Painter.resuming(before, options)
  scrolled = shift_rows(edit painter, before, shifts)
  ByRows { output: repaint(painter, scrolled, after), scrolled }
}

fn shorter(take preferred: Text, take other: Text) -> Text {
  if other.size < preferred.size { other } else { preferred }
}
