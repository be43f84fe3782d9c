// Turns whole frames into output.

import ./cell { Cell }
import ./costs { Cost }
import ./grid { Grid }
import ./moving { is_same_update, is_showing, is_worth_sliding, scroll_panes, slide_and_paint }
import ./painter { Options, Painter }
import ./pane { Pane }
import ./panes { Panes, plan_panes }
import ./paths { Moves }
import ./row { Row }
import ./scrolling { Scrolls }
import ./shift { Shift, all_fit }
import ./showing {
  draws, has_cells, nothing_changes_nothing, redraws, showing, spots_of, spots_of_frame, turns,
  used_terminal,
}
import ./sliding { Slider }
import ./terminal { blank_row }

pub fn redraw(frame: Grid, options: Options) -> Text {
  claim if has_cells(frame) { redraws(result, frame, options) }

  if frame.width == 0 or frame.height() == 0 { return "" }

  var painter = Painter.clearing(frame, options)
  empty = Row.new(frame.width)
  for y in 0..frame.height() {
    invariant painter.width() == frame.width, painter.rows().size == frame.height()
    invariant every at in 0..frame.height() {
      painter.rows()[at] == if at < y { spots_of(frame.cells(at)) } else { blank_row(frame.width) }
    }

    painter.paint_row(y, empty.cells, frame.cells(y))
  }

  painter.finish(frame)
}

pub fn diff(before: Grid, after: Grid, options: Options) -> Text {
  claim if has_cells(after) { turns(before, result, after, options) }
  claim result.size <= diff_by_whole_rows(before, after, options).size

  proof nothing_changes_nothing(showing(before, options), after)
  if before == after { return "" }
  if not can_patch(before, after) { return redraw(after, options) }

  scrolls = Scrolls.find(before, after, options.erases_in_color)
  (plainest, rows) = by_whole_rows(before, after, scrolls, options)
  shorter(by_any_moves(before, after, plainest, scrolls, rows, options), redraw(after, options))
}

// Returns the update that `diff` would if it never slid cells or scrolled panes. It's only here for
// the claims and the tests to measure against.
pub fn diff_by_whole_rows(before: Grid, after: Grid, options: Options) -> Text {
  if before == after { return "" }
  if not can_patch(before, after) { return redraw(after, options) }

  scrolls = Scrolls.find(before, after, options.erases_in_color)
  shorter(by_whole_rows(before, after, scrolls, options).0, redraw(after, options))
}

// Two grids with no cells can still differ, in their titles.
fn can_patch(before: Grid, after: Grid) -> Bool {
  is_same_size = before.width == after.width and before.height() == after.height()
  is_same_size and after.width > 0 and after.height() > 0
}

// Returns the shortest update that moves nothing but whole rows, and its moves.
fn by_whole_rows(before: Grid, after: Grid, scrolls: Scrolls?, options: Options) -> (Text, Moves) {
  require before.width == after.width, before.height() == after.height()
  proved require after.width > 0, if scrolls is some(found) { found.height() == after.height() }
  claim draws(showing(before, options), result.0, after), all_fit(result.1.shifts, after.height())

  var best = patch(before, after, [], options), moves = Moves {}
  in_place = best.size
  for shifts in scrolls.map(found => found.plans()) else [] {
    output = patch(before, after, shifts, options)
    if output.size < best.size {
      moves = Moves { shifts, saving: in_place - output.size }
      best = output
    }
  }

  (best, moves)
}

// Returns an update that slides cells or scrolls panes, if that's shorter than the best one that
// does neither. `rows` are that one's moves.
fn by_any_moves(
  before: Grid,
  after: Grid,
  take plainest: Text,
  scrolls: Scrolls?,
  rows: Moves,
  options: Options,
) -> Text {
  require before.width == after.width, before.height() == after.height()
  proved require after.width > 0, all_fit(rows.shifts, after.height())
  proved require if scrolls is some(found) { found.height() == after.height() }
  proved require draws(showing(before, options), plainest, after)
  claim draws(showing(before, options), result, after), result.size <= (old plainest).size

  var best = plainest, slider = Slider.new(after, options.erases_in_color)
  panes = if options.has_left_right_margins {
    plan_panes(before, after, edit slider)
  } else {
    Panes {}
  }

  // Painting is slow, so a start that seems to save much less than the other isn't tried.
  tries_panes = panes.has_sides and panes.saving > rows.saving / 2
  if tries_panes {
    if by_moves(before, after, [], panes.panes, true, edit slider, options) is some(output) {
      best = shorter(best, output)
    }

    if rows.saving < panes.saving - panes.saving / 4 { return best }
  }

  shifts = if scrolls is some(found) {
    found.plan_around(slide_savings(before, after, rows.shifts, edit slider))
  } else {
    []
  }

  looks_for_panes = options.has_left_right_margins
    and not tries_panes
    and (panes.has_sides or not shifts.is_empty())
  if not looks_for_panes and not has_slides(before, after, shifts, edit slider) { return best }
  output =
    by_moves(before, after, shifts, [], looks_for_panes, edit slider, options) else return best
  shorter(best, output)
}

// Shifts whole rows or else scrolls panes, and then slides and paints each row. Returns none if it
// would only shift and paint. A look for more panes finds one that was carried along, or that
// overlaps another.
fn by_moves(
  before: Grid,
  after: Grid,
  shifts: [Shift],
  panes: [Pane],
  looks_for_panes: Bool,
  edit slider: Slider,
  options: Options,
) -> Text? {
  require before.width == after.width, before.height() == after.height()
  proved require slider.is_for(after)
  proved require after.width > 0, all_fit(shifts, after.height())
  proved require every pane in panes { pane.fits(after.width, after.height()) }
  proved require options.has_left_right_margins or (panes.is_empty() and not looks_for_panes)
  claim if result is some(output) { draws(showing(before, options), output, after) }
  claim slider.is_for(after)

  var painter = Painter.resuming(before, options)
  var moved = if panes.is_empty() {
    shift_rows(edit painter, before, shifts)
  } else {
    scroll_panes(edit painter, before, panes)
  }

  more = if looks_for_panes { plan_panes(moved, after, edit slider).panes } else { [] }
  if not more.is_empty() { moved = scroll_panes(edit painter, moved, more) }

  slides = List.filled_by(after.height(), y => slider.plan(y, moved.cells(y)))
  if panes.is_empty() and more.is_empty() and slides.all(own => own.shifts.is_empty()) {
    return none
  }

  paint(painter, moved, sources_after([], after.height()), after, slides)
}

// Returns true if any row could slide after the shifts.
fn has_slides(before: Grid, after: Grid, shifts: [Shift], edit slider: Slider) -> Bool {
  require before.width == after.width, before.height() == after.height()
  proved require slider.is_for(after), all_fit(shifts, after.height())
  claim slider.is_for(after)

  empty = Row.new(after.width)
  for y, source in sources_after(shifts, after.height()) {
    if not slider.plan(y, shown(before, source, empty)).shifts.is_empty() { return true }
  }

  false
}

// Returns what each row would save by sliding if it stayed where it is. If the shifts leave no row
// that could slide, those that they make right aren't searched.
fn slide_savings(before: Grid, after: Grid, shifts: [Shift], edit slider: Slider) -> List<Cost> {
  require before.width == after.width, before.height() == after.height()
  proved require slider.is_for(after)
  proved require all_fit(shifts, after.height())
  claim result.size == after.height(), slider.is_for(after)

  (sources, empty) = (sources_after(shifts, after.height()), Row.new(after.width))
  for y, source in sources {
    if shown(before, source, empty) != after.cells(y)
        and slider.plan(y, before.cells(y)).saving > 0 {
      return List<Cost>.filled_by(after.height(), at => slider.plan(at, before.cells(at)).saving)
    }
  }

  List<Cost>.filled(after.height(), 0)
}

// Carries out the shifts, and then paints whatever differs.
fn patch(before: Grid, after: Grid, shifts: [Shift], options: Options) -> Text {
  require before.width == after.width, before.height() == after.height()
  proved require after.width > 0, all_fit(shifts, after.height())
  claim draws(showing(before, options), result, after)

  var painter = Painter.resuming(before, options)
  sources = send_shifts(edit painter, before, shifts)
  paint(painter, before, sources, after, [])
}

// Returns the row that each one comes from after the shifts, or none if it's a new, blank one.
fn send_shifts(edit painter: Painter, before: Grid, shifts: [Shift]) -> List<Size?> {
  proved require before.width > 0, all_fit(shifts, before.height()), is_showing(painter, before)
  claim is_same_update(painter, old painter), has_sources(painter, before, result)

  var sources = List<Size?>.filled_by(before.height(), y => y)
  for shift in shifts {
    // The terminal's rows and their sources are shifted in step.
    invariant is_same_update(painter, old painter), has_sources(painter, before, sources)

    painter.shift(shift, before.height())
    carry_out(shift, edit sources)
  }

  sources
}

// Returns what's shown once the rows have been shifted.
fn shift_rows(edit painter: Painter, before: Grid, shifts: [Shift]) -> Grid {
  proved require before.width > 0, all_fit(shifts, before.height()), is_showing(painter, before)
  claim is_same_update(painter, old painter), is_showing(painter, result)
  claim result.width == before.width, result.height() == before.height()

  (sources, empty) = (send_shifts(edit painter, before, shifts), Row.new(before.width))
  prove spots_of(empty.cells) == blank_row(before.width)
  Grid.of_rows(before.width, sources.map(source => Row.of(shown(before, source, empty))))
}

spec fn has_sources(painter: Painter, before: Grid, sources: [Size?]) -> Bool {
  painter.width() == before.width
    and painter.rows().size == before.height()
    and sources.size == before.height()
    and every y in 0..sources.size { is_from(painter.rows()[y], before, sources[y]) }
}

// Finishes an update, from a screen on which each row shows its source in `before`.
fn paint(
  take painter: Painter,
  before: Grid,
  sources: [Size?],
  after: Grid,
  slides: [Moves],
) -> Text {
  spec start = (old painter).start()
  require before.width == after.width, before.height() == after.height()
  proved require after.width > 0, has_sources(painter, before, sources)
  claim draws(start, result, after)

  height = after.height()
  empty = Row.new(after.width)
  prove spots_of(empty.cells) == blank_row(after.width)
  spec shifted = painter.rows()
  var used_height = height
  while used_height > 0 and after.cells(used_height - 1) == empty.cells {
    invariant used_height <= height,
      every y in used_height..height { after.cells(y) == empty.cells }

    used_height -= 1
  }

  for y in 0..used_height {
    invariant painter.start() == start,
      painter.width() == after.width,
      painter.rows().size == height
    invariant every at in 0..height {
      painter.rows()[at] == if at < y { spots_of(after.cells(at)) } else { shifted[at] }
    }

    row = shown(before, sources[y], empty)
    if slides.get(y) is some(own) and is_worth_sliding(painter, y, row, after.cells(y), own) {
      slide_and_paint(edit painter, y, row, after.cells(y), own.shifts)
    } else {
      painter.paint_row(y, row, after.cells(y))
    }
  }

  // Where the rest of the frame is blank, one sequence can erase several rows.
  var first: Size? = none, last = 0
  for y in used_height..height {
    invariant if first is some(top) { used_height <= top <= last < y }
    invariant every at in used_height..y {
      (first is some(top) and top <= at <= last) or shifted[at] == blank_row(after.width)
    }

    if shown(before, sources[y], empty) != empty.cells { (first, last) = (first else y, y) }
  }

  match first {
    none => {}
    some(y) if y == last => painter.paint_row(y, shown(before, sources[y], empty), empty.cells)
    some(y) => painter.erase_from_row(y)
  }

  prove every y in 0..height { painter.rows()[y] == spots_of(after.cells(y)) }
  painter.finish(after)
}

fn shown(before: Grid, source: Size?, empty: Row) -> [Cell] {
  proved require if source is some(y) { y < before.height() }

  if source is some(y) { before.cells(y) } else { empty.cells }
}

spec fn is_from(spots: [Cell?], before: Grid, source: Size?) -> Bool {
  y = source else return spots == blank_row(before.width)
  y < before.height() and spots == spots_of(before.cells(y))
}

// Returns the row that each one comes from after the shifts, or none if it's a new, blank one.
fn sources_after(shifts: [Shift], height: Size) -> List<Size?> {
  proved require all_fit(shifts, height)
  claim result.size == height,
    every source in result {
      if source is some(y) { y < height }
    }

  var sources = List<Size?>.filled_by(height, y => y)
  for shift in shifts { carry_out(shift, edit sources) }
  sources
}

fn carry_out(shift: Shift, edit rows: [Size?]) {
  proved require shift.fits(rows.size)
  claim every y in 0..rows.size {
    rows[y] == if shift.source(y, rows.size) is some(source) { (old rows)[source] } else { none }
  }

  Shift { kind, at: y, count } = shift
  kept = rows.size - y - count
  (from, to, first_blank) = if kind is :delete {
    (y + count, y, y + kept)
  } else {
    (y, y + count, y)
  }

  rows.copy_items(from, to, kept)
  rows[first_blank..first_blank + count].fill(none)
}

fn shorter(take preferred: Text, take other: Text) -> Text {
  if other.size < preferred.size { other } else { preferred }
}
