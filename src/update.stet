// Turns whole frames into output.
//
// Moves are planned by estimates, so an update is painted in a few ways and the shortest is sent:
// with only whole rows moved, by the routes that also slide cells or scroll panes, and as a redraw.

import ./costs { Cost }
import ./grid { Grid }
import ./moving { scroll_panes, shift_rows }
import ./options { Options }
import ./painter { Painter }
import ./pane { Pane }
import ./panes { Panes, plan_panes }
import ./repainting { repaint }
import ./row { Row }
import ./scrolling { Scrolls }
import ./shift { Shift, all_fit }
import ./showing { draws, has_cells, nothing_changes_nothing, redraws, showing, spots_of, turns }
import ./shown { Shown }
import ./sliding { Slider }
import ./terminal { blank_row }

pub fn redraw(frame: Grid, options: Options) -> Text {
  claim if has_cells(frame) { redraws(result, frame, options) }

  if frame.width == 0 or frame.height() == 0 { return "" }

  var painter = Painter.clearing(frame, options)
  empty = Row.new(frame.width)
  for y in 0..frame.height() {
    invariant painter.width() == frame.width, painter.rows().size == frame.height()
    invariant every at in 0..frame.height() {
      painter.rows()[at] == if at < y { spots_of(frame.cells(at)) } else { blank_row(frame.width) }
    }

    painter.paint_row(y, empty.cells, frame.cells(y))
  }

  painter.finish(frame)
}

pub fn diff(before: Grid, after: Grid, options: Options) -> Text {
  claim if has_cells(after) { turns(before, result, after, options) }
  claim result.size <= diff_by_whole_rows(before, after, options).size

  proof nothing_changes_nothing(showing(before, options), after)
  if before == after { return "" }
  if not can_be_changed(before, after) { return redraw(after, options) }

  change = Change.new(before, after, options)
  shorter(change.by_any_moves(change.by_whole_rows()), redraw(after, options))
}

// Returns the update that `diff` would if it never slid cells or scrolled panes. It's only here for
// the claims and the tests to measure against.
pub fn diff_by_whole_rows(before: Grid, after: Grid, options: Options) -> Text {
  if before == after { return "" }
  if not can_be_changed(before, after) { return redraw(after, options) }

  shorter(Change.new(before, after, options).by_whole_rows().output, redraw(after, options))
}

// Two grids with no cells can still differ, in their titles.
fn can_be_changed(before: Grid, after: Grid) -> Bool {
  is_same_size = before.width == after.width and before.height() == after.height()
  is_same_size and after.width > 0 and after.height() > 0
}

// Two frames of one size, and the scrolls of whole rows that may lead from one to the other.
type Change { before: read Grid, after: read Grid, options: Options, scrolls: Scrolls? }
  claim can_be_changed(@before, @after)
  claim if @scrolls is some(found) { found.height() == @after.height() }

fn Change.new(before: Grid, after: Grid, options: Options) -> Change {
  proved require can_be_changed(before, after)
  claim result.before == before, result.after == after, result.options == options

  Change { before, after, options, scrolls: Scrolls.find(before, after, options.erases_in_color) }
}

spec fn Change.is_made_by(self, output: [u8]) -> Bool {
  draws(showing(@before, @options), output, @after)
}

// An update that moves nothing but whole rows. `scrolled` is what's shown once they have moved, and
// the saving is over painting every row in place.
data ByRows { output: Text, scrolled: Shown, saving: Cost = 0 }

// Returns the shortest update that moves nothing but whole rows.
fn Change.by_whole_rows(self) -> ByRows {
  claim @is_made_by(result.output), result.scrolled.height() == @after.height()

  var best = @by_shifts([])
  in_place = best.output.size
  for shifts in @scrolls.map(found => found.plans()) else [] {
    other = @by_shifts(shifts)
    if other.output.size < best.output.size {
      best = ByRows { ..other, saving: in_place - other.output.size }
    }
  }

  best
}

fn Change.by_shifts(self, shifts: [Shift]) -> ByRows {
  from self

  proved require all_fit(shifts, @after.height())
  claim @is_made_by(result.output), result.scrolled.height() == @after.height()

  var painter = Painter.resuming(@before, @options)
  scrolled = shift_rows(edit painter, @before, shifts)
  ByRows { output: repaint(painter, scrolled, @after), scrolled }
}

// What's scrolled, before each row is slid and painted.
type Route = panes | rows | rows_then_panes

// Painting is slow, so a route that seems to save much less than another isn't tried. Panes go
// first only if they save over half of what whole rows do, and whole rows are still tried if they
// save three quarters of what the panes do. The gap is wide because the panes' saving is only an
// estimate, and whole rows may go on to save more by sliding.
fn routes_worth_trying(panes: Panes, rows_saving: Cost) -> List<Route> {
  panes_compete = panes.has_sides and panes.saving > rows_saving / 2
  if not panes_compete { return [:rows_then_panes] }

  rows_compete = rows_saving >= panes.saving - panes.saving / 4
  if rows_compete { [:panes, :rows] } else { [:panes] }
}

// Returns an update that slides cells or scrolls panes, or else the one by whole rows if that's as
// short.
fn Change.by_any_moves(self, take rows: ByRows) -> Text {
  proved require @is_made_by(rows.output), rows.scrolled.height() == @after.height()
  claim @is_made_by(result), result.size <= (old rows).output.size

  var best = take rows.output, slider = Slider.new(@after, @options.erases_in_color)
  if not @options.has_left_right_margins {
    return shorter(best, @by_rows_and_slides(rows.scrolled, edit slider))
  }

  panes = plan_panes(Shown.new(@before), @after, edit slider)
  for route in routes_worth_trying(panes, rows.saving) {
    best = shorter(best, match route {
      :panes => @by_panes(panes.panes, edit slider)
      :rows => @by_rows_and_slides(rows.scrolled, edit slider)
      :rows_then_panes => @by_rows_and_panes(rows.scrolled, panes, edit slider)
    })
  }

  best
}

// Scrolls the panes, and then any more that overlap them, which one search can't find.
fn Change.by_panes(self, panes: [Pane], edit slider: Slider) -> Text {
  proved require @options.has_left_right_margins, slider.is_for(@after)
  proved require every pane in panes { pane.fits(@after.width, @after.height()) }
  claim @is_made_by(result), slider.is_for(@after)

  var painter = Painter.resuming(@before, @options), shown = Shown.new(@before)
  scroll_panes(edit painter, edit shown, panes)
  more = plan_panes(shown, @after, edit slider).panes
  scroll_panes(edit painter, edit shown, more)
  repaint(painter, shown, @after, slider.plan_all(shown))
}

// Scrolls whole rows around those that slide. Returns none if none does, since `by_whole_rows` has
// tried that.
fn Change.by_rows_and_slides(self, scrolled: Shown, edit slider: Slider) -> Text? {
  proved require slider.is_for(@after), scrolled.height() == @after.height()
  claim slider.is_for(@after), if result is some(output) { @is_made_by(output) }

  var painter = Painter.resuming(@before, @options)
  shown = shift_rows(edit painter, @before, @shifts_around_slides(scrolled, edit slider))
  slides = slider.plan_all(shown)
  if slides.all(own => own.shifts.is_empty()) { return none }
  repaint(painter, shown, @after, slides)
}

// Does the same, but looks for panes once the rows have scrolled, since those may carry one along.
// `unscrolled` has the panes that were found before that.
fn Change.by_rows_and_panes(
  self,
  scrolled: Shown,
  unscrolled: Panes,
  edit slider: Slider,
) -> Text? {
  proved require @options.has_left_right_margins
  proved require slider.is_for(@after), scrolled.height() == @after.height()
  claim slider.is_for(@after), if result is some(output) { @is_made_by(output) }

  var painter = Painter.resuming(@before, @options)
  shifts = @shifts_around_slides(scrolled, edit slider)
  var shown = shift_rows(edit painter, @before, shifts)

  // If no row scrolled, the search would only find what it did before.
  is_worth_a_search = not shifts.is_empty() or unscrolled.has_sides
  panes = if is_worth_a_search { plan_panes(shown, @after, edit slider).panes } else { [] }
  scroll_panes(edit painter, edit shown, panes)
  slides = slider.plan_all(shown)
  if panes.is_empty() and slides.all(own => own.shifts.is_empty()) { return none }
  repaint(painter, shown, @after, slides)
}

// Plans the scroll of whole rows again, counting what each row would save by sliding if it stayed
// where it is. That's a slow search, so it's only made if the best scroll, which led to `scrolled`,
// has left a row wrong that could have slid.
fn Change.shifts_around_slides(self, scrolled: Shown, edit slider: Slider) -> List<Shift> {
  proved require slider.is_for(@after), scrolled.height() == @after.height()
  claim all_fit(result, @after.height()), slider.is_for(@after)

  scrolls = @scrolls else return []
  for y in 0..@after.height() {
    if scrolled.cells(y) != @after.cells(y) and slider.plan(y, @before.cells(y)).saving > 0 {
      return scrolls.plan_around(slider.plan_all(Shown.new(@before)).map(own => own.saving))
    }
  }

  scrolls.plan_around(List<Cost>.filled(@after.height(), 0))
}

fn shorter(take preferred: Text, take other: Text?) -> Text {
  if take other is some(text) and text.size < preferred.size { text } else { preferred }
}
