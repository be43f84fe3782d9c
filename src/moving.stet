// Has the terminal move text sideways or scroll a pane, after blanking whatever that would cut in
// two.

import ./cell { Cell }
import ./grid { Grid }
import ./painter { Painter, can_slide }
import ./pane { Pane }
import ./paths { Moves }
import ./row { Row, has_whole_characters, is_filled, is_parted }
import ./shift { Shift }
import ./showing { spots_of, spots_of_frame }
import ./style { plain }

// This is more than resetting the pen for a slide and setting it again could cost.
const sure_saving = 64

// Returns true if making the slides takes no more bytes than just painting row y. That depends on
// the pen that the rows above have left, which the plan didn't know, so a close call is tried both
// ways.
pub fn is_worth_sliding(
  painter: Painter,
  y: Size,
  shown: [Cell],
  wanted: [Cell],
  slides: Moves,
) -> Bool {
  require shown.size == wanted.size
  proved require has_whole_characters(shown),
    painter.can_paint(y, wanted),
    painter.rows()[y] == spots_of(shown)

  if slides.shifts.is_empty() { return false }
  if slides.saving >= sure_saving { return true }

  var sliding = painter.trial(), painting = painter.trial()
  slide_and_paint(edit sliding, y, shown, wanted, slides.shifts)
  painting.paint_row(y, shown, wanted)
  sliding.size() <= painting.size()
}

// Carries out the slides in row y, and then paints whatever differs.
pub fn slide_and_paint(
  edit painter: Painter,
  y: Size,
  shown: [Cell],
  wanted: [Cell],
  slides: [Shift],
) {
  spec was = (old painter).rows()
  require shown.size == wanted.size
  proved require has_whole_characters(shown),
    painter.can_paint(y, wanted),
    was[y] == spots_of(shown)
  claim is_same_update(painter, old painter)
  claim painter.rows() == was.with_item_at(y, spots_of(wanted))

  var row = Row.of(shown)
  for slide in slides {
    invariant is_same_update(painter, old painter)
    invariant row.cells.size == wanted.size
    invariant painter.rows() == was.with_item_at(y, spots_of(row.cells))

    if not can_slide(row.cells, slide) { break }
    part(edit painter, y, edit row, slide.cut(wanted.size))
    part(edit painter, y, edit row, slide.at)
    painter.slide(y, slide, edit row)
  }

  painter.paint_row(y, row.cells, wanted)
}

// Returns what's shown once the panes have been scrolled.
pub fn scroll_panes(edit painter: Painter, before: Grid, panes: [Pane]) -> Grid {
  proved require painter.options.has_left_right_margins
  proved require is_showing(painter, before)
  proved require every pane in panes { pane.fits(before.width, before.height()) }
  claim is_same_update(painter, old painter), is_showing(painter, result)
  claim result.width == before.width, result.height() == before.height()

  var rows = List.filled_by(before.height(), y => Row.of(before.cells(y)))
  for pane in panes {
    invariant is_same_update(painter, old painter),
      shows_rows(painter, rows),
      rows.size == before.height()

    part_sides(edit painter, edit rows, pane, before.width)
    scroll_pane(edit painter, edit rows, pane, before.width)
  }

  Grid.of_rows(before.width, rows)
}

pub spec fn is_showing(painter: Painter, frame: Grid) -> Bool {
  painter.width() == frame.width and painter.rows() == spots_of_frame(frame)
}

pub spec fn is_same_update(painter: Painter, was: Painter) -> Bool {
  painter.start() == was.start()
    and painter.width() == was.width()
    and painter.options == was.options
}

spec fn shows_rows(painter: Painter, rows: [Row]) -> Bool {
  painter.rows().size == rows.size and every y in 0..rows.size {
    rows[y].cells.size == painter.width() and painter.rows()[y] == spots_of(rows[y].cells)
  }
}

spec fn are_sides_parted(rows: [Row], pane: Pane, bottom: Int) -> Bool {
  every y in pane.top..min(bottom, rows.size) {
    is_parted(rows[y].cells, pane.left) and is_parted(rows[y].cells, pane.right)
  }
}

fn part_sides(edit painter: Painter, edit rows: [Row], pane: Pane, width: Size) {
  proved require shows_rows(painter, rows), width == painter.width(), pane.fits(width, rows.size)
  claim is_same_update(painter, old painter), shows_rows(painter, rows)
  claim are_sides_parted(rows, pane, pane.bottom)

  for y in pane.top..pane.bottom {
    invariant is_same_update(painter, old painter),
      shows_rows(painter, rows),
      are_sides_parted(rows, pane, y)

    part(edit painter, y, edit rows[y], pane.left)
    part(edit painter, y, edit rows[y], pane.right)
  }
}

fn scroll_pane(edit painter: Painter, edit rows: [Row], pane: Pane, width: Size) {
  proved require shows_rows(painter, rows), width == painter.width(), pane.fits(width, rows.size)
  proved require painter.options.has_left_right_margins, are_sides_parted(rows, pane, pane.bottom)
  claim is_same_update(painter, old painter), shows_rows(painter, rows)

  painter.scroll(pane, width, rows.size)
  (was, empty) = (copy rows[pane.top..pane.bottom], Row.new(width))
  for y in pane.top..pane.bottom {
    source = if pane.source(y) is some(from) { was[from - pane.top] } else { empty }
    rows[y].splice(source, pane.left, pane.right)
  }
}

// Blanks the character in column x of row y, if it may reach into the column before.
fn part(edit painter: Painter, y: Size, edit row: Row, x: Size) {
  spec was = (old painter).rows()
  require x <= row.cells.size
  proved require painter.can_paint(y, row.cells), was[y] == spots_of(row.cells)
  claim is_same_update(painter, old painter)
  claim painter.rows() == was.with_item_at(y, spots_of(row.cells))
  claim is_parted(row.cells, x)
  claim row == old row or is_filled(row.cells, (old row).cells, x, x + 1, plain)

  if is_parted(row.cells, x) { return }
  shown = copy row
  row.fill(x, x + 1, plain)
  painter.paint_row(y, shown.cells, row.cells)
}
