// Has the terminal move text sideways, after blanking whatever that would cut in two.

import ./cell { Cell, has_disputed_width }
import ./painter { Painter, can_slide }
import ./paths { Shift }
import ./row { Row, has_whole_characters, is_filled }
import ./showing { spots_of }
import ./style { plain }

// Carries out the slides in row y, and then paints whatever differs.
pub fn slide_and_paint(
  edit painter: Painter,
  y: Size,
  shown: [Cell],
  wanted: [Cell],
  slides: [Shift],
) {
  spec was = (old painter).rows()
  require shown.size == wanted.size
  proved require has_whole_characters(shown),
    painter.can_paint(y, wanted),
    was[y] == spots_of(shown)
  claim painter.start() == (old painter).start(), painter.width() == (old painter).width()
  claim painter.rows() == was.with_item_at(y, spots_of(wanted))

  var row = Row.of(shown)
  for slide in slides {
    invariant painter.start() == (old painter).start(), painter.width() == wanted.size
    invariant row.cells.size == wanted.size
    invariant painter.rows() == was.with_item_at(y, spots_of(row.cells))

    if not can_slide(row.cells, slide) { break }
    part(edit painter, y, edit row, slide.cut(wanted.size))
    part(edit painter, y, edit row, slide.at)
    painter.slide(y, slide, edit row)
  }

  painter.paint_row(y, row.cells, wanted)
}

// Blanks the character in column x of row y, if it may reach into the column before.
fn part(edit painter: Painter, y: Size, edit row: Row, x: Size) {
  spec was = (old painter).rows()
  require x <= row.cells.size
  proved require painter.can_paint(y, row.cells), was[y] == spots_of(row.cells)
  claim painter.start() == (old painter).start(), painter.width() == (old painter).width()
  claim painter.rows() == was.with_item_at(y, spots_of(row.cells))
  claim is_parted(row.cells, x)
  claim row == old row or is_filled(row.cells, (old row).cells, x, x + 1, plain)

  if is_parted(row.cells, x) { return }
  shown = copy row
  row.fill(x, x + 1, plain)
  painter.paint_row(y, shown.cells, row.cells)
}

fn is_parted(row: [Cell], x: Size) -> Bool {
  require x <= row.size

  x == 0 or x == row.size or (row[x].width > 0 and not has_disputed_width(row[x]))
}
