// Has the terminal move whole rows, a pane or a run of cells, and keeps track of what it then
// shows. Whatever a move would cut in two is blanked first.

import ./cell { Cell }
import ./grid { Grid }
import ./painter { Painter, can_slide }
import ./pane { Pane }
import ./paths { Moves }
import ./row { Row, has_whole_characters, is_filled, is_parted }
import ./shift { Shift, all_fit }
import ./showing { spots_of, spots_of_frame }
import ./shown { Shown }
import ./style { plain }
import ./terminal { blank_row }

// This is more than resetting the pen for a slide and setting it again could cost.
const sure_saving = 64

pub spec fn is_showing(painter: Painter, shown: Shown) -> Bool {
  painter.width() == shown.width()
    and painter.rows().size == shown.height()
    and every y in 0..shown.height() { painter.rows()[y] == spots_of(shown.cells(y)) }
}

pub spec fn is_same_update(painter: Painter, was: Painter) -> Bool {
  painter.start() == was.start()
    and painter.width() == was.width()
    and painter.options == was.options
}

// Deletes and inserts whole rows, before anything else is moved, and returns what's then shown.
pub fn shift_rows(edit painter: Painter, before: Grid, shifts: [Shift]) -> Shown {
  from before

  proved require before.width > 0, all_fit(shifts, before.height())
  proved require painter.width() == before.width, painter.rows() == spots_of_frame(before)
  claim is_same_update(painter, old painter), is_showing(painter, result)
  claim result.width() == before.width, result.height() == before.height()

  var sources = List<Size?>.filled_by(before.height(), y => y)
  for shift in shifts {
    // The terminal's rows and their sources are shifted in step.
    invariant is_same_update(painter, old painter), has_sources(painter, before, sources)

    painter.shift(shift, before.height())
    shift_sources(edit sources, shift)
  }

  Shown.scrolled(before, sources)
}

spec fn has_sources(painter: Painter, before: Grid, sources: [Size?]) -> Bool {
  painter.width() == before.width
    and painter.rows().size == before.height()
    and sources.size == before.height()
    and every y in 0..sources.size { is_from(painter.rows()[y], before, sources[y]) }
}

spec fn is_from(spots: [Cell?], before: Grid, source: Size?) -> Bool {
  y = source else return spots == blank_row(before.width)
  y < before.height() and spots == spots_of(before.cells(y))
}

fn shift_sources(edit rows: [Size?], shift: Shift) {
  proved require shift.fits(rows.size)
  claim every y in 0..rows.size {
    rows[y] == if shift.source(y, rows.size) is some(source) { (old rows)[source] } else { none }
  }

  Shift { kind, at: y, count } = shift
  kept = rows.size - y - count
  (from, to, first_blank) = if kind is :delete {
    (y + count, y, y + kept)
  } else {
    (y, y + count, y)
  }

  rows.copy_items(from, to, kept)
  rows[first_blank..first_blank + count].fill(none)
}

pub fn scroll_panes(edit painter: Painter, edit shown: Shown, panes: [Pane]) {
  proved require painter.options.has_left_right_margins, is_showing(painter, shown)
  proved require every pane in panes { pane.fits(shown.width(), shown.height()) }
  claim is_same_update(painter, old painter), is_showing(painter, shown)

  for pane in panes {
    part_sides(edit painter, edit shown, pane)
    scroll_pane(edit painter, edit shown, pane)
  }
}

spec fn are_sides_parted(shown: Shown, pane: Pane, bottom: Int) -> Bool {
  every y in pane.top..min(bottom, shown.height()) {
    is_parted(shown.cells(y), pane.left) and is_parted(shown.cells(y), pane.right)
  }
}

fn part_sides(edit painter: Painter, edit shown: Shown, pane: Pane) {
  proved require is_showing(painter, shown), pane.fits(shown.width(), shown.height())
  claim is_same_update(painter, old painter), is_showing(painter, shown)
  claim shown.height() == (old shown).height(), are_sides_parted(shown, pane, pane.bottom)

  for y in pane.top..pane.bottom {
    invariant is_same_update(painter, old painter), is_showing(painter, shown)
    invariant shown.height() == (old shown).height(), are_sides_parted(shown, pane, y)

    if is_parted(shown.cells(y), pane.left) and is_parted(shown.cells(y), pane.right) { continue }
    var row = Row.of(shown.cells(y))
    part(edit painter, y, edit row, pane.left)
    part(edit painter, y, edit row, pane.right)
    shown.set_row(y, row)
  }
}

fn scroll_pane(edit painter: Painter, edit shown: Shown, pane: Pane) {
  proved require is_showing(painter, shown), pane.fits(shown.width(), shown.height())
  proved require painter.options.has_left_right_margins, are_sides_parted(shown, pane, pane.bottom)
  claim is_same_update(painter, old painter), is_showing(painter, shown)
  claim shown.height() == (old shown).height()

  painter.scroll(pane, shown.width(), shown.height())
  rows = List.filled_by(pane.bottom - pane.top, at => {
    y = pane.top + at
    source = if pane.source(y) is some(from) { shown.cells(from) } else { shown.empty.cells }
    Row.spliced(shown.cells(y), source, pane.left, pane.right)
  })

  spec scrolled = painter.rows()
  prove every at in 0..rows.size { spots_of(rows[at].cells) == scrolled[pane.top + at] }
  for at, row in take rows {
    invariant shown.width() == painter.width(), shown.height() == scrolled.size
    invariant every y in 0..scrolled.size {
      pane.top + at <= y < pane.bottom or scrolled[y] == spots_of(shown.cells(y))
    }

    shown.set_row(pane.top + at, row)
  }
}

// Returns true if making the slides takes no more bytes than just painting row y. That depends on
// the pen that the rows above have left, which the plan didn't know, so a close call is tried both
// ways.
pub fn is_worth_sliding(
  painter: Painter,
  y: Size,
  shown: [Cell],
  wanted: [Cell],
  slides: Moves,
) -> Bool {
  require shown.size == wanted.size
  proved require has_whole_characters(shown),
    painter.can_paint(y, wanted),
    painter.rows()[y] == spots_of(shown)

  if slides.shifts.is_empty() { return false }
  if slides.saving >= sure_saving { return true }

  var sliding = painter.trial(), painting = painter.trial()
  slide_and_paint(edit sliding, y, shown, wanted, slides.shifts)
  painting.paint_row(y, shown, wanted)
  sliding.size() <= painting.size()
}

// Carries out the slides in row y, and then paints whatever differs.
pub fn slide_and_paint(
  edit painter: Painter,
  y: Size,
  shown: [Cell],
  wanted: [Cell],
  slides: [Shift],
) {
  spec was = (old painter).rows()
  require shown.size == wanted.size
  proved require has_whole_characters(shown),
    painter.can_paint(y, wanted),
    was[y] == spots_of(shown)
  claim is_same_update(painter, old painter)
  claim painter.rows() == was.with_item_at(y, spots_of(wanted))

  var row = Row.of(shown)
  for slide in slides {
    invariant is_same_update(painter, old painter)
    invariant row.cells.size == wanted.size
    invariant painter.rows() == was.with_item_at(y, spots_of(row.cells))

    if not can_slide(row.cells, slide) { break }
    part(edit painter, y, edit row, slide.cut(wanted.size))
    part(edit painter, y, edit row, slide.at)
    painter.slide(y, slide, edit row)
  }

  painter.paint_row(y, row.cells, wanted)
}

// Blanks the character in column x of row y, if it may reach into the column before.
fn part(edit painter: Painter, y: Size, edit row: Row, x: Size) {
  spec was = (old painter).rows()
  require x <= row.cells.size
  proved require painter.can_paint(y, row.cells), was[y] == spots_of(row.cells)
  claim is_same_update(painter, old painter)
  claim painter.rows() == was.with_item_at(y, spots_of(row.cells))
  claim is_parted(row.cells, x)
  claim row == old row or is_filled(row.cells, (old row).cells, x, x + 1, plain)

  if is_parted(row.cells, x) { return }
  shown = copy row
  row.fill(x, x + 1, plain)
  painter.paint_row(y, shown.cells, row.cells)
}
