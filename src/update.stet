// Turns whole frames into output.

import ./grid { Grid }
import ./painter { Options, Painter }
import ./row { Row }
import ./scrolling { Shift, plan }

pub fn redraw(frame: Grid, options: Options) -> Text {
  if frame.width == 0 or frame.height() == 0 { return "" }

  var painter = Painter.clearing(options)
  empty = Row.new(frame.width)
  for y in 0..frame.height() { painter.paint_row(y, empty.cells, frame.cells(y)) }
  painter.finish(frame)
}

pub fn diff(before: Grid, after: Grid, options: Options) -> Text {
  if before == after { return "" }
  if before.width != after.width or before.height() != after.height() {
    return redraw(after, options)
  }

  var best = patch(before, after, [], options)
  shifts = plan(before, after)
  if not shifts.is_empty() { best = shorter(best, patch(before, after, shifts, options)) }
  shorter(best, redraw(after, options))
}

// Carries out the shifts, and then paints whatever differs.
fn patch(before: Grid, after: Grid, shifts: [Shift], options: Options) -> Text {
  height = after.height()
  empty = Row.new(after.width)
  var painter = Painter.resuming(before.cursor, options)
  for shift in shifts { painter.shift(shift, height) }
  shown = sources(height, shifts)
    .map(source => if source is some(y) { before.cells(y) } else { empty.cells[..] })

  var used_height = height
  while used_height > 0 and after.cells(used_height - 1) == empty.cells { used_height -= 1 }
  for y in 0..used_height { painter.paint_row(y, shown[y], after.cells(y)) }

  // Where the rest of the frame is blank, one sequence can erase several rows.
  var leftovers = List<Size>()
  for y in used_height..height {
    if shown[y] != empty.cells { leftovers.push(y) }
  }

  match leftovers {
    [] => {}
    [y] => painter.paint_row(y, shown[y], empty.cells)
    [y, ..] => painter.erase_from_row(y)
  }

  painter.finish(after)
}

// Returns the row that each one comes from after the shifts, or none if it's a new, blank one.
fn sources(height: Size, shifts: [Shift]) -> List<Size?> {
  var rows = List<Size?>.filled_by(height, y => y)
  for Shift { kind, y, count } in shifts {
    kept = height - y - count
    (from, to, first_blank) = if kind is :delete {
      (y + count, y, y + kept)
    } else {
      (y, y + count, y)
    }

    rows.copy_items(from, to, kept)
    rows[first_blank..first_blank + count].fill(none)
  }

  rows
}

fn shorter(take preferred: Text, take other: Text) -> Text {
  if other.size < preferred.size { other } else { preferred }
}
