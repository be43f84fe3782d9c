// Turns whole frames into output.

import ./grid { Grid }
import ./painter { Options, Painter }
import ./row { Row }

pub fn redraw(frame: Grid, options: Options) -> Text {
  if frame.width == 0 or frame.height() == 0 { return "" }

  var painter = Painter.clearing(options)
  empty = Row.new(frame.width)
  for y in 0..frame.height() { painter.paint_row(y, empty.cells, frame.cells(y)) }
  painter.finish(frame)
}

pub fn diff(before: Grid, after: Grid, options: Options) -> Text {
  if before == after { return "" }
  if before.width != after.width or before.height() != after.height() {
    return redraw(after, options)
  }

  shorter(patch(before, after, options), redraw(after, options))
}

fn patch(before: Grid, after: Grid, options: Options) -> Text {
  var painter = Painter.resuming(before.cursor, options)
  empty = Row.new(after.width)
  var used_height = after.height()
  while used_height > 0 and after.cells(used_height - 1) == empty.cells { used_height -= 1 }
  for y in 0..used_height { painter.paint_row(y, before.cells(y), after.cells(y)) }

  // Where the rest of the frame is blank, one sequence can erase several rows.
  var leftovers = List<Size>()
  for y in used_height..after.height() {
    if before.cells(y) != empty.cells { leftovers.push(y) }
  }

  match leftovers {
    [] => {}
    [y] => painter.paint_row(y, before.cells(y), empty.cells)
    [y, ..] => painter.erase_from_row(y)
  }

  painter.finish(after)
}

fn shorter(take preferred: Text, take other: Text) -> Text {
  if other.size < preferred.size { other } else { preferred }
}
