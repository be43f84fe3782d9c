// Turns whole frames into output.

import ./grid { Grid }
import ./painter { Painter }
import ./row { Row }

pub fn redraw(frame: Grid) -> Text {
  if frame.width == 0 or frame.height() == 0 { return "" }

  var painter = Painter.clearing()
  empty = Row.new(frame.width)
  for y in 0..frame.height() { painter.paint_row(y, empty.cells, frame.cells(y)) }
  painter.finish(frame)
}

pub fn diff(before: Grid, after: Grid) -> Text {
  if before == after { return "" }
  if before.width != after.width or before.height() != after.height() { return redraw(after) }

  shorter(patch(before, after), redraw(after))
}

fn patch(before: Grid, after: Grid) -> Text {
  var painter = Painter.resuming(before.cursor)
  for y in 0..after.height() { painter.paint_row(y, before.cells(y), after.cells(y)) }
  painter.finish(after)
}

fn shorter(take preferred: Text, take other: Text) -> Text {
  if other.size < preferred.size { other } else { preferred }
}
