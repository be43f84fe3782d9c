// Turns whole frames into output.

import ./grid { Grid }
import ./painter { Painter }
import ./row { Row }

pub fn redraw(frame: Grid) -> Text {
  if frame.width == 0 or frame.height() == 0 { return "" }

  var painter = Painter.clearing()
  empty = Row.new(frame.width)
  for y in 0..frame.height() { painter.paint_row(y, empty.cells, frame.cells(y)) }
  painter.finish(frame.cursor)
}
