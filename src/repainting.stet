// The last step of an update, which paints whatever the moves have left wrong.

import ./grid { Grid }
import ./moving { is_showing, is_worth_sliding, slide_and_paint }
import ./painter { Painter }
import ./paths { Moves }
import ./showing { draws, spots_of }
import ./shown { Shown }
import ./terminal { blank_row }

// Returns the whole update. If slides are given, each row's are made just before it's painted.
pub fn repaint(take painter: Painter, shown: Shown, after: Grid, slides: [Moves] = []) -> Text {
  spec start = (old painter).start()
  require shown.width() == after.width, shown.height() == after.height()
  proved require after.width > 0, is_showing(painter, shown)
  claim draws(start, result, after)

  height = after.height()
  empty = shown.empty
  prove spots_of(empty.cells) == blank_row(after.width)
  spec shifted = painter.rows()
  var used_height = height
  while used_height > 0 and after.cells(used_height - 1) == empty.cells {
    invariant used_height <= height,
      every y in used_height..height { after.cells(y) == empty.cells }

    used_height -= 1
  }

  for y in 0..used_height {
    invariant painter.start() == start,
      painter.width() == after.width,
      painter.rows().size == height
    invariant every at in 0..height {
      painter.rows()[at] == if at < y { spots_of(after.cells(at)) } else { shifted[at] }
    }

    row = shown.cells(y)
    if slides.get(y) is some(own) and is_worth_sliding(painter, y, row, after.cells(y), own) {
      slide_and_paint(edit painter, y, row, after.cells(y), own.shifts)
    } else {
      painter.paint_row(y, row, after.cells(y))
    }
  }

  // Where the rest of the frame is blank, one sequence can erase several rows.
  var first: Size? = none, last = 0
  for y in used_height..height {
    invariant if first is some(top) { used_height <= top <= last < y }
    invariant every at in used_height..y {
      (first is some(top) and top <= at <= last) or shifted[at] == blank_row(after.width)
    }

    if shown.cells(y) != empty.cells { (first, last) = (first else y, y) }
  }

  match first {
    none => {}
    some(y) if y == last => painter.paint_row(y, shown.cells(y), empty.cells)
    some(y) => painter.erase_from_row(y)
  }

  prove every y in 0..height { painter.rows()[y] == spots_of(after.cells(y)) }
  painter.finish(after)
}
