// A rectangle of the screen that scrolls by itself.

import ./shift { Offset }

// Its text rises by the offset, or sinks if that's negative, and the rows that it leaves are blank.
pub data Pane { left: Size, right: Size, top: Size, bottom: Size, offset: Offset }

// Margins have to have at least two rows or columns between them.
pub fn Pane.fits(self, width: Size, height: Size) -> Bool {
  @left + 2 <= @right <= width and @bottom <= height and 0 < @offset.abs() < @bottom - @top
}

// Returns the row whose text comes to row y of the pane, or none if that's left blank.
pub fn Pane.source(self, y: Size) -> Size? {
  if @top <= y + @offset < @bottom { y + @offset } else { none }
}

pub fn Pane.overlaps(self, other: Pane) -> Bool {
  @left < other.right and other.left < @right and @top < other.bottom and other.top < @bottom
}
