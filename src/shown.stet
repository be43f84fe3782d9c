// What the terminal shows partway through an update, once some rows or panes have been moved. A row
// is only copied from the old frame if it has been changed.

import ./cell { Cell, blank }
import ./grid { Grid }
import ./row { Row, has_whole_characters }
import ./style { plain }

type Line = old_row(Size) | blank | changed(Row)

pub type Shown { before: read Grid, pub readonly empty: Row, lines: List<Line> }
  claim @lines.size == @before.height(), every line in @lines { fits(line, @before) }
  claim @empty.cells.size == @before.width, every cell in @empty.cells { cell == blank(plain) }
  claim every method {
    @width() == (old self).width() and @height() == (old self).height()
  }

spec fn fits(line: Line, before: Grid) -> Bool {
  match line {
    :old_row(y) => y < before.height()
    :blank => true
    :changed(row) => row.cells.size == before.width
  }
}

// Returns the frame with nothing moved.
pub fn Shown.new(before: Grid) -> Shown {
  claim result.width() == before.width, result.height() == before.height()
  claim every y in 0..before.height() { result.cells(y) == before.cells(y) }

  lines = List<Line>.filled_by(before.height(), y => :old_row(y))
  Shown { before, empty: Row.new(before.width), lines }
}

// Returns the frame with each row brought from its source, or blank if it has none.
pub fn Shown.scrolled(before: Grid, sources: [Size?]) -> Shown {
  proved require sources.size == before.height()
  proved require every source in sources {
    if source is some(y) { y < before.height() }
  }

  claim result.width() == before.width, result.height() == before.height()
  claim every y in 0..sources.size {
    if sources[y] is some(source) {
      result.cells(y) == before.cells(source)
    } else {
      every cell in result.cells(y) { cell == blank(plain) }
    }
  }

  lines: List<Line> = sources.map(source => if source is some(y) { :old_row(y) } else { :blank })
  Shown { before, empty: Row.new(before.width), lines }
}

pub fn Shown.width(self) -> Size { @before.width }
pub fn Shown.height(self) -> Size { @lines.size }

pub fn Shown.cells(self, y: Size) -> [Cell] {
  require y < @height()
  claim never panics
  claim result.size == @width(), has_whole_characters(result)

  match @lines[y] {
    :old_row(source) => @before.cells(source)
    :blank => @empty.cells
    :changed(row) => row.cells
  }
}

pub fn Shown.set_row(edit self, y: Size, take row: Row) {
  proved require y < @height(), row.cells.size == @width()
  claim every at in 0..@height() {
    @cells(at) == if at == y { (old row).cells } else { (old self).cells(at) }
  }

  @lines[y] = :changed(row)
}
