// The grid that a program paints each frame into.

import ./cell { Cell, blank, cell_of, each_cell }
import ./row { Row, has_whole_characters, is_filled }
import ./style { Style }
import ./title { is_title, title_of }

// A column and a row, counted from 0 at the top left.
pub data Position { x: Size, y: Size }

// One frame. Whatever is painted outside it is clipped.
pub type Grid {
  pub readonly width: Size,
  rows: List<Row>,
  pub readonly cursor: Position?,  // This is none while the cursor is hidden.
  pub readonly title: Text?,       // With none, the terminal keeps the title that it has.
}
  claim every row in @rows { row.cells.size == @width }
  claim if @cursor is some(cursor) { cursor.x < @width and cursor.y < @rows.size }
  claim if @title is some(text) { is_title(text) }
  claim every method { @width == old @width and @rows.size == old @rows.size }

pub Grid is Equal

// Returns a blank grid, with the cursor hidden and no title.
pub fn Grid.new(width: Size, height: Size) -> Grid {
  claim never panics
  claim result.width == width, result.height() == height, result.cursor is none
  claim result.title is none
  claim every y in 0..height {
    every cell in result.cells(y) { cell == blank(Style {}) }
  }

  Grid { width, rows: List.filled(height, Row.new(width)), cursor: none, title: none }
}

pub fn Grid.height(self) -> Size { @rows.size }

// Returns the cells of row y, with one for each column.
pub fn Grid.cells(self, y: Size) -> [Cell] {
  require y < @height()
  claim never panics
  claim result.size == @width, has_whole_characters(result)

  @rows[y].cells
}

// Returns the text of row y, without its styles.
pub fn Grid.row_text(self, y: Size) -> Text {
  require y < @height()
  claim never panics

  @cells(y).map(cell => cell.text()).join("")
}

// Paints text on one row, without wrapping. A wide character that's cut by an edge of the grid is
// shown as a space, and a control character, even a tab or a newline, is shown as U+FFFD.
pub fn Grid.write(edit self, x: Int, y: Int, text: Str, style: Style = Style {}) {
  claim never panics except [cell_of]
  claim @cursor == old @cursor, @title == old @title
  claim every other in 0..@rows.size { other == y or @rows[other] == (old @rows)[other] }

  if not (0 <= y < @height()) { return }

  var start = x
  each_cell(text, style, cell => {
    invariant every other in 0..@rows.size { other == y or @rows[other] == (old @rows)[other] }

    if start >= @width { return }
    end = start + cell.width
    if start >= 0 and end <= @width {
      @rows[y].put(start, cell)
    } else {
      @rows[y].fill(max(start, 0), end.clamp(0, @width), style)
    }

    start = end
  })
}

// Paints a rectangle with spaces.
pub fn Grid.fill(edit self, x: Int, y: Int, width: Int, height: Int, style: Style = Style {}) {
  claim never panics
  claim @cursor == old @cursor, @title == old @title
  claim every row in 0..@rows.size {
    if y <= row < y + height {
      is_filled(@rows[row].cells, (old @rows)[row].cells, x, x + width, style)
    } else {
      @rows[row] == (old @rows)[row]
    }
  }

  (left, right) = clip(x, width, @width)
  (top, bottom) = clip(y, height, @height())
  for row in top..bottom { @rows[row].fill(left, right, style) }
}

// Makes the grid as it was when it was new.
pub fn Grid.clear(edit self) {
  claim never panics
  claim @cursor is none, @title is none
  claim every y in 0..@height() {
    every cell in @cells(y) { cell == blank(Style {}) }
  }

  @fill(0, 0, @width, @height())
  @hide_cursor()
  @remove_title()
}

// A cursor that's outside the grid is hidden.
pub fn Grid.show_cursor(edit self, x: Int, y: Int) {
  claim never panics
  claim @rows == old @rows, @title == old @title
  claim (@cursor is not none) == (0 <= x < @width and 0 <= y < @height())
  claim if @cursor is some(cursor) { cursor.x == x and cursor.y == y }

  @cursor = if 0 <= x < @width and 0 <= y < @height() { Position { x, y } } else { none }
}

pub fn Grid.hide_cursor(edit self) { @cursor = none }

// Sets the title of the terminal's window or tab. A control character, even a tab or a newline,
// becomes U+FFFD.
pub fn Grid.set_title(edit self, text: Str) {
  claim never panics
  claim @rows == old @rows, @cursor == old @cursor
  claim @title is not none, if is_title(text) { @title == text }

  @title = title_of(text)
}

pub fn Grid.remove_title(edit self) {
  claim never panics
  claim @rows == old @rows, @cursor == old @cursor, @title is none

  @title = none
}

// Returns the start and the end of the part of a span that lies in 0..limit.
fn clip(start: Int, size: Int, limit: Size) -> (Size, Size) {
  claim every at: Int {
    (result.0 <= at < result.1) == (start <= at < start + size and 0 <= at < limit)
  }

  end = i128(start) + i128(size)
  (start.clamp(0, limit), Int(min(max(end, 0), i128(limit))))
}
