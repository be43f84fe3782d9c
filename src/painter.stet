// Builds one update, and keeps track of what it does to the terminal's cursor and pen.

import ./cell { Cell, write_text }
import ./grid { Position }
import ./motion { Cursor, route }
import ./style { Style, plain, write_change }

pub type Painter { out: Text, pen: Style, cursor: Cursor, is_cursor_shown: Bool? }

// Starts from a terminal in any state, by resetting its pen and its margins and clearing it.
pub fn Painter.clearing() -> Painter {
  Painter {
    out: "\u{1b}[m\u{1b}[r\u{1b}[H\u{1b}[J",
    pen: plain,
    cursor: :at(Position { x: 0, y: 0 }),
    is_cursor_shown: none,
  }
}

// Starts from what an earlier update left. If that hid the cursor, it could be anywhere.
pub fn Painter.resuming(cursor: Position?) -> Painter {
  Painter {
    out: "",
    pen: plain,
    cursor: if cursor is some(position) { :at(position) } else { :unknown },
    is_cursor_shown: cursor is not none,
  }
}

// Turns row y from what's shown into what's wanted.
//
// It goes from left to right. Overwriting the first half of a wide character spoils the second
// half, but that cell then differs too, and is painted next.
pub fn Painter.paint_row(edit self, y: Size, shown: [Cell], wanted: [Cell]) {
  require shown.size == wanted.size

  for x, cell in wanted {
    if cell.width > 0 and cell != shown[x] {
      @move_to(Position { x, y })
      @set_pen(cell.style)
      write_text(edit @out, cell)
      end = x + cell.width
      @cursor = if end < wanted.size { :at(Position { x: end, y }) } else { :past_edge(y) }
    }
  }
}

// Leaves the pen plain and the cursor as the frame asks, and returns the whole update.
pub fn Painter.finish(take self, cursor: Position?) -> Text {
  if cursor is some(position) { @move_to(position) }
  @set_pen(plain)
  if @is_cursor_shown != (cursor is not none) {
    @out.add(if cursor is none { "\u{1b}[?25l" } else { "\u{1b}[?25h" })
  }

  @out
}

fn Painter.move_to(edit self, target: Position) {
  route(@cursor, target).write(edit @out)
  @cursor = :at(target)
}

fn Painter.set_pen(edit self, style: Style) {
  write_change(edit @out, @pen, style)
  @pen = style
}
