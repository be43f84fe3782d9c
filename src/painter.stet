// Builds one update, and keeps track of what it does to the terminal's cursor and pen.

import ./cell {
  Cell, has_disputed_width, has_unsettled_part, is_blank, is_narrow_with_marks, may_be_drawn_wide,
  may_end_in_joiner, text_size, widest, write_text,
}
import ./erasing { choose_erasure }
import ./grid { Grid, Position }
import ./motion { Cursor, command_size, route, write_command }
import ./scrolling { Shift }
import ./style { Style, change_size, plain, write_change }

pub data Options {
  // Whether the terminal gives erased cells the current background color (`bce` in terminfo). Most
  // do, and then colored areas take far fewer bytes. GNU Screen doesn't by default.
  erases_in_color: Bool = false,
}

pub type Painter { options: Options, out: Text, pen: Style, cursor: Cursor, is_cursor_shown: Bool? }

// Starts from a terminal in any state, by resetting its pen and its margins and clearing it.
pub fn Painter.clearing(options: Options) -> Painter {
  Painter {
    options,
    out: "\u{1b}[m\u{1b}[r\u{1b}[H\u{1b}[J",
    pen: plain,
    cursor: :at(Position { x: 0, y: 0 }),
    is_cursor_shown: none,
  }
}

// Starts from what an earlier update left. If that hid the cursor, it could be anywhere.
pub fn Painter.resuming(cursor: Position?, options: Options) -> Painter {
  Painter {
    options,
    out: "",
    pen: plain,
    cursor: if cursor is some(position) { :at(position) } else { :unknown },
    is_cursor_shown: cursor is not none,
  }
}

// Deletes or inserts rows on a screen of this height. Unlike scrolling between margins, this leaves
// no mode set. It's done in column 0, since only some terminals move the cursor there.
pub fn Painter.shift(edit self, shift: Shift, height: Size) {
  @set_pen(plain)
  if shift.kind is :delete and shift.y == 0 and @prefers_line_feeds(shift.count, height) {
    @move_to(Position { x: 0, y: height - 1 })
    @out.add("\n".repeat(shift.count))
  } else {
    @move_to(Position { x: 0, y: shift.y })
    write_command(edit @out, shift.count, if shift.kind is :delete { 'M' } else { 'L' })
  }
}

// Line feeds on the last row delete rows at the top too, and leave the cursor near the new rows.
fn Painter.prefers_line_feeds(self, count: Size, height: Size) -> Bool {
  (top, bottom) = (Position { x: 0, y: 0 }, Position { x: 0, y: height - 1 })
  first_new = Position { x: 0, y: height - count }
  by_feeding = route(@cursor, bottom).size() + count + route(:at(bottom), first_new).size()
  by_deleting = route(@cursor, top).size() + command_size(count) + route(:at(top), first_new).size()
  by_feeding < by_deleting
}

// Turns row y from what's shown into what's wanted.
//
// It goes from left to right. Overwriting the first half of a wide character spoils the second
// half, but that cell then differs too, and is painted next.
pub fn Painter.paint_row(edit self, y: Size, shown: [Cell], wanted: [Cell]) {
  require shown.size == wanted.size

  var erased_until = 0, spaces_until = 0, spoiled_until = 0
  for x, cell in wanted {
    if x < erased_until or cell.width == 0 { continue }
    if x >= spoiled_until and cell == shown[x] { continue }
    position = Position { x, y }
    if x >= max(spaces_until, spoiled_until) and @can_erase_to(cell) {
      (erasure, end) = choose_erasure(shown, wanted, x)
      match erasure {
        :with_spaces => spaces_until = end
        :to_edge => return @erase_to_edge(position, wanted)
        :cells(count) => {
          @reach(position, cell.style, wanted)
          write_command(edit @out, count, 'X')
          erased_until = end
          continue
        }
      }
    }

    @reach(position, cell.style, wanted)
    if has_disputed_width(cell) {
      @put_disputed(position, wanted)
      spoiled_until = max(spoiled_until, x + widest(cell))
      if has_unsettled_part(cell) {
        spoiled_until = max(spoiled_until, @mend_left_of(position, wanted))
      } else if x == wanted.size - 1 and is_narrow_with_marks(cell) {
        @remove_stray_marks(position, wanted)
      }
    } else {
      @put(position, wanted)
    }
  }
}

// The cells just before the position may be blank too, and it may be cheaper to start with them.
fn Painter.erase_to_edge(edit self, position: Position, row: [Cell]) {
  blank = row[position.x]
  var earliest = position
  while earliest.x > 0 and row[earliest.x - 1] == blank { earliest.x -= 1 }
  is_closer = route(@cursor, earliest).size() < route(@cursor, position).size()
  @reach(if is_closer { earliest } else { position }, blank.style, row)
  @out.add("\u{1b}[K")
}

// Makes row y and all those below it blank.
pub fn Painter.erase_from_row(edit self, y: Size) {
  @move_to(Position { x: 0, y })
  @set_pen(plain)
  @out.add("\u{1b}[J")
}

// Leaves the pen plain and the cursor as the frame asks, and returns the whole update.
pub fn Painter.finish(take self, frame: Grid) -> Text {
  cursor = frame.cursor
  if cursor is some(position) { @reach(position, plain, frame.cells(position.y)) }
  @set_pen(plain)
  if @is_cursor_shown != (cursor is not none) {
    @out.add(if cursor is none { "\u{1b}[?25l" } else { "\u{1b}[?25h" })
  }

  @out
}

// An erased cell has no attributes, and at most a background color.
fn Painter.can_erase_to(self, cell: Cell) -> Bool {
  erased = if @options.erases_in_color {
    Style { background: cell.style.background }
  } else {
    plain
  }

  is_blank(cell) and cell.style == erased
}

// Gets the cursor to the target with the pen in a style. It either moves there, or writes the cells
// in between again, starting from the cursor's column or from the left edge.
fn Painter.reach(edit self, target: Position, style: Style, row: [Cell]) {
  if @cursor != :at(target) {
    var start = target.x, best = route(@cursor, target).size() + change_size(@pen, style)
    for x in [if @cursor is :at(position) { position.x } else { 0 }, 0] {
      // Each column takes at least a byte, which rules out a long gap without a look at it.
      if not (0 < target.x - x < best) or row[x].width == 0 or row[target.x].width == 0 { continue }
      if row[x..target.x].any(cell => has_disputed_width(cell)) { continue }
      size =
        route(@cursor, Position { x, y: target.y }).size() + @rewrite_size(row[x..target.x], style)
      if size < best { (start, best) = (x, size) }
    }

    @move_to(Position { x: start, y: target.y })
    for x in start..target.x {
      if row[x].width > 0 { @put(Position { x, y: target.y }, row) }
    }
  }

  @set_pen(style)
}

// Returns the number of bytes that it takes to write the cells, and then change to the last style.
fn Painter.rewrite_size(self, cells: [Cell], last_style: Style) -> Int {
  var size = 0, pen = @pen
  for cell in cells {
    size += change_size(pen, cell.style) + text_size(cell)
    pen = cell.style
  }

  size + change_size(pen, last_style)
}

// Writes the row's cell at a position that the cursor has reached.
fn Painter.put(edit self, position: Position, row: [Cell]) {
  cell = row[position.x]
  @set_pen(cell.style)
  write_text(edit @out, cell)
  @cursor = cursor_after(position, row)
}

// Writes a cell that the terminal may draw at another width. In case that's narrower, its columns
// are blanked first. In case it's wider, it isn't allowed to wrap, and the caller has to paint the
// cells after it again.
fn Painter.put_disputed(edit self, position: Position, row: [Cell]) {
  cell = row[position.x]
  @set_pen(cell.style)
  @out.add(" ".repeat(cell.width))
  @cursor = cursor_after(position, row)
  @move_to(position)

  // In column 0, tmux 3.3a only clears a wide character that's cut in half while wrapping is off.
  needs_cutting = position.x == 0 and row.size > 1 and may_be_drawn_wide(cell)
  stops_wrapping = needs_cutting or position.x + widest(cell) > row.size
  if stops_wrapping { @out.add("\u{1b}[?7l") }
  write_text(edit @out, cell)

  // tmux would join the next character that it's sent, so it's given an invisible one.
  if may_end_in_joiner(cell) { @out.push_char('\u{200c}') }
  if needs_cutting { @out.add("\u{1b}[2G ") }
  if stops_wrapping { @out.add("\u{1b}[?7h") }
  @cursor = :in_row(position.y)
}

// Writes the cell before an unsettled one again. A terminal adds whatever it gives no columns to
// that cell, and may pull a wide character back over it from the last column. Returns the column
// that this may spoil the row up to.
fn Painter.mend_left_of(edit self, position: Position, row: [Cell]) -> Int {
  x = row[..position.x].find_last_where(cell => cell.width > 0) else return 0
  if has_unsettled_part(row[x]) { return 0 }  // That one is allowed to look wrong too.

  left = Position { x, y: position.y }
  @move_to(left)
  if has_disputed_width(row[x]) {
    @put_disputed(left, row)
    x + widest(row[x])
  } else {
    @put(left, row)
    0
  }
}

// Writes the cell before the last column again, since tmux adds that column's marks to it while
// wrapping is off. A disputed one is left as it is, as writing it could cover the last column.
fn Painter.remove_stray_marks(edit self, position: Position, row: [Cell]) {
  x = row[..position.x].find_last_where(cell => cell.width > 0) else return
  if has_disputed_width(row[x]) { return }

  left = Position { x, y: position.y }
  @move_to(left)
  @put(left, row)
}

fn cursor_after(position: Position, row: [Cell]) -> Cursor {
  end = position.x + row[position.x].width
  if end < row.size { :at(Position { x: end, y: position.y }) } else { :in_row(position.y) }
}

fn Painter.move_to(edit self, target: Position) {
  route(@cursor, target).write(edit @out)
  @cursor = :at(target)
}

fn Painter.set_pen(edit self, style: Style) {
  _ = write_change(edit @out, @pen, style)
  @pen = style
}
