part of painter

// Writes guarded cells, so that the rest of the row is right however wide a terminal draws them.

// Writes a cell that the terminal may draw at another width. In case that's narrower, its columns
// are blanked first. If it could be wider, it isn't allowed to wrap, and the caller has to paint
// the cells after it again.
fn Painter.put_guarded(edit self, position: Position, row: [Cell]) {
  spec was = (old self).rows()
  spec spots = printed(was[position.y], position.x, row[position.x])
  proved require @can_put(position, row), is_guarded(row[position.x])
  claim differs_only_in(@rows(), was, position.y)
  claim every x in 0..row.size {
    (x == 1 and needs_cutting(position, row)) or @rows()[position.y][x] == spots[x]
  }

  claim not holds_sign(@rows()[position.y], position.x + row[position.x].width)

  cell = row[position.x]
  @blank_columns(position, row)
  proof printing_over_blanks(@rows()[position.y], was[position.y], position.x, cell)

  cuts_it = needs_cutting(position, row)
  stops_wrapping = cuts_it or position.x + widest(cell) > row.size
  if stops_wrapping { @out.set_wrapping(false) }

  // tmux would join the next character that it's sent, so it's given an invisible one.
  @out.print(cell, adds_non_joiner: may_end_in_joiner(cell))
  if cuts_it {
    @out.counted(2, 'G')
    @out.print(blank(cell.style))
  }

  if stops_wrapping { @out.set_wrapping(true) }
  @cursor = :in_row(position.y)
}

// Writes spaces in the cell's columns and style, and goes back to where it starts.
fn Painter.blank_columns(edit self, position: Position, row: [Cell]) {
  spec was = (old self).rows()
  spec end = position.x + row[position.x].width
  proved require @can_put(position, row)
  claim differs_only_in(@rows(), was, position.y),
    @can_put(position, row),
    @pen == row[position.x].style
  claim is_blanked(@rows()[position.y], was[position.y], position.x, end)

  cell = row[position.x]
  space = blank(cell.style)
  @set_pen(cell.style)
  @out.print(space)
  if cell.width == 2 { @out.print(space) }
  @cursor = cursor_after(position, row)
  @move_to(position)
}

// Outside the span, only a wide character that it cuts and a vowel sign right after it are gone.
spec fn is_blanked(spots: [Cell?], was: [Cell?], start: Int, end: Int) -> Bool {
  spots.size == was.size and every x in 0..was.size {
    is_gone = (x < start and was[x] is some(left) and x + left.width > start)
      or (x == end and holds_sign(was, x))
    start <= x < end or spots[x] == if is_gone { none } else { was[x] }
  }
}

proof fn printing_over_blanks(spots: [Cell?], was: [Cell?], x: Int, cell: Cell) {
  require is_guarded(cell), cell.width > 0, 0 <= x < was.size
  require is_blanked(spots, was, x, x + cell.width)
  claim printed(spots, x, cell) == printed(was, x, cell)
  claim not holds_sign(printed(was, x, cell), x + cell.width)
}

// In column 0, tmux 3.3a only clears a wide character that's cut in half while wrapping is off.
fn needs_cutting(position: Position, row: [Cell]) -> Bool {
  position.x == 0 and row.size > 1 and may_be_drawn_wide(row[0])
}

// Writes the cell on the left again. A terminal adds whatever it gives no columns to that cell, and
// may pull a wide character back over it from the last column. Returns the column that this may
// spoil the row up to.
fn Painter.mend_left_of(edit self, position: Position, row: [Cell]) -> Int {
  spec was = (old self).rows()
  spec end = position.x + row[position.x].width
  proved require @needs_mending_at(position, row), may_join_left(row[position.x])
  proved require was[position.y][position.x] is none, not holds_sign(was[position.y], end)
  proved require if left_of(position.x, row) is some(x) {
    was[position.y][x] == if may_join_left(row[x]) { spot_of(row[x], x, row.size) } else { none }
  }

  claim differs_only_in(@rows(), was, position.y), shows_until(@rows()[position.y], row, end)
  claim is_same_from(@rows()[position.y], was[position.y], max(end, result))
  claim not holds_sign(@rows()[position.y], end)

  x = left_of(position.x, row) else return 0
  if may_join_left(row[x]) { return 0 }  // That one is allowed to look wrong too.

  left = Position { x, y: position.y }
  @move_to(left)
  if is_guarded(row[x]) {
    @put_guarded(left, row)
    x + widest(row[x])
  } else {
    @put(left, row)
    0
  }
}

// Writes the cell before the last column again, since tmux adds that column's marks to it while
// wrapping is off. A guarded one is left as it is, as writing it could cover the last column,
// unless it's a syllable.
fn Painter.remove_stray_marks(edit self, position: Position, row: [Cell]) {
  spec was = (old self).rows()
  proved require @needs_mending_at(position, row), position.x == row.size - 1
  proved require if left_of(position.x, row) is some(x) {
    was[position.y][x] == if must_be_exact(row[x]) { none } else { spot_of(row[x], x, row.size) }
  }

  claim differs_only_in(@rows(), was, position.y), shows_until(@rows()[position.y], row, row.size)

  x = left_of(position.x, row) else return
  if not must_be_exact(row[x]) { return }

  left = Position { x, y: position.y }
  @move_to(left)
  if is_guarded(row[x]) { @put_guarded(left, row) } else { @put(left, row) }
}

fn must_be_exact(cell: Cell) -> Bool { not is_guarded(cell) or is_whole_syllable(cell) }

// Returns true if the row is right up to and including the cell, apart from the one on its left.
spec fn Painter.needs_mending_at(self, position: Position, row: [Cell]) -> Bool {
  @can_paint(position.y, row)
    and position.x < row.size
    and row[position.x].width > 0
    and every x in 0..position.x + row[position.x].width {
      left_of(position.x, row) == x or @rows()[position.y][x] == spot_of(row[x], x, row.size)
    }
}
