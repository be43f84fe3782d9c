part of painter

// Writes guarded cells, so that the rest of the row is right however wide a terminal draws them.

// Does `paint_cell`'s job for a guarded cell that the cursor has reached.
fn Painter.paint_guarded(edit self, position: Position, row: [Cell]) -> Int {
  spec was = (old self).rows()
  spec end = position.x + row[position.x].width
  proved require @is_ready_at(position, row), @cursor == :at(position), is_guarded(row[position.x])
  claim differs_only_in(@rows(), was, position.y), shows_until(@rows()[position.y], row, end)
  claim result >= end, is_same_from(@rows()[position.y], was[position.y], result)
  claim not holds_sign(@rows()[position.y], end)

  @put_guarded(position, row)
  covered_until = position.x + widest(row[position.x])
  left = left_to_mend(position.x, row) else return covered_until
  max(covered_until, @mend(left, position, row))
}

// Writes a cell that the terminal may draw at another width. In case that's narrower, its columns
// are blanked first. If it could be wider, it isn't allowed to wrap, and the caller has to paint
// the cells after it again.
fn Painter.put_guarded(edit self, position: Position, row: [Cell]) {
  spec was = (old self).rows()
  spec spots = printed(was[position.y], position.x, row[position.x])
  proved require @can_put(position, row), is_guarded(row[position.x])
  claim differs_only_in(@rows(), was, position.y)
  claim every x in 0..row.size {
    (x == 1 and needs_cutting(position, row)) or @rows()[position.y][x] == spots[x]
  }

  claim not holds_sign(@rows()[position.y], position.x + row[position.x].width)

  cell = row[position.x]
  @blank_columns(position, row)
  proof printing_over_blanks(@rows()[position.y], was[position.y], position.x, cell)

  cuts_it = needs_cutting(position, row)
  stops_wrapping = cuts_it or position.x + widest(cell) > row.size
  if stops_wrapping { @out.set_wrapping(false) }

  // tmux would join the next character that it's sent, so it's given an invisible one.
  @out.print(cell, adds_non_joiner: may_end_in_joiner(cell))
  if cuts_it {
    @out.counted(2, 'G')
    @out.print(blank(cell.style))
  }

  if stops_wrapping { @out.set_wrapping(true) }
  @cursor = :in_row(position.y)
}

// Writes spaces in the cell's columns and style, and goes back to where it starts.
fn Painter.blank_columns(edit self, position: Position, row: [Cell]) {
  spec was = (old self).rows()
  spec end = position.x + row[position.x].width
  proved require @can_put(position, row)
  claim differs_only_in(@rows(), was, position.y),
    @can_put(position, row),
    @pen == row[position.x].style
  claim is_blanked(@rows()[position.y], was[position.y], position.x, end)

  cell = row[position.x]
  space = blank(cell.style)
  @set_pen(cell.style)
  @out.print(space)
  if cell.width == 2 { @out.print(space) }
  @cursor = cursor_after(position, row)
  @move_to(position)
}

// Outside the span, only a wide character that it cuts and a vowel sign right after it are gone.
spec fn is_blanked(spots: [Cell?], was: [Cell?], start: Int, end: Int) -> Bool {
  spots.size == was.size and every x in 0..was.size {
    is_gone = (x < start and was[x] is some(left) and x + left.width > start)
      or (x == end and holds_sign(was, x))
    start <= x < end or spots[x] == if is_gone { none } else { was[x] }
  }
}

proof fn printing_over_blanks(spots: [Cell?], was: [Cell?], x: Int, cell: Cell) {
  require is_guarded(cell), cell.width > 0, 0 <= x < was.size
  require is_blanked(spots, was, x, x + cell.width)
  claim printed(spots, x, cell) == printed(was, x, cell)
  claim not holds_sign(printed(was, x, cell), x + cell.width)
}

// In column 0, tmux 3.3a only clears a wide character that's cut in half while wrapping is off.
fn needs_cutting(position: Position, row: [Cell]) -> Bool {
  position.x == 0 and row.size > 1 and may_be_drawn_wide(row[0])
}

// Returns the column of the cell on the left, if it has to be written again after the guarded one
// at x.
fn left_to_mend(x: Size, row: [Cell]) -> Size? {
  require x < row.size

  (cell, is_last) = (row[x], x == row.size - 1)
  left = try left_of(x, row)
  needs_mending = if is_vowel_sign(cell) and not has_unsettled(cell) and not is_last {
    // A vowel sign is left where the terminal puts it, unless its accents could stray from the last
    // column, or it has an unsettled part.
    false
  } else if may_join_left(cell) {
    // A terminal adds whatever it gives no columns to the cell on the left, and may pull a wide
    // character back over it from the last column. One that may join too is allowed to look wrong.
    not may_join_left(row[left])
  } else {
    // tmux adds the last column's marks to the cell before while wrapping is off. A guarded one is
    // left as it is, as writing it could cover the last column, unless it's a syllable.
    is_last and is_narrow_with_marks(cell) and must_be_exact(row[left])
  }

  if needs_mending { left } else { none }
}

fn must_be_exact(cell: Cell) -> Bool { not is_guarded(cell) or is_whole_syllable(cell) }

// Writes the cell in column x again, which is left of the guarded one at the position. Returns the
// column that it may have covered the row up to.
fn Painter.mend(edit self, x: Size, position: Position, row: [Cell]) -> Int {
  spec was = (old self).rows()
  spec end = position.x + row[position.x].width
  proved require @needs_mending_at(position, row), left_to_mend(position.x, row) == x
  proved require was[position.y][x] is none, not holds_sign(was[position.y], end)
  proved require if may_join_left(row[position.x]) { was[position.y][position.x] is none }
  claim differs_only_in(@rows(), was, position.y), shows_until(@rows()[position.y], row, end)
  claim is_same_from(@rows()[position.y], was[position.y], max(end, result))
  claim not holds_sign(@rows()[position.y], end)

  left = Position { x, y: position.y }
  @move_to(left)
  if is_guarded(row[x]) {
    @put_guarded(left, row)
    x + widest(row[x])
  } else {
    @put(left, row)
    position.x
  }
}

// Returns true if the row is right up to and including the cell, apart from the one on its left.
spec fn Painter.needs_mending_at(self, position: Position, row: [Cell]) -> Bool {
  @can_paint(position.y, row)
    and position.x < row.size
    and row[position.x].width > 0
    and every x in 0..position.x + row[position.x].width {
      left_of(position.x, row) == x or @rows()[position.y][x] == spot_of(row[x], x, row.size)
    }
}

// Returns true if a neighbor that's being replaced may have left something in the cell's columns.
fn may_hold_leftovers(x: Size, shown: [Cell], wanted: [Cell]) -> Bool {
  require x < shown.size, shown.size == wanted.size

  cell = shown[x]
  if not is_guarded(cell) { return false }

  // These are the two cases in which `left_to_mend` leaves the cell on its left as it is.
  right = x + cell.width
  if right < shown.size and shown[right] != wanted[right] {
    if may_join_left(cell) and may_join_left(shown[right]) { return true }
    if right == shown.size - 1 and is_narrow_with_marks(shown[right]) { return true }
  }

  may_join_left(cell)
    and left_of(x, shown) is some(left)
    and is_guarded(shown[left])
    and shown[left] != wanted[left]
}
