part of painter

// Sends the commands that move rows, panes and runs of cells. moving.stet prepares the screen for
// them.

// Deletes or inserts rows on a screen of this height. Unlike scrolling between margins, this leaves
// no mode set. It's done in column 0, since only some terminals move the cursor there.
pub fn Painter.shift(edit self, shift: Shift, height: Size) {
  spec was = (old self).rows()
  proved require @width() > 0, height == was.size, shift.fits(height)
  claim @rows().size == height
  claim every y in 0..height {
    @rows()[y]
      == if shift.source(y, height) is some(source) { was[source] } else { blank_row(@width()) }
  }

  @set_pen(plain)
  if shift.kind is :delete and shift.at == 0 and @prefers_line_feeds(shift.count, height) {
    @move_to(Position { x: 0, y: height - 1 })
    spec moved = @out
    for done in 0..shift.count {
      invariant @out.start == moved.start, @out.terminal.rows.size == height
      invariant @out.terminal == Terminal { ..moved.terminal, rows: @out.terminal.rows }
      invariant every y in 0..height {
        @out.terminal.rows[y]
          == if y + done < height { was[y + done] } else { blank_row(moved.terminal.width) }
      }

      @out.control('\n')
    }
  } else {
    @move_to(Position { x: 0, y: shift.at })
    @out.counted(shift.count, if shift.kind is :delete { 'M' } else { 'L' })
  }
}

// Line feeds on the last row delete rows at the top too, and leave the cursor near the new rows.
fn Painter.prefers_line_feeds(self, count: Size, height: Size) -> Bool {
  require 0 < count <= height

  (top, bottom) = (Position { x: 0, y: 0 }, Position { x: 0, y: height - 1 })
  first_new = Position { x: 0, y: height - count }
  by_feeding = route(@cursor, bottom).size() + count + route(:at(bottom), first_new).size()
  by_deleting = route(@cursor, top).size() + command_size(count) + route(:at(top), first_new).size()
  by_feeding < by_deleting
}

// Scrolls a pane of a screen of this size. Only the margins that it needs are set, and none is
// left.
pub fn Painter.scroll(edit self, pane: Pane, width: Size, height: Size) {
  spec was = (old self).rows()
  proved require @options.has_left_right_margins, width == @width(), height == was.size
  proved require pane.fits(width, height)
  proved require every y in pane.top..pane.bottom {
    can_part(was[y], pane.left) and can_part(was[y], pane.right)
  }

  claim @rows().size == height
  claim every y in 0..height {
    spec source = if pane.source(y) is some(from) { was[from] } else { blank_row(width) }
    @rows()[y]
      == if pane.top <= y < pane.bottom {
        spliced(was[y], source, pane.left, pane.right)
      } else {
        was[y]
      }
  }

  (sets_columns, sets_rows) = (pane.right - pane.left < width, pane.bottom - pane.top < height)
  @set_pen(plain)
  if sets_columns {
    @out.set_margin_mode(true)
    @out.span(pane.left, pane.right, 's')
  }

  if sets_rows { @out.span(pane.top, pane.bottom, 'r') }
  @out.scroll(pane.offset)
  if sets_rows { @out.command('r') }
  if sets_columns { @out.set_margin_mode(false) }
  @cursor = :unknown
}

// Deletes or inserts cells in row y, and does the same to the record of what that shows.
pub fn Painter.slide(edit self, y: Size, shift: Shift, edit row: Row) {
  spec was = (old self).rows()
  proved require y < was.size, was[y] == spots_of(row.cells), can_slide(row.cells, shift)
  proved require starts_character(row.cells, shift.at)
  proved require starts_character(row.cells, shift.cut(row.cells.size))
  claim @rows() == was.with_item_at(y, spots_of(row.cells))

  spec cells = row.cells
  row.shift(shift)
  proof sliding_spots(cells, row.cells, shift)
  @move_to(Position { x: shift.at, y })
  @set_pen(plain)
  @out.counted(shift.count, if shift.kind is :delete { 'P' } else { '@' })
}

// What's known of a cell that isn't guarded doesn't depend on its column.
proof fn sliding_spots(was: [Cell], cells: [Cell], shift: Shift) {
  spec (spots, at, count) = (spots_of(was), shift.at, shift.count)

  require shift.fits(was.size), is_shifted(cells, was, shift), has_whole_characters(was)
  require every x in shift.at..was.size { not is_guarded(was[x]) }
  require starts_character(was, shift.at), starts_character(was, shift.cut(was.size))

  claim may_slide(spots, at, shift.cut(was.size))
  claim if shift.kind is :delete {
    spots_of(cells) == spots[..at] + spots[at + count..] + blank_row(count)
  }

  claim if shift.kind is :insert {
    spots_of(cells) == spots[..at] + blank_row(count) + spots[at..was.size - count]
  }
}

// Returns true if terminals agree on what the shift does, so long as it cuts no wide character.
pub fn can_slide(row: [Cell], shift: Shift) -> Bool {
  room = row.size - shift.at
  1 <= shift.count <= (if shift.kind is :delete { room } else { room / 2 })
    and row[shift.at..].all(cell => not is_guarded(cell))
}
