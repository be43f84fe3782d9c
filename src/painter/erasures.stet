part of painter

// Sends the commands that erase cells. erasing.stet chooses when to use them.

fn Painter.can_erase_to(self, cell: Cell) -> Bool { is_erasable(cell, @options.erases_in_color) }

fn Painter.erase_cells(edit self, position: Position, count: Size, row: [Cell]) {
  spec was = (old self).rows()
  spec end = position.x + count
  proved require @is_ready_at(position, row), count >= 1, @can_erase(row, position.x, end)
  proved require not cuts(was[position.y], end)
  claim differs_only_in(@rows(), was, position.y), shows_until(@rows()[position.y], row, end)
  claim is_same_from(@rows()[position.y], was[position.y], end)
  claim not holds_sign(@rows()[position.y], end)

  @reach(position, row[position.x].style, row)
  @out.counted(count, 'X')
}

spec fn Painter.can_erase(self, row: [Cell], start: Int, end: Int) -> Bool {
  0 <= start < end <= row.size
    and @can_erase_to(row[start])
    and every x in start..end { row[x] == row[start] }
}

// The cells just before the position may be blank too, and it may be cheaper to start with them.
fn Painter.erase_to_edge(edit self, position: Position, row: [Cell]) {
  spec was = (old self).rows()
  proved require @is_ready_at(position, row), @can_erase(row, position.x, row.size)
  proved require not cuts(was[position.y], row.size)
  claim @rows() == was.with_item_at(position.y, spots_of(row))

  space = row[position.x]
  var earliest = position
  while earliest.x > 0 and row[earliest.x - 1] == space {
    invariant earliest.y == position.y, earliest.x <= position.x
    invariant every x in earliest.x..row.size { row[x] == space }

    earliest.x -= 1
  }

  is_closer = route(@cursor, earliest).size() < route(@cursor, position).size()
  @reach(if is_closer { earliest } else { position }, space.style, row)
  @out.command('K')
  prove @rows()[position.y] == spots_of(row)
}

// Makes row y and all those below it blank.
pub fn Painter.erase_from_row(edit self, y: Size) {
  spec was = (old self).rows()
  proved require @width() > 0, y < was.size
  claim @rows().size == was.size
  claim every at in 0..was.size {
    @rows()[at] == if at < y { was[at] } else { blank_row(@width()) }
  }

  @move_to(Position { x: 0, y })
  @set_pen(plain)
  @out.command('J')
}
