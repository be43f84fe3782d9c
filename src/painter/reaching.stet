part of painter

// Gets to the next cell to paint, by moving the cursor or by writing the cells on the way again.

// Gets the cursor to the target with the pen in a style. It either moves there, or writes the cells
// in between again, starting from the cursor's column or from the left edge.
fn Painter.reach(edit self, target: Position, style: Style, row: [Cell]) {
  proved require @can_paint(target.y, row), target.x < row.size
  proved require shows_until(@rows()[target.y], row, target.x)
  proved require if holds_sign(@rows()[target.y], target.x) { is_vowel_sign(row[target.x]) }
  claim @cursor == :at(target), @pen == style, @rows() == (old self).rows()

  if @cursor != :at(target) {
    start = @cheapest_start(target, style, row)
    @move_to(Position { x: start, y: target.y })
    for x in start..target.x {
      invariant @start() == (old self).start(), @width() == row.size, @rows() == (old self).rows()
      invariant @cursor is :at(next)
        and next.y == target.y
        and next.x == if x > start and row[x].width == 0 { x + 1 } else { x }

      if row[x].width > 0 {
        proof printing_again(@rows()[target.y], row, x)
        @put(Position { x, y: target.y }, row)
      }
    }
  }

  @set_pen(style)
}

proof fn printing_again(spots: [Cell?], row: [Cell], x: Int) {
  require has_whole_characters(row), 0 <= x < row.size, row[x].width > 0
  require not is_guarded(row[x]), shows_until(spots, row, x + row[x].width)
  require not holds_sign(spots, x + row[x].width)
  claim printed(spots, x, row[x]) == spots
}

// Returns the column to move to, and then write from.
fn Painter.cheapest_start(self, target: Position, style: Style, row: [Cell]) -> Size {
  require target.x < row.size
  claim result == target.x or can_rewrite(row, result, target.x)

  // Writing the cell before a vowel sign again could take the sign off it.
  if is_vowel_sign(row[target.x]) { return target.x }

  var start = target.x, best = route(@cursor, target).size() + change_size(@pen, style)
  for x in [if @cursor is :at(position) { position.x } else { 0 }, 0] {
    // Each column takes at least a byte, which rules out a long gap without a look at it.
    if not (0 < target.x - x < best) or row[x].width == 0 or row[target.x].width == 0 { continue }
    if row[x..target.x].any(cell => is_guarded(cell)) { continue }
    move_size = route(@cursor, Position { x, y: target.y }).size()
    size = move_size.saturating_add(@rewrite_size(row[x..target.x], style))
    if size < best { (start, best) = (x, size) }
  }

  start
}

spec fn can_rewrite(row: [Cell], start: Int, end: Int) -> Bool {
  0 <= start < end < row.size
    and row[start].width > 0
    and row[end].width > 0
    and not is_vowel_sign(row[end])
    and every x in start..end { not is_guarded(row[x]) }
}

// Returns the number of bytes that it takes to write the cells, and then change to the last style.
fn Painter.rewrite_size(self, cells: [Cell], last_style: Style) -> Int {
  var size = 0, pen = @pen
  for cell in cells {
    size = size.saturating_add(change_size(pen, cell.style) + text_size(cell))
    pen = cell.style
  }

  size.saturating_add(change_size(pen, last_style))
}
