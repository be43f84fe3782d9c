part of painter

// Paints a row, by writing or erasing just the cells that need it.

// Turns row y from what's shown into what's wanted.
//
// It goes from left to right. Overwriting the first half of a wide character spoils the second
// half, but that cell then differs too, and is painted next.
//
// A vowel sign may be on the cell to its left, so neither is ever written without the other.
pub fn Painter.paint_row(edit self, y: Size, shown: [Cell], wanted: [Cell]) {
  spec was = (old self).rows()
  require shown.size == wanted.size
  proved require has_whole_characters(shown), @can_paint(y, wanted), was[y] == spots_of(shown)
  claim @rows() == was.with_item_at(y, spots_of(wanted))

  var erased_until = 0, spaces_until = 0, spoiled_until = 0
  spec var done = 0  // The columns before this one are right.
  for x, cell in wanted {
    invariant @start() == (old self).start(),
      @width() == wanted.size,
      differs_only_in(@rows(), was, y)
    invariant x <= done <= wanted.size, erased_until <= done, starts_character(wanted, done)
    invariant if done > max(x, erased_until) { done == x + 1 and wanted[x].width == 0 }
    invariant shows_until(@rows()[y], wanted, done)
    invariant shows_from(@rows()[y], shown, max(done, spoiled_until))
    invariant if done < spoiled_until { not holds_sign(@rows()[y], done) }
    invariant if done > 0 and done >= spoiled_until { signs_stay(done, shown, wanted) }

    if x < erased_until or cell.width == 0 { continue }
    prove done == x
    spec done = x + cell.width
    if x >= spoiled_until and is_up_to_date(x, shown, wanted) {
      // A run of signs is looked at once, from the cell that starts it.
      if x > 0 and is_vowel_sign(cell) { continue }
      if are_signs_up_to_date(x + cell.width, shown, wanted) { continue }
    }

    position = Position { x, y }
    if x >= max(spaces_until, spoiled_until) and @can_erase_to(cell) {
      (erasure, end) = choose_erasure(shown, wanted, x)
      match erasure {
        :with_spaces => spaces_until = end
        :to_edge => return @erase_to_edge(position, wanted)
        :cells(count) => {
          @erase_cells(position, count, wanted)
          erased_until = end
          spoiled_until = past_sign(end, shown)
          spec done = end
          continue
        }
      }
    }

    covered_until = @paint_cell(position, wanted)
    spoiled_until = max(spoiled_until, past_sign(covered_until, shown))
  }
}

// Writes one cell, and mends what that may spoil on its left. Returns the column that it may have
// covered the row up to, which is the cell's own end unless it's guarded.
fn Painter.paint_cell(edit self, position: Position, row: [Cell]) -> Int {
  spec was = (old self).rows()
  spec end = position.x + row[position.x].width
  proved require @is_ready_at(position, row)
  claim differs_only_in(@rows(), was, position.y), shows_until(@rows()[position.y], row, end)
  claim result >= end, is_same_from(@rows()[position.y], was[position.y], result)
  claim not holds_sign(@rows()[position.y], end)

  cell = row[position.x]
  @reach(position, cell.style, row)
  if is_guarded(cell) { return @paint_guarded(position, row) }
  @put(position, row)
  position.x + cell.width
}

// Returns the column that the row is spoiled up to, once it's been covered up to x.
fn past_sign(x: Int, shown: [Cell]) -> Int {
  if shown.get(x) is some(cell) and is_vowel_sign(cell) { x + 1 } else { x }
}

inline fn is_up_to_date(x: Size, shown: [Cell], wanted: [Cell]) -> Bool {
  require x < shown.size, shown.size == wanted.size

  shown[x] == wanted[x] and not may_hold_leftovers(x, shown, wanted)
}

// Returns true if none of the vowel signs that stand in a row from `start` has to be written.
fn are_signs_up_to_date(start: Size, shown: [Cell], wanted: [Cell]) -> Bool {
  require shown.size == wanted.size
  claim if result { signs_stay(start, shown, wanted) }

  var x = start
  while x < shown.size and is_vowel_sign(shown[x]) {
    if not is_up_to_date(x, shown, wanted) { return false }
    x += shown[x].width
  }

  true
}

spec fn signs_stay(x: Int, shown: [Cell], wanted: [Cell]) -> Bool {
  decreases max(shown.size - x, 0)

  if not (0 <= x < shown.size and shown.size == wanted.size and is_vowel_sign(shown[x])) {
    return true
  }

  is_up_to_date(x, shown, wanted) and signs_stay(x + shown[x].width, shown, wanted)
}

pub spec fn Painter.can_paint(self, y: Int, row: [Cell]) -> Bool {
  0 <= y < @rows().size and row.size == @width() and has_whole_characters(row)
}

// Returns true if a character starts at the position, and all that's left of it has been painted.
spec fn Painter.is_ready_at(self, position: Position, row: [Cell]) -> Bool {
  @can_paint(position.y, row)
    and position.x < row.size
    and row[position.x].width > 0
    and shows_until(@rows()[position.y], row, position.x)
    and not holds_sign(@rows()[position.y], position.x)
}

spec fn shows_until(spots: [Cell?], row: [Cell], end: Int) -> Bool {
  spots.size == row.size
    and every x in 0..min(end, row.size) { spots[x] == spot_of(row[x], x, row.size) }
}

spec fn shows_from(spots: [Cell?], row: [Cell], start: Int) -> Bool {
  spots.size == row.size
    and every x in max(start, 0)..row.size { spots[x] == spot_of(row[x], x, row.size) }
}

// A vowel sign at the start may have gone with the cell on its left.
spec fn is_same_from(spots: [Cell?], was: [Cell?], start: Int) -> Bool {
  spots.size == was.size and every x in max(start, 0)..was.size {
    spots[x] == was[x] or (x == start and holds_sign(was, x))
  }
}

spec fn differs_only_in(rows: [List<Cell?>], was: [List<Cell?>], y: Int) -> Bool {
  rows.size == was.size and every other in 0..was.size { other == y or rows[other] == was[other] }
}
