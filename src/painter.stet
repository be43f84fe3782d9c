// Builds one update, and keeps track of what it does to the terminal's cursor and pen.

import ./cell {
  Cell, blank, has_unsettled, is_guarded, is_narrow_with_marks, is_vowel_sign, is_whole_syllable,
  may_be_drawn_wide, may_end_in_joiner, may_join_left, text_size, widest,
}
import ./erasing { choose_erasure, is_erasable }
import ./grid { Grid, Position }
import ./motion { Cursor, command_size, move, route }
import ./options { Options }
import ./output { Output }
import ./pane { Pane }
import ./row { Row, has_whole_characters, is_shifted, left_of, starts_character }
import ./shift { Shift }
import ./showing { draws, showing, shows, spots_of, spots_of_frame, used_terminal }
import ./style { Style, change_size, plain }
import ./terminal {
  Terminal, all_garblings, blank_row, can_part, cuts, holds_sign, may_slide, may_strand_sign,
  printed, spliced, spot_of,
}

pub type Painter {
  pub readonly options: Options,
  out: Output,
  pen: Style,
  cursor: Cursor,
  is_cursor_shown: Bool?,
  title: Text?,  // The terminal's, if that's known.
}
  // What the painter believes about the terminal is true.
  claim @cursor.is_true_of(@out.terminal), @out.terminal.pen == @pen
  claim @out.terminal.is_cursor_shown == @is_cursor_shown
  claim @out.terminal.title == @title, @out.start.title == @title
  claim @out.terminal.options == @options
  claim @out.terminal.wraps == true, @out.terminal.is_ready()
  claim @out.terminal.garblings == all_garblings(false)
  claim every method {
    @start() == (old self).start() and @options == old @options and @width() == (old self).width()
  }

pub spec fn Painter.start(self) -> Terminal { @out.start }
pub spec fn Painter.width(self) -> Int { @out.terminal.width }
pub spec fn Painter.rows(self) -> List<List<Cell?>> { @out.terminal.rows }

// Starts from a terminal in any state, by ending what it was reading, resetting its pen, margins
// and modes, and clearing it.
pub fn Painter.clearing(frame: Grid, options: Options) -> Painter {
  proved require frame.width > 0, frame.height() > 0
  claim result.start() == used_terminal(frame, options)
  claim result.width() == frame.width, result.rows().size == frame.height()
  claim every row in result.rows() { row == blank_row(frame.width) }

  var out = Output.new(proof_only(used_terminal(frame, options)))
  out.interrupt()
  out.command('m')
  out.command('r')
  if options.has_left_right_margins { out.set_margin_mode(false) }
  out.set_wrapping(true)
  out.reset_printing()
  out.command('H')
  out.command('J')
  Painter {
    options,
    out,
    pen: plain,
    cursor: :at(Position { x: 0, y: 0 }),
    is_cursor_shown: none,
    title: none,
  }
}

// Starts from what an earlier update left. If that hid the cursor, it could be anywhere.
pub fn Painter.resuming(frame: Grid, options: Options) -> Painter {
  claim result.start() == showing(frame, options)
  claim result.width() == frame.width, result.rows() == spots_of_frame(frame)
  claim result.options == options

  Painter {
    options,
    out: Output.new(proof_only(showing(frame, options))),
    pen: plain,
    cursor: if frame.cursor is some(position) { :at(position) } else { :unknown },
    is_cursor_shown: frame.cursor is not none,
    title: frame.title,
  }
}

// Returns a painter that goes on from here with no output so far, to find what something would
// cost.
pub fn Painter.trial(self) -> Painter {
  claim result.width() == @width(), result.rows() == @rows()

  Painter {
    options: @options,
    out: Output.new(@out.terminal),
    pen: @pen,
    cursor: @cursor,
    is_cursor_shown: @is_cursor_shown,
    title: @title,
  }
}

pub fn Painter.size(self) -> Size { @out.size() }

// Deletes or inserts rows on a screen of this height. Unlike scrolling between margins, this leaves
// no mode set. It's done in column 0, since only some terminals move the cursor there.
pub fn Painter.shift(edit self, shift: Shift, height: Size) {
  spec was = (old self).rows()
  proved require @width() > 0, height == was.size, shift.fits(height)
  claim @rows().size == height
  claim every y in 0..height {
    @rows()[y]
      == if shift.source(y, height) is some(source) { was[source] } else { blank_row(@width()) }
  }

  @set_pen(plain)
  if shift.kind is :delete and shift.at == 0 and @prefers_line_feeds(shift.count, height) {
    @move_to(Position { x: 0, y: height - 1 })
    spec moved = @out
    for done in 0..shift.count {
      invariant @out.start == moved.start, @out.terminal.rows.size == height
      invariant @out.terminal == Terminal { ..moved.terminal, rows: @out.terminal.rows }
      invariant every y in 0..height {
        @out.terminal.rows[y]
          == if y + done < height { was[y + done] } else { blank_row(moved.terminal.width) }
      }

      @out.control('\n')
    }
  } else {
    @move_to(Position { x: 0, y: shift.at })
    @out.counted(shift.count, if shift.kind is :delete { 'M' } else { 'L' })
  }
}

// Line feeds on the last row delete rows at the top too, and leave the cursor near the new rows.
fn Painter.prefers_line_feeds(self, count: Size, height: Size) -> Bool {
  require 0 < count <= height

  (top, bottom) = (Position { x: 0, y: 0 }, Position { x: 0, y: height - 1 })
  first_new = Position { x: 0, y: height - count }
  by_feeding = route(@cursor, bottom).size() + count + route(:at(bottom), first_new).size()
  by_deleting = route(@cursor, top).size() + command_size(count) + route(:at(top), first_new).size()
  by_feeding < by_deleting
}

// Scrolls a pane of a screen of this size. Only the margins that it needs are set, and none is
// left.
pub fn Painter.scroll(edit self, pane: Pane, width: Size, height: Size) {
  spec was = (old self).rows()
  proved require @options.has_left_right_margins, width == @width(), height == was.size
  proved require pane.fits(width, height)
  proved require every y in pane.top..pane.bottom {
    can_part(was[y], pane.left) and can_part(was[y], pane.right)
  }

  claim @rows().size == height
  claim every y in 0..height {
    spec source = if pane.source(y) is some(from) { was[from] } else { blank_row(width) }
    @rows()[y]
      == if pane.top <= y < pane.bottom {
        spliced(was[y], source, pane.left, pane.right)
      } else {
        was[y]
      }
  }

  (sets_columns, sets_rows) = (pane.right - pane.left < width, pane.bottom - pane.top < height)
  @set_pen(plain)
  if sets_columns {
    @out.set_margin_mode(true)
    @out.span(pane.left, pane.right, 's')
  }

  if sets_rows { @out.span(pane.top, pane.bottom, 'r') }
  @out.scroll(pane.offset)
  if sets_rows { @out.command('r') }
  if sets_columns { @out.set_margin_mode(false) }
  @cursor = :unknown
}

// Deletes or inserts cells in row y, and does the same to the record of what that shows.
pub fn Painter.slide(edit self, y: Size, shift: Shift, edit row: Row) {
  spec was = (old self).rows()
  proved require y < was.size, was[y] == spots_of(row.cells), can_slide(row.cells, shift)
  proved require starts_character(row.cells, shift.at)
  proved require starts_character(row.cells, shift.cut(row.cells.size))
  claim @rows() == was.with_item_at(y, spots_of(row.cells))

  spec cells = row.cells
  row.shift(shift)
  proof sliding_spots(cells, row.cells, shift)
  @move_to(Position { x: shift.at, y })
  @set_pen(plain)
  @out.counted(shift.count, if shift.kind is :delete { 'P' } else { '@' })
}

// What's known of a cell that isn't guarded doesn't depend on its column.
proof fn sliding_spots(was: [Cell], cells: [Cell], shift: Shift) {
  spec (spots, at, count) = (spots_of(was), shift.at, shift.count)

  require shift.fits(was.size), is_shifted(cells, was, shift), has_whole_characters(was)
  require every x in shift.at..was.size { not is_guarded(was[x]) }
  require starts_character(was, shift.at), starts_character(was, shift.cut(was.size))

  claim may_slide(spots, at, shift.cut(was.size))
  claim if shift.kind is :delete {
    spots_of(cells) == spots[..at] + spots[at + count..] + blank_row(count)
  }

  claim if shift.kind is :insert {
    spots_of(cells) == spots[..at] + blank_row(count) + spots[at..was.size - count]
  }
}

// Returns true if terminals agree on what the shift does, so long as it cuts no wide character.
pub fn can_slide(row: [Cell], shift: Shift) -> Bool {
  room = row.size - shift.at
  1 <= shift.count <= (if shift.kind is :delete { room } else { room / 2 })
    and row[shift.at..].all(cell => not is_guarded(cell))
}

// Turns row y from what's shown into what's wanted.
//
// It goes from left to right. Overwriting the first half of a wide character spoils the second
// half, but that cell then differs too, and is painted next.
//
// A vowel sign may be on the cell to its left, so neither is ever written without the other.
pub fn Painter.paint_row(edit self, y: Size, shown: [Cell], wanted: [Cell]) {
  spec was = (old self).rows()
  require shown.size == wanted.size
  proved require has_whole_characters(shown), @can_paint(y, wanted), was[y] == spots_of(shown)
  claim @rows() == was.with_item_at(y, spots_of(wanted))

  var erased_until = 0, spaces_until = 0, spoiled_until = 0
  spec var done = 0  // The columns before this one are right.
  for x, cell in wanted {
    invariant @start() == (old self).start(),
      @width() == wanted.size,
      differs_only_in(@rows(), was, y)
    invariant x <= done <= wanted.size, erased_until <= done, starts_character(wanted, done)
    invariant if done > max(x, erased_until) { done == x + 1 and wanted[x].width == 0 }
    invariant shows_until(@rows()[y], wanted, done)
    invariant shows_from(@rows()[y], shown, max(done, spoiled_until))
    invariant if done < spoiled_until { not holds_sign(@rows()[y], done) }
    invariant if done > 0 and done >= spoiled_until { signs_stay(done, shown, wanted) }

    if x < erased_until or cell.width == 0 { continue }
    prove done == x
    spec done = x + cell.width
    if x >= spoiled_until and is_up_to_date(x, shown, wanted) {
      // A run of signs is looked at once, from the cell that starts it.
      if x > 0 and is_vowel_sign(cell) { continue }
      if are_signs_up_to_date(x + cell.width, shown, wanted) { continue }
    }

    position = Position { x, y }
    if x >= max(spaces_until, spoiled_until) and @can_erase_to(cell) {
      (erasure, end) = choose_erasure(shown, wanted, x)
      match erasure {
        :with_spaces => spaces_until = end
        :to_edge => return @erase_to_edge(position, wanted)
        :cells(count) => {
          @erase_cells(position, count, wanted)
          erased_until = end
          spoiled_until = past_sign(end, shown)
          spec done = end
          continue
        }
      }
    }

    covered_until = max(x + cell.width, @paint_cell(position, wanted))
    spoiled_until = max(spoiled_until, past_sign(covered_until, shown))
  }
}

// Returns the column that the row is spoiled up to, once it's been covered up to x.
fn past_sign(x: Int, shown: [Cell]) -> Int {
  if shown.get(x) is some(cell) and is_vowel_sign(cell) { x + 1 } else { x }
}

inline fn is_up_to_date(x: Size, shown: [Cell], wanted: [Cell]) -> Bool {
  require x < shown.size, shown.size == wanted.size

  shown[x] == wanted[x] and not may_hold_leftovers(x, shown, wanted)
}

// Returns true if none of the vowel signs that stand in a row from `start` has to be written.
fn are_signs_up_to_date(start: Size, shown: [Cell], wanted: [Cell]) -> Bool {
  require shown.size == wanted.size
  claim if result { signs_stay(start, shown, wanted) }

  var x = start
  while x < shown.size and is_vowel_sign(shown[x]) {
    if not is_up_to_date(x, shown, wanted) { return false }
    x += shown[x].width
  }

  true
}

spec fn signs_stay(x: Int, shown: [Cell], wanted: [Cell]) -> Bool {
  decreases max(shown.size - x, 0)

  if not (0 <= x < shown.size and shown.size == wanted.size and is_vowel_sign(shown[x])) {
    return true
  }

  is_up_to_date(x, shown, wanted) and signs_stay(x + shown[x].width, shown, wanted)
}

// Returns true if a neighbor that's being replaced may have left something in the cell's columns.
fn may_hold_leftovers(x: Size, shown: [Cell], wanted: [Cell]) -> Bool {
  require x < shown.size, shown.size == wanted.size

  cell = shown[x]
  if not is_guarded(cell) { return false }

  // These are the two cases in which `paint_cell` leaves the cell on its left as it is.
  right = x + cell.width
  if right < shown.size and shown[right] != wanted[right] {
    if may_join_left(cell) and may_join_left(shown[right]) { return true }
    if right == shown.size - 1 and is_narrow_with_marks(shown[right]) { return true }
  }

  may_join_left(cell)
    and left_of(x, shown) is some(left)
    and is_guarded(shown[left])
    and shown[left] != wanted[left]
}

pub spec fn Painter.can_paint(self, y: Int, row: [Cell]) -> Bool {
  0 <= y < @rows().size and row.size == @width() and has_whole_characters(row)
}

// Returns true if a character starts at the position, and all that's left of it has been painted.
spec fn Painter.is_ready_at(self, position: Position, row: [Cell]) -> Bool {
  @can_paint(position.y, row)
    and position.x < row.size
    and row[position.x].width > 0
    and shows_until(@rows()[position.y], row, position.x)
    and not holds_sign(@rows()[position.y], position.x)
}

spec fn shows_until(spots: [Cell?], row: [Cell], end: Int) -> Bool {
  spots.size == row.size
    and every x in 0..min(end, row.size) { spots[x] == spot_of(row[x], x, row.size) }
}

spec fn shows_from(spots: [Cell?], row: [Cell], start: Int) -> Bool {
  spots.size == row.size
    and every x in max(start, 0)..row.size { spots[x] == spot_of(row[x], x, row.size) }
}

// A vowel sign at the start may have gone with the cell on its left.
spec fn is_same_from(spots: [Cell?], was: [Cell?], start: Int) -> Bool {
  spots.size == was.size and every x in max(start, 0)..was.size {
    spots[x] == was[x] or (x == start and holds_sign(was, x))
  }
}

spec fn differs_only_in(rows: [List<Cell?>], was: [List<Cell?>], y: Int) -> Bool {
  rows.size == was.size and every other in 0..was.size { other == y or rows[other] == was[other] }
}

// Writes one cell, and mends what that may spoil on its left. Returns the column that it may spoil
// the row up to.
fn Painter.paint_cell(edit self, position: Position, row: [Cell]) -> Int {
  spec was = (old self).rows()
  spec end = position.x + row[position.x].width
  proved require @is_ready_at(position, row)
  claim differs_only_in(@rows(), was, position.y), shows_until(@rows()[position.y], row, end)
  claim is_same_from(@rows()[position.y], was[position.y], max(end, result))
  claim not holds_sign(@rows()[position.y], end)

  cell = row[position.x]
  @reach(position, cell.style, row)
  if not is_guarded(cell) {
    @put(position, row)
    return 0
  }

  @put_guarded(position, row)
  spoiled_until = position.x + widest(cell)

  // A vowel sign is left where the terminal puts it, unless its accents could stray from the last
  // column, or it has an unsettled part.
  if is_vowel_sign(cell) and not has_unsettled(cell) and position.x < row.size - 1 {
    return spoiled_until
  }

  if may_join_left(cell) { return max(spoiled_until, @mend_left_of(position, row)) }
  if position.x == row.size - 1 and is_narrow_with_marks(cell) {
    @remove_stray_marks(position, row)
  }

  spoiled_until
}

fn Painter.erase_cells(edit self, position: Position, count: Size, row: [Cell]) {
  spec was = (old self).rows()
  spec end = position.x + count
  proved require @is_ready_at(position, row), count >= 1, @can_erase(row, position.x, end)
  proved require not cuts(was[position.y], end)
  claim differs_only_in(@rows(), was, position.y), shows_until(@rows()[position.y], row, end)
  claim is_same_from(@rows()[position.y], was[position.y], end)
  claim not holds_sign(@rows()[position.y], end)

  @reach(position, row[position.x].style, row)
  @out.counted(count, 'X')
}

spec fn Painter.can_erase(self, row: [Cell], start: Int, end: Int) -> Bool {
  0 <= start < end <= row.size
    and @can_erase_to(row[start])
    and every x in start..end { row[x] == row[start] }
}

// The cells just before the position may be blank too, and it may be cheaper to start with them.
fn Painter.erase_to_edge(edit self, position: Position, row: [Cell]) {
  spec was = (old self).rows()
  proved require @is_ready_at(position, row), @can_erase(row, position.x, row.size)
  proved require not cuts(was[position.y], row.size)
  claim @rows() == was.with_item_at(position.y, spots_of(row))

  space = row[position.x]
  var earliest = position
  while earliest.x > 0 and row[earliest.x - 1] == space {
    invariant earliest.y == position.y, earliest.x <= position.x
    invariant every x in earliest.x..row.size { row[x] == space }

    earliest.x -= 1
  }

  is_closer = route(@cursor, earliest).size() < route(@cursor, position).size()
  @reach(if is_closer { earliest } else { position }, space.style, row)
  @out.command('K')
  prove @rows()[position.y] == spots_of(row)
}

// Makes row y and all those below it blank.
pub fn Painter.erase_from_row(edit self, y: Size) {
  spec was = (old self).rows()
  proved require @width() > 0, y < was.size
  claim @rows().size == was.size
  claim every at in 0..was.size {
    @rows()[at] == if at < y { was[at] } else { blank_row(@width()) }
  }

  @move_to(Position { x: 0, y })
  @set_pen(plain)
  @out.command('J')
}

// Leaves the pen plain and the cursor and title as the frame asks, and returns the whole update.
pub fn Painter.finish(take self, frame: Grid) -> Text {
  proved require @width() == frame.width, @rows() == spots_of_frame(frame)
  claim draws(@start(), result, frame)

  cursor = frame.cursor
  if cursor is some(position) { @reach(position, plain, frame.cells(position.y)) }
  @set_pen(plain)
  is_cursor_shown = @is_cursor_shown
  has_new_title = frame.title != @title
  var out = take @out
  if is_cursor_shown != (cursor is not none) { out.set_cursor_shown(cursor is not none) }
  if has_new_title and frame.title is some(title) { out.set_title(title) }
  out.into_text()
}

fn Painter.can_erase_to(self, cell: Cell) -> Bool { is_erasable(cell, @options.erases_in_color) }

// Gets the cursor to the target with the pen in a style. It either moves there, or writes the cells
// in between again, starting from the cursor's column or from the left edge.
fn Painter.reach(edit self, target: Position, style: Style, row: [Cell]) {
  proved require @can_paint(target.y, row), target.x < row.size
  proved require shows_until(@rows()[target.y], row, target.x)
  proved require if holds_sign(@rows()[target.y], target.x) { is_vowel_sign(row[target.x]) }
  claim @cursor == :at(target), @pen == style, @rows() == (old self).rows()

  if @cursor != :at(target) {
    start = @cheapest_start(target, style, row)
    @move_to(Position { x: start, y: target.y })
    for x in start..target.x {
      invariant @start() == (old self).start(), @width() == row.size, @rows() == (old self).rows()
      invariant @cursor is :at(next)
        and next.y == target.y
        and next.x == if x > start and row[x].width == 0 { x + 1 } else { x }

      if row[x].width > 0 {
        proof printing_again(@rows()[target.y], row, x)
        @put(Position { x, y: target.y }, row)
      }
    }
  }

  @set_pen(style)
}

proof fn printing_again(spots: [Cell?], row: [Cell], x: Int) {
  require has_whole_characters(row), 0 <= x < row.size, row[x].width > 0
  require not is_guarded(row[x]), shows_until(spots, row, x + row[x].width)
  require not holds_sign(spots, x + row[x].width)
  claim printed(spots, x, row[x]) == spots
}

// Returns the column to move to, and then write from.
fn Painter.cheapest_start(self, target: Position, style: Style, row: [Cell]) -> Size {
  require target.x < row.size
  claim result == target.x or can_rewrite(row, result, target.x)

  // Writing the cell before a vowel sign again could take the sign off it.
  if is_vowel_sign(row[target.x]) { return target.x }

  var start = target.x, best = route(@cursor, target).size() + change_size(@pen, style)
  for x in [if @cursor is :at(position) { position.x } else { 0 }, 0] {
    // Each column takes at least a byte, which rules out a long gap without a look at it.
    if not (0 < target.x - x < best) or row[x].width == 0 or row[target.x].width == 0 { continue }
    if row[x..target.x].any(cell => is_guarded(cell)) { continue }
    move_size = route(@cursor, Position { x, y: target.y }).size()
    size = move_size.saturating_add(@rewrite_size(row[x..target.x], style))
    if size < best { (start, best) = (x, size) }
  }

  start
}

spec fn can_rewrite(row: [Cell], start: Int, end: Int) -> Bool {
  0 <= start < end < row.size
    and row[start].width > 0
    and row[end].width > 0
    and not is_vowel_sign(row[end])
    and every x in start..end { not is_guarded(row[x]) }
}

// Returns the number of bytes that it takes to write the cells, and then change to the last style.
fn Painter.rewrite_size(self, cells: [Cell], last_style: Style) -> Int {
  var size = 0, pen = @pen
  for cell in cells {
    size = size.saturating_add(change_size(pen, cell.style) + text_size(cell))
    pen = cell.style
  }

  size.saturating_add(change_size(pen, last_style))
}

// Writes the row's cell at a position that the cursor has reached.
fn Painter.put(edit self, position: Position, row: [Cell]) {
  spec was = (old self).rows()
  proved require @can_put(position, row), not is_guarded(row[position.x])
  claim @rows()
    == was.with_item_at(position.y, printed(was[position.y], position.x, row[position.x]))
  claim @cursor == cursor_after(position, row)

  cell = row[position.x]
  @set_pen(cell.style)
  @out.print(cell)
  @cursor = cursor_after(position, row)
}

spec fn Painter.can_put(self, position: Position, row: [Cell]) -> Bool {
  @can_paint(position.y, row)
    and position.x < row.size
    and row[position.x].width > 0
    and @cursor == :at(position)
    and not may_strand_sign(@rows()[position.y], position.x)
}

// Writes a cell that the terminal may draw at another width. In case that's narrower, its columns
// are blanked first. If it could be wider, it isn't allowed to wrap, and the caller has to paint
// the cells after it again.
fn Painter.put_guarded(edit self, position: Position, row: [Cell]) {
  spec was = (old self).rows()
  spec spots = printed(was[position.y], position.x, row[position.x])
  proved require @can_put(position, row), is_guarded(row[position.x])
  claim differs_only_in(@rows(), was, position.y)
  claim every x in 0..row.size {
    (x == 1 and needs_cutting(position, row)) or @rows()[position.y][x] == spots[x]
  }

  claim not holds_sign(@rows()[position.y], position.x + row[position.x].width)

  cell = row[position.x]
  @blank_columns(position, row)
  proof printing_over_blanks(@rows()[position.y], was[position.y], position.x, cell)

  cuts_it = needs_cutting(position, row)
  stops_wrapping = cuts_it or position.x + widest(cell) > row.size
  if stops_wrapping { @out.set_wrapping(false) }

  // tmux would join the next character that it's sent, so it's given an invisible one.
  @out.print(cell, adds_non_joiner: may_end_in_joiner(cell))
  if cuts_it {
    @out.counted(2, 'G')
    @out.print(blank(cell.style))
  }

  if stops_wrapping { @out.set_wrapping(true) }
  @cursor = :in_row(position.y)
}

// Writes spaces in the cell's columns and style, and goes back to where it starts.
fn Painter.blank_columns(edit self, position: Position, row: [Cell]) {
  spec was = (old self).rows()
  spec end = position.x + row[position.x].width
  proved require @can_put(position, row)
  claim differs_only_in(@rows(), was, position.y),
    @can_put(position, row),
    @pen == row[position.x].style
  claim is_blanked(@rows()[position.y], was[position.y], position.x, end)

  cell = row[position.x]
  space = blank(cell.style)
  @set_pen(cell.style)
  @out.print(space)
  if cell.width == 2 { @out.print(space) }
  @cursor = cursor_after(position, row)
  @move_to(position)
}

// Outside the span, only a wide character that it cuts and a vowel sign right after it are gone.
spec fn is_blanked(spots: [Cell?], was: [Cell?], start: Int, end: Int) -> Bool {
  spots.size == was.size and every x in 0..was.size {
    is_gone = (x < start and was[x] is some(left) and x + left.width > start)
      or (x == end and holds_sign(was, x))
    start <= x < end or spots[x] == if is_gone { none } else { was[x] }
  }
}

proof fn printing_over_blanks(spots: [Cell?], was: [Cell?], x: Int, cell: Cell) {
  require is_guarded(cell), cell.width > 0, 0 <= x < was.size
  require is_blanked(spots, was, x, x + cell.width)
  claim printed(spots, x, cell) == printed(was, x, cell)
  claim not holds_sign(printed(was, x, cell), x + cell.width)
}

// In column 0, tmux 3.3a only clears a wide character that's cut in half while wrapping is off.
fn needs_cutting(position: Position, row: [Cell]) -> Bool {
  position.x == 0 and row.size > 1 and may_be_drawn_wide(row[0])
}

// Writes the cell on the left again. A terminal adds whatever it gives no columns to that cell, and
// may pull a wide character back over it from the last column. Returns the column that this may
// spoil the row up to.
fn Painter.mend_left_of(edit self, position: Position, row: [Cell]) -> Int {
  spec was = (old self).rows()
  spec end = position.x + row[position.x].width
  proved require @needs_mending_at(position, row), may_join_left(row[position.x])
  proved require was[position.y][position.x] is none, not holds_sign(was[position.y], end)
  proved require if left_of(position.x, row) is some(x) {
    was[position.y][x] == if may_join_left(row[x]) { spot_of(row[x], x, row.size) } else { none }
  }

  claim differs_only_in(@rows(), was, position.y), shows_until(@rows()[position.y], row, end)
  claim is_same_from(@rows()[position.y], was[position.y], max(end, result))
  claim not holds_sign(@rows()[position.y], end)

  x = left_of(position.x, row) else return 0
  if may_join_left(row[x]) { return 0 }  // That one is allowed to look wrong too.

  left = Position { x, y: position.y }
  @move_to(left)
  if is_guarded(row[x]) {
    @put_guarded(left, row)
    x + widest(row[x])
  } else {
    @put(left, row)
    0
  }
}

// Writes the cell before the last column again, since tmux adds that column's marks to it while
// wrapping is off. A guarded one is left as it is, as writing it could cover the last column,
// unless it's a syllable.
fn Painter.remove_stray_marks(edit self, position: Position, row: [Cell]) {
  spec was = (old self).rows()
  proved require @needs_mending_at(position, row), position.x == row.size - 1
  proved require if left_of(position.x, row) is some(x) {
    was[position.y][x] == if must_be_exact(row[x]) { none } else { spot_of(row[x], x, row.size) }
  }

  claim differs_only_in(@rows(), was, position.y), shows_until(@rows()[position.y], row, row.size)

  x = left_of(position.x, row) else return
  if not must_be_exact(row[x]) { return }

  left = Position { x, y: position.y }
  @move_to(left)
  if is_guarded(row[x]) { @put_guarded(left, row) } else { @put(left, row) }
}

fn must_be_exact(cell: Cell) -> Bool { not is_guarded(cell) or is_whole_syllable(cell) }

// Returns true if the row is right up to and including the cell, apart from the one on its left.
spec fn Painter.needs_mending_at(self, position: Position, row: [Cell]) -> Bool {
  @can_paint(position.y, row)
    and position.x < row.size
    and row[position.x].width > 0
    and every x in 0..position.x + row[position.x].width {
      left_of(position.x, row) == x or @rows()[position.y][x] == spot_of(row[x], x, row.size)
    }
}

fn cursor_after(position: Position, row: [Cell]) -> Cursor {
  require position.x < row.size

  end = position.x + row[position.x].width
  if end < row.size { :at(Position { x: end, y: position.y }) } else { :in_row(position.y) }
}

fn Painter.move_to(edit self, target: Position) {
  proved require target.x < @width(), target.y < @rows().size
  claim @cursor == :at(target), @pen == old @pen, @rows() == (old self).rows()

  move(edit @out, @cursor, target)
  @cursor = :at(target)
}

fn Painter.set_pen(edit self, style: Style) {
  claim @pen == style, @cursor == old @cursor, @rows() == (old self).rows()

  @out.change_style(@pen, style)
  @pen = style
}
