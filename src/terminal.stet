// The terminal that the proofs are about, written from xterm's documentation. None of it is built.
//
// It holds what's known of any compatible terminal, with none for what they may differ on. It
// refuses a command that could wrap, leave the screen or do different things on different ones.
//
// A vowel sign that it holds is shown once, either in its own column or on the cell to its left. So
// covering that cell may take the sign away, and covering just the sign's column may not.

import unicode
import ./cell {
  Cell, blank, has_unsettled, is_guarded, is_syllable, is_vowel_sign, is_whole_syllable,
  may_join_left,
}
import ./options { Options }
import ./style { Style, plain }
import ./style_codes { styled }
import ./title { is_title }
import ./unsettled { is_unsettled }

pub spec data Terminal {
  width: Int,
  rows: List<List<Cell?>>,  // Each column has the whole character that's known to start in it.
  x: Int?,  // This is none after a write to the last column too, when a wrap may be pending.
  y: Int?,
  pen: Style?,
  is_cursor_shown: Bool?,
  wraps: Bool?,
  margins: Margins,
  garblings: Garblings,
  reading: Reading,
  title: Text?,
  options: Options,  // What it can do.
}
  where every row in rows { row.size == width },
    if x is some(column) { 0 <= column < width },
    if y is some(row) { 0 <= row < rows.size }

// What scrolls. The columns can only be set while the mode for left and right margins is on.
pub spec data Margins { rows: Span, columns: Span, is_mode_on: Bool? }

pub spec type Span = unknown | whole | between(Int, Int)

pub spec fn Span.ends(self, size: Int) -> (Int, Int)? {
  match self {
    :unknown => none
    :whole => (0, size)
    :between(start, end) => if 0 <= start < end <= size { (start, end) } else { none }
  }
}

pub spec fn no_margins() -> Margins { Margins { rows: :whole, columns: :whole, is_mode_on: false } }

pub spec fn Margins.with_mode(self, is_on: Bool) -> Margins {
  Margins { ..self, columns: if is_on { @columns } else { :whole }, is_mode_on: is_on }
}

// The modes that may be on, any of which makes text come out wrong. While a joiner is waiting, tmux
// adds the next character to the cell before.
pub spec data Garblings {
  insert_mode: Bool,
  other_set_in_g0: Bool,
  shifted_out: Bool,
  waiting_joiner: Bool,
}

pub spec fn all_garblings(may_be_on: Bool) -> Garblings {
  Garblings {
    insert_mode: may_be_on,
    other_set_in_g0: may_be_on,
    shifted_out: may_be_on,
    waiting_joiner: may_be_on,
  }
}

// How far the terminal may be through something that it was sent. CAN ends any character or
// sequence, but tmux takes it as part of a device control string. That only ends at a terminator,
// and not even then if an ESC came just before.
pub spec type Reading = anywhere | maybe_in_string | between_commands

// Returns true if the terminal will take its next bytes as a command, for the whole screen.
pub spec fn Terminal.is_ready(self) -> Bool {
  @reading is :between_commands and @margins == no_margins()
}

pub spec type Command =
  | print(Cell)
  | print_with_non_joiner(Cell)
  | control(u8)
  | sequence(List<Int>, u8)
  | set_mode(Int, Bool)
  | ascii_in_g0
  | end_string
  | non_joiner
  | set_title(Text)

pub spec fn spelling(command: Command) -> [u8] {
  match command {
    :print(cell) => cell.bytes()
    :print_with_non_joiner(cell) => cell.bytes() + "\u{200c}"
    :control(byte) => [byte]
    :sequence(numbers, name) => "\u{1b}[" + joined(numbers) + [name]
    :set_mode(mode, is_on) => "\u{1b}[?" + signed_decimal(mode) + if is_on { "h" } else { "l" }
    :ascii_in_g0 => "\u{1b}(B"
    :end_string => "\u{1b}\\"
    :non_joiner => "\u{200c}"
    :set_title(title) => "\u{1b}]2;" + title.bytes + "\u{7}"
  }
}

pub spec fn joined(numbers: [Int]) -> [u8] {
  last = numbers.last() else return []
  if numbers.size == 1 { return signed_decimal(last) }
  joined(numbers[..numbers.size - 1]) + ";" + signed_decimal(last)
}

// Returns the terminal after the command, or none if it refuses.
pub spec fn Terminal.obey(self, command: Command) -> Terminal? {
  match command {
    :control('\u{18}') if @reading is :anywhere => Terminal { ..self, reading: :maybe_in_string }
    :end_string if @reading is :maybe_in_string => Terminal { ..self, reading: :between_commands }
    _ if @reading is not :between_commands => none
    :sequence(codes, 'm') => Terminal { ..self, pen: try styled(@pen, codes) }
    :sequence([], 'r') => Terminal {
      ..self,
      x: none,
      y: none,
      margins: Margins { ..@margins, rows: :whole },
    }
    :set_mode(69, is_on) if @options.has_left_right_margins => Terminal {
      ..self,
      margins: @margins.with_mode(is_on),
    }
    :sequence([top, bottom], 'r') if 1 <= top < bottom <= @rows.size => Terminal {
      ..self,
      x: none,
      y: none,
      margins: Margins { ..@margins, rows: :between(top - 1, bottom) },
    }
    :sequence([left, right], 's')
      if @margins.is_mode_on == true and 1 <= left < right <= @width => Terminal {
        ..self,
        x: none,
        y: none,
        margins: Margins { ..@margins, columns: :between(left - 1, right) },
      }
    :sequence([], 'S') => @scroll(1)
    :sequence([], 'T') => @scroll(-1)
    :sequence([count], 'S') if count >= 1 => @scroll(count)
    :sequence([count], 'T') if count >= 1 => @scroll(-count)
    :sequence([4], 'l') => Terminal {
      ..self,
      garblings: Garblings { ..@garblings, insert_mode: false },
    }
    :ascii_in_g0 => Terminal {
      ..self,
      garblings: Garblings { ..@garblings, other_set_in_g0: false },
    }
    :control('\u{f}') => Terminal {
      ..self,
      garblings: Garblings { ..@garblings, shifted_out: false },
    }
    _ if @margins != no_margins() => none
    :print(cell) => @print(cell)
    :print_with_non_joiner(cell) if is_guarded(cell) => @print(cell)
    :non_joiner => @print_non_joiner()
    :control('\r') => @move(0, try @y)
    :control('\u{8}') => @move_by(-1, 0)
    :control('\n') => @line_feed()
    :sequence([], 'K') => @erase_cells(@width - try @x)
    :sequence([], 'J') => @erase_below()
    :sequence([row, column], 'H') => @move(column - 1, row - 1)
    :sequence([], name) => @counted(1, name)
    :sequence([count], name) if count >= 1 => @counted(count, name)
    :set_mode(7, is_on) => Terminal { ..self, wraps: is_on }
    :set_mode(25, is_on) => Terminal { ..self, is_cursor_shown: is_on }
    :set_title(title) if is_title(title) => Terminal { ..self, title }
    else => none
  }
}

// These sequences take one number, which is 1 if it's left out.
pub spec fn Terminal.counted(self, count: Int, name: u8) -> Terminal? {
  require count >= 1

  match name {
    '@' => @insert_cells(count)
    'A' => @move_by(0, -count)
    'B' => @move_by(0, count)
    'C' => @move_by(count, 0)
    'D' => @move_by(-count, 0)
    'G' => @move(count - 1, try @y)
    'H' => @move(0, count - 1)
    'L' => @insert_rows(try @y, count)
    'M' => @delete_rows(try @y, count)
    'P' => @delete_cells(count)
    'X' => @erase_cells(count)
    else => none
  }
}

spec fn Terminal.move(self, x: Int, y: Int) -> Terminal? {
  if 0 <= x < @width and 0 <= y < @rows.size { Terminal { ..self, x, y } } else { none }
}

spec fn Terminal.move_by(self, right: Int, down: Int) -> Terminal? {
  @move((try @x) + right, (try @y) + down)
}

// In any other column, the result would depend on whether the driver adds a carriage return.
spec fn Terminal.line_feed(self) -> Terminal? {
  if @x != 0 { none } else if @y == @rows.size - 1 { @delete_rows(0, 1) } else { @move_by(0, 1) }
}

// Only some terminals move the cursor to column 0, or give the new rows the pen's background.
spec fn Terminal.can_shift(self, y: Int, count: Int) -> Bool {
  @x == 0 and @pen == plain and 0 <= y < y + count <= @rows.size
}

spec fn Terminal.delete_rows(self, y: Int, count: Int) -> Terminal? {
  if not @can_shift(y, count) { return none }
  Terminal { ..self, rows: @rows[..y] + @rows[y + count..] + blank_rows(@width, count) }
}

spec fn Terminal.insert_rows(self, y: Int, count: Int) -> Terminal? {
  if not @can_shift(y, count) { return none }
  Terminal { ..self, rows: @rows[..y] + blank_rows(@width, count) + @rows[y..@rows.size - count] }
}

// Moves what's between the margins up by the offset, or down if it's negative.
pub spec fn Terminal.scroll(self, offset: Int) -> Terminal? {
  (top, bottom) = try @margins.rows.ends(@rows.size)
  (left, right) = try @margins.columns.ends(@width)
  can_be_parted = every y in top..bottom { can_part(@rows[y], left) and can_part(@rows[y], right) }
  if @pen != plain or max(offset, -offset) >= bottom - top or not can_be_parted { return none }

  rows = range_list(0, @rows.size).map(y => {
    source = if top <= y + offset < bottom { @rows[y + offset] } else { blank_row(@width) }
    if top <= y < bottom { spliced(@rows[y], source, left, right) } else { @rows[y] }
  })

  Terminal { ..self, rows, x: none, y: none }
}

// Returns the row with the source's columns in left..right.
pub spec fn spliced(row: [Cell?], source: [Cell?], left: Int, right: Int) -> List<Cell?> {
  opaque

  claim result.size == row.size
  claim every x in 0..row.size {
    result[x] == if left <= x < min(right, source.size) { source[x] } else { row[x] }
  }

  range_list(0, row.size)
    .map(x => if left <= x < min(right, source.size) { source[x] } else { row[x] })
}

spec fn Terminal.delete_cells(self, count: Int) -> Terminal? {
  require count >= 1

  (x, y) = (try @x, try @y)
  row = @rows[y]
  if @pen != plain or x + count > @width or not may_slide(row, x, x + count) { return none }
  Terminal { ..self, rows: @rows.with_item_at(y, row[..x] + row[x + count..] + blank_row(count)) }
}

// tmux 3.3a leaves old text behind if more cells are inserted than are pushed along.
spec fn Terminal.insert_cells(self, count: Int) -> Terminal? {
  require count >= 1

  (x, y) = (try @x, try @y)
  (row, end) = (@rows[y], @width - count)
  if @pen != plain or count > end - x or not may_slide(row, x, end) { return none }
  Terminal { ..self, rows: @rows.with_item_at(y, row[..x] + blank_row(count) + row[x..end]) }
}

// Returns true if the row can be cut at two columns, and what's from the first on can be moved
// sideways. How a guarded character is shown depends on its column, so there may be none.
pub spec fn may_slide(row: [Cell?], start: Int, end: Int) -> Bool {
  can_part(row, start)
    and can_part(row, end)
    and every x in max(start, 0)..row.size { holds_unguarded(row, x) or cuts(row, x) }
}

// Returns true if nothing can lie across the left edge of column x. A guarded character there may
// have been added to the cell on its left, or been covered by it.
pub spec fn can_part(row: [Cell?], x: Int) -> Bool {
  x == 0 or x == row.size or (holds_unguarded(row, x) and not cuts(row, x))
}

spec fn holds_unguarded(row: [Cell?], x: Int) -> Bool {
  0 <= x < row.size and row[x] is some(cell) and not is_guarded(cell)
}

spec fn Terminal.erase_below(self) -> Terminal? {
  y = try @y
  if @x != 0 or @pen != plain { return none }
  Terminal { ..self, rows: @rows[..y] + blank_rows(@width, @rows.size - y) }
}

pub spec fn blank_row(width: Int) -> List<Cell?> {
  opaque

  claim result.size == max(width, 0), every spot in result { spot == blank(plain) }

  range_list(0, width).map(_ => some(blank(plain)))
}

spec fn blank_rows(width: Int, count: Int) -> List<List<Cell?>> {
  opaque

  claim result.size == max(count, 0), every row in result { row == blank_row(width) }

  range_list(0, count).map(_ => blank_row(width))
}

// Terminals differ on what erasing half of a wide character does, and on which parts of the pen an
// erased cell gets.
spec fn Terminal.erase_cells(self, count: Int) -> Terminal? {
  (x, y, pen) = (try @x, try @y, try @pen)
  row = @rows[y]
  if pen != if @options.erases_in_color { Style { background: pen.background } } else { plain } {
    return none
  }

  if x + count > @width or cuts(row, x) or cuts(row, x + count) { return none }
  if may_strand_sign(row, x) { return none }
  Terminal { ..self, rows: @rows.with_item_at(y, erased(row, x, x + count, pen)) }
}

// Returns true if a wide character lies across the left edge of column x.
pub spec fn cuts(row: [Cell?], x: Int) -> Bool {
  0 < x <= row.size and row[x - 1] is some(cell) and cell.width == 2
}

pub spec fn holds_sign(row: [Cell?], x: Int) -> Bool {
  0 <= x < row.size and row[x] is some(cell) and is_vowel_sign(cell)
}

// Returns true if covering the row from column x on may leave a vowel sign on an earlier cell.
pub spec fn may_strand_sign(row: [Cell?], x: Int) -> Bool {
  holds_sign(row, if cuts(row, x) { x - 1 } else { x }) or holds_sign(row, x)
}

pub spec fn erased(row: [Cell?], start: Int, end: Int, pen: Style) -> List<Cell?> {
  claim result.size == row.size

  range_list(0, row.size).map(x => {
    if start <= x < end {
      some(blank(pen))
    } else if x == end and holds_sign(row, x) {
      none
    } else {
      row[x]
    }
  })
}

// A cell's bytes don't include its style, so the pen has to have that already.
pub spec fn Terminal.print(self, cell: Cell) -> Terminal? {
  (x, y, wraps) = (try @x, try @y, try @wraps)
  if @garblings != all_garblings(false) { return none }
  if @pen != cell.style or cell.width == 0 or x + cell.width > @width { return none }
  if may_strand_sign(@rows[y], x) { return none }
  if wraps and x + most_columns(cell) > @width { return none }

  // While wrapping is off, a mark in the last column may be added to the letter before.
  if not wraps and must_be_spelled(cell) and not cell.marks().is_empty() { return none }

  is_known = not is_guarded(cell) and x + cell.width < @width
  Terminal {
    ..self,
    rows: @rows.with_item_at(y, printed(@rows[y], x, cell)),
    x: if is_known { x + cell.width } else { none },
  }
}

// With no letter before it, a non-joiner may be drawn anywhere, or not at all.
spec fn Terminal.print_non_joiner(self) -> Terminal {
  Terminal {
    ..self,
    rows: unknown_rows(@width, @rows.size),
    x: none,
    y: none,
    garblings: Garblings { ..@garblings, waiting_joiner: false },
  }
}

pub spec fn unknown_rows(width: Int, count: Int) -> List<List<Cell?>> {
  opaque

  claim result.size == max(count, 0), every row in result { row.size == max(width, 0) }

  range_list(0, count).map(_ => range_list(0, width).map(_ => none))
}

// Returns true if each of the cell's marks has to be on its own letter.
spec fn must_be_spelled(cell: Cell) -> Bool { not is_guarded(cell) or is_syllable(cell) }

// A terminal may give two columns to each part of a guarded cell, apart from accents and joiners,
// unless the cell is a syllable.
pub spec fn most_columns(cell: Cell) -> Int {
  if not is_guarded(cell) or is_syllable(cell) { return cell.width }
  2 * (1 + cell.marks().count(c => may_take_columns(c)))
}

spec fn may_take_columns(c: Char) -> Bool {
  is_format = unicode.category(c) is :format and c is not '\u{200c}' | '\u{200d}'
  unicode.char_width(c) > 0 or is_unsettled(c) or is_format
}

pub spec fn printed(row: [Cell?], x: Int, cell: Cell) -> List<Cell?> {
  claim result.size == row.size

  range_list(0, row.size).map(column => {
    if column == x {
      spot_of(cell, x, row.size)
    } else if x < column < x + most_columns(cell) {
      none
    } else if column == x + most_columns(cell) and holds_sign(row, column) {
      none
    } else if column < x and row[column] is some(left) and spoils(cell, x, row.size, left, column) {
      none
    } else {
      row[column]
    }
  })
}

// Returns true if printing a cell at x may spoil one that starts further left. Overwriting half of
// a wide character does. So may a character that gets no columns, and is added to the one before,
// as can marks in the last column. Those aren't counted against a cell that may look wrong anyway,
// and nor is a vowel sign that's meant to stay.
pub spec fn spoils(cell: Cell, x: Int, width: Int, left: Cell, left_x: Int) -> Bool {
  has_stray_marks = is_guarded(cell) and x == width - 1 and not cell.marks().is_empty()
  joins = may_join_left(cell) and not is_kept_sign(cell, x, width) and not is_vowel_sign(left)
  mars = joins or (has_stray_marks and (not is_guarded(left) or is_whole_syllable(left)))
  left_x + left.width > x or (left_x + left.width == x and mars)
}

// What's known of the column that a cell was painted in. One that may join its left neighbor may be
// missing, unless it's a vowel sign that's kept. Any other guarded one counts as shown,
// however well it's drawn in its columns.
pub spec fn spot_of(cell: Cell, x: Int, width: Int) -> Cell? {
  may_be_missing = may_join_left(cell) and not is_kept_sign(cell, x, width)
  if cell.width == 0 or may_be_missing { none } else { cell }
}

// Returns true if the cell is a vowel sign that has to be shown, even if it gets no columns.
pub spec fn is_kept_sign(cell: Cell, x: Int, width: Int) -> Bool {
  is_vowel_sign(cell) and not has_unsettled(cell) and 0 < x < width - 1
}

pub spec data Script { commands: List<Command> }

pub spec fn spelled(commands: [Command]) -> [u8] {
  last = commands.last() else return []
  spelled(commands[..commands.size - 1]) + spelling(last)
}

pub spec fn Terminal.run(self, commands: [Command]) -> Terminal? {
  last = commands.last() else return self
  before = try @run(commands[..commands.size - 1])
  before.obey(last)
}

// Returns true if the bytes spell commands that the terminal accepts, and that leave it as `end`.
pub spec fn Terminal.is_turned_into(self, bytes: [u8], end: Terminal) -> Bool {
  any script: Script {
    spelled(script.commands) == bytes and @run(script.commands) == end
  }
}
