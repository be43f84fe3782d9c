// A terminal for the tests, written from xterm's documentation. It shares no code with the
// package's output. It's strict: it panics at anything that real terminals treat in different ways.

import screendiff { Cell, Color, Grid, Options, Position, Style }
import unicode
import ./unsettled_chars { unsettled_ranges }

pub data Spot {
  text: Text = " ",
  width: Int = 1,
  style: Style = Style {},
  marred_by: Text = "",
  signs: Text = "",  // What vowel signs in cells of their own have added to it.
}

// What's left of a wide character whose other half was overwritten. Some terminals blank it and
// some don't, so it equals nothing that can be painted.
const debris = Spot { text: "debris" }

// Returns true if the spot was changed by the writing of another cell.
fn Spot.is_marred(self) -> Bool { @marred_by != "" }

// Unicode gives these no columns, but they have one here, as on tmux.
pub const number_signs =
  "\u{600}\u{601}\u{602}\u{603}\u{604}\u{605}\u{6dd}\u{70f}\u{890}\u{891}\u{8e2}\u{110bd}\u{110cd}"

// What a terminal does with a character that it doesn't know, or has its own width for.
pub type Drawing = dropped | as_mark | narrow | wide

// Any character that isn't listed has the width that a grid gives it.
pub type Drawings = Map<Char, Drawing>

// Returns the drawings of a terminal that treats each of the characters in one way.
pub fn drawn_as(drawing: Drawing, chars: Str) -> Drawings {
  Map.of(chars.char_list(), c => (c, drawing))
}

// As on tmux, only ESC and a backslash end a device control string, and an ESC takes the next
// character with it.
pub type Reading = commands | string | escape_in_string

pub data Emulator {
  width: Int,
  rows: List<List<Spot>>,
  x: Int = 0,
  y: Int = 0,
  is_wrap_pending: Bool = false,
  is_cursor_shown: Bool = true,
  pen: Style = Style {},
  wraps: Bool = true,
  reading: Reading = :commands,
  has_waiting_joiner: Bool = false,
  inserts: Bool = false,
  draws_lines: [Bool; 2] = [false, false],  // Whether G0 and G1 are the line-drawing set.
  is_shifted_out: Bool = false,             // Whether G1 is in use.
  options: Options = Options {},            // What it can do.
  top_and_bottom: (Int, Int)? = none,       // Each pair of margins is a start and an end.
  left_and_right: (Int, Int)? = none,
  allows_left_and_right: Bool = false,
  title: Text = "left by the shell",
  joins_emoji: Bool = true,
  drawings: Drawings = Map(),
}

// A terminal in the state that some other program left it in.
pub fn Emulator.used(width: Int, height: Int) -> Emulator {
  Emulator {
    width,
    rows: List.filled(height, List.filled(width, debris)),
    x: width / 2,
    y: height / 2,
    pen: Style { background: :indexed(5), bold: true },
    wraps: false,
    inserts: true,
    draws_lines: [true, true],
    is_shifted_out: true,
    reading: :escape_in_string,
    has_waiting_joiner: true,
  }
}

// A terminal that shows the frame, set up without any escape sequences. A hidden cursor is in the
// last cell, with a wrap pending, which is the most awkward place for it.
pub fn Emulator.showing(frame: Grid) -> Emulator {
  var terminal = Emulator {
    width: frame.width,
    rows: List.filled(frame.height(), List.filled(frame.width, Spot {})),
  }

  for y in 0..frame.height() {
    for x, cell in frame.cells(y) {
      if cell.width == 0 { continue }
      terminal.move_to(x, y)
      terminal.pen = cell.style
      terminal.print(cell.text())
    }
  }

  terminal.pen = Style {}
  if frame.title is some(title) { terminal.title = title }
  terminal.is_cursor_shown = frame.cursor is not none
  cursor = frame.cursor else Position { x: frame.width - 1, y: frame.height() - 1 }
  terminal.move_to(cursor.x, cursor.y)
  terminal.is_wrap_pending = frame.cursor is none
  terminal
}

// Returns the text that starts in each column of row y.
pub fn Emulator.columns(self, y: Size) -> List<Text> {
  @rows[y].map(spot => spot.text + spot.signs)
}

pub fn Emulator.row_text(self, y: Size) -> Text { @columns(y).join("") }

pub fn Emulator.expect_frame(self, frame: Grid) {
  wanted = Emulator.showing(frame)
  for y, row in @rows {
    @expect_vowel_signs(row, frame.cells(y))
    for x, with_signs in row {
      spot = Spot { ..with_signs, signs: "" }
      if spot == wanted.rows[y][x] { continue }

      cells = frame.cells(y)
      start = if cells[x].width == 0 { x - 1 } else { x }
      cell = cells[start]

      // Where a cell may be marred at all, it's only by one that's still near it.
      nearby = cells[max(start - 2, 0)..min(start + cell.width + 2, @width)]
      if spot.is_marred() { expect nearby.any(other => other.text() == spot.marred_by) }

      // A cell that's drawn in the terminal's own way may look wrong, but hides what it replaced.
      if @has_own_drawing(cell.text()) {
        is_own = spot.text.char_list().all(c => " {cell.text()}".contains("{c}"))
        expect spot == debris or spot.is_marred() or (spot.style == cell.style and is_own)
        continue
      }

      // Marks from the last column may stay on the emoji before it.
      owner = wanted.rows[y][start]
      is_before_last = start + cell.width == @width - 1
      if is_joined(owner.text) and is_before_last and spot.marred_by == cells[@width - 1].text() {
        continue
      }

      // A terminal that can't join an emoji shows what fits of its parts, in the emoji's own
      // columns.
      if not @joins_emoji and is_joined(owner.text) {
        // A part that juts out into an unsettled cell can be marred there.
        if spot.is_marred() and spot.width == 2 and cells[x].width == 0 { continue }
        expect not spot.is_marred()
        expect spot == debris or (spot.style == owner.style and " {owner.text}".contains(spot.text))
      } else {
        expect (x, y, spot) == (x, y, wanted.rows[y][x])
      }
    }
  }

  expect @pen == Style {} and @wraps
  expect @reading is :commands and not @has_waiting_joiner
  expect not @inserts and not @draws_lines[0] and not @is_shifted_out
  expect not @has_margins() and not @allows_left_and_right
  if frame.title is some(title) { expect @title == title }
  expect @is_cursor_shown == (frame.cursor is not none)
  if frame.cursor is some(cursor) {
    expect Position { x: @x, y: @y } == cursor and not @is_wrap_pending
  }
}

fn Emulator.expect_vowel_signs(self, row: [Spot], cells: [Cell]) {
  // However the row is drawn, it shows no sign more often than it was painted.
  shown = row.map(spot => spot.text + spot.signs).join("")
  painted = cells.map(cell => cell.text()).join("")
  for c in shown.chars {
    if is_vowel_sign(c) { expect shown.count("{c}") <= painted.count("{c}") }
  }

  for x, spot in row {
    // A spot only has the sign from the cell after it. An emoji may jut a column into that.
    if spot.signs != "" {
      expect cells[x + 1..min(x + 3, @width)].any(cell => cell.text().contains(spot.signs))
    }

    sign = cells[x].text()
    if not is_lone_sign(sign) or x == 0 or x == @width - 1 { continue }
    beside = [
      cells[if cells[x - 1].width == 0 { x - 2 } else { x - 1 }].text(),
      cells.get(x + cells[x].width)?.text() else "",
    ]
    if beside.any(text => text.char_list().any(c => is_unsettled(c) or is_emoji_part(c))) {
      continue
    }

    on_left = row[if row[x - 1].width == 0 { x - 2 } else { x - 1 }].signs
    here = row[x..x + cells[x].width].map(own => own.text).join("")
    kept = sign.char_list().filter(c => @drawings.get(c) is not some(:dropped)).map(c => "{c}")
    expect (on_left + here).starts_with(kept.join(""))
  }
}

const unsettled = unsettled_ranges()

fn is_unsettled(c: Char) -> Bool {
  unicode.category(c) is :unassigned or unsettled.any(((first, last)) => first <= c <= last)
}

fn is_emoji_part(c: Char) -> Bool { c is '\u{fe0e}' | '\u{fe0f}' | '\u{1f000}'..='\u{1faff}' }

fn is_vowel_sign(c: Char) -> Bool { unicode.category(c) is :spacing_mark }

fn is_lone_sign(text: Str) -> Bool {
  chars = text.char_list()
  chars.first() is some(first) and is_vowel_sign(first) and not chars.any(is_unsettled)
}

pub fn Emulator.feed(edit self, output: Str) {
  var unread = output
  while @reading is not :commands and unread.next_char() is some(c) {
    @reading = match (@reading, c) {
      (:escape_in_string, '\\') => :commands
      (:string, '\u{1b}') => :escape_in_string
      else => :string
    }
  }

  while not unread.is_empty() {
    (text, rest) = unicode.split_prefix_where(unread, c => unicode.category(c) is not :control)
    @print(text)
    unread = rest
    match unread.next_char() {
      none => {}
      some('\u{1b}') if unread.strip_prefix("]2;") is some(body) => {
        (title, tail) = unicode.split_prefix_where(body, c => unicode.category(c) is not :control)
        @title = title
        unread = tail.strip_prefix("\u{7}") else panic("a title that doesn't end in BEL")
      }
      some('\u{1b}') if unread.strip_prefix("\\") is some(tail) => unread = tail
      some('\u{1b}') => {
        kind = unread.next_char() else panic("an unfinished escape")
        (parameters, tail) = unicode.split_prefix_where(unread, c => kind == '[' and c is '0'..='?')
        unread = tail
        name = unread.next_char() else panic("an unfinished sequence")
        match (kind, name) {
          ('[', _) => @command(name, parameters)
          ('(' | ')', '0' | 'B') => @draws_lines[Int(kind == ')')] = name == '0'
          else => panic("an unknown escape, {kind}{name}")
        }
      }
      some('\u{18}') => {}
      some('\u{e}') => @is_shifted_out = true
      some('\u{f}') => @is_shifted_out = false
      some('\r') => @move_to(0, @y)
      some('\n') => @line_feed()
      some('\u{8}') => @move_by(-1, 0)
      some(c) => panic("an unknown control character, {Int(c)}")
    }
  }
}

fn Emulator.command(edit self, name: Char, parameters: Str) {
  if parameters == "?25" and name is 'h' | 'l' {
    @is_cursor_shown = name == 'h'
    return
  }

  if parameters == "?7" and name is 'h' | 'l' {
    @wraps = name == 'h'
    return
  }

  if parameters == "?69" and name is 'h' | 'l' {
    expect @options.has_left_right_margins
    @allows_left_and_right = name == 'h'
    if name == 'l' { @left_and_right = none }
    return
  }

  // Most commands work in other ways between margins.
  expect name is 'm' | 'r' | 's' | 'S' | 'T' or not @has_margins()
  numbers = parameters.split(';').map(part => part.to_int() else 0)
  count = max(numbers.first() else 0, 1)
  match name {
    'm' => @set_style(numbers)
    'H' => @move_to(max(numbers.get(1) else 0, 1) - 1, count - 1)
    'G' => @move_to(count - 1, @y)
    'A' => @move_by(0, -count)
    'B' => @move_by(0, count)
    'C' => @move_by(count, 0)
    'D' => @move_by(-count, 0)
    'h' | 'l' if parameters == "4" => @inserts = name == 'h'
    'r' => {
      @top_and_bottom = margins_of(numbers, @rows.size)
      @move_to(0, 0)
    }
    's' if @allows_left_and_right => {
      @left_and_right = margins_of(numbers, @width)
      @move_to(0, 0)
    }
    'K' if parameters == "" => @erase(@y, @x, @width)
    'X' => @erase(@y, @x, @x + count)
    'S' => @scroll(count)
    'T' => @scroll(-count)
    'P' => @shift_cells(@x, @width - count, count)
    '@' if count > @width - @x - count => panic("tmux leaves old text behind")
    '@' => @shift_cells(@width - count, @x, count)
    'M' | 'L' if @y + count > @rows.size => panic("more rows are shifted than there are")
    'M' => @shift_rows(@y, @rows.size - count, count)
    'L' => @shift_rows(@rows.size - count, @y, count)
    'J' if parameters == "" => {
      @erase(@y, @x, @width)
      for y in @y + 1..@rows.size { @erase(y, 0, @width) }
    }
    else => panic("an unknown command, {parameters}{name}")
  }
}

// xterm ignores margins that have fewer than two rows or columns between them.
fn margins_of(numbers: [Int], size: Int) -> (Int, Int)? {
  [first, last] = numbers else {
    expect numbers == [0]
    return none
  }

  expect 1 <= first < last <= size
  (first - 1, last)
}

fn Emulator.has_margins(self) -> Bool { @top_and_bottom is not none or @left_and_right is not none }

fn Emulator.move_to(edit self, x: Int, y: Int) {
  expect 0 <= x < @width and 0 <= y < @rows.size
  (@x, @y, @is_wrap_pending) = (x, y, false)
}

fn Emulator.move_by(edit self, right: Int, down: Int) {
  expect not @is_wrap_pending
  @move_to(@x + right, @y + down)
}

// In any other column, the result would depend on whether the driver adds a carriage return.
fn Emulator.line_feed(edit self) {
  expect @x == 0 and not @has_margins()
  if @y == @rows.size - 1 { @shift_rows(0, @y, 1) } else { @move_by(0, 1) }
}

// Takes rows out at one place, and then puts as many blank ones in at another.
fn Emulator.shift_rows(edit self, remove_at: Int, insert_at: Int, count: Int) {
  expect @x == 0 and not @is_wrap_pending and @pen == Style {}
  @rows.remove_range(remove_at, remove_at + count)
  for _ in 0..count { @rows.insert(insert_at, List.filled(@width, Spot {})) }
}

// Moves what's between the margins up by a distance, or down if it's negative.
fn Emulator.scroll(edit self, distance: Int) {
  (top, bottom) = @top_and_bottom else (0, @rows.size)
  (left, right) = @left_and_right else (0, @width)
  expect @pen == Style {} and distance.abs() < bottom - top
  for y in top..bottom {
    for x in [left, right] { @expect_no_cut(x, y) }
  }

  before = copy @rows
  for y in top..bottom {
    for x in left..right {
      @rows[y][x] = if top <= y + distance < bottom { before[y + distance][x] } else { Spot {} }
    }
  }
}

// Takes cells out of the cursor's row at one place, and then puts as many blank ones in at another.
fn Emulator.shift_cells(edit self, remove_at: Int, insert_at: Int, count: Int) {
  expect not @is_wrap_pending and @pen == Style {}
  for x in [@x, remove_at, remove_at + count] { @expect_no_cut(x, @y) }
  @rows[@y].remove_range(remove_at, remove_at + count)
  for _ in 0..count { @rows[@y].insert(insert_at, Spot {}) }
}

// Terminals differ on what becomes of a wide character whose halves are parted.
fn Emulator.expect_no_cut(self, x: Int, y: Int) { expect x == @width or @rows[y][x].width != 0 }

fn Emulator.erase(edit self, y: Int, start: Int, end: Int) {
  erased = if @options.erases_in_color { Style { background: @pen.background } } else { Style {} }
  expect not @is_wrap_pending and @pen == erased
  expect @rows[y][start].width != 0 and @rows[y][end - 1].width != 2
  for x in start..end { @rows[y][x] = Spot { style: erased } }
}

fn Emulator.break_halves(edit self, y: Int, start: Int, end: Int) {
  if @rows[y][start].width == 0 { @rows[y][start - 1] = debris }
  if @rows[y][end - 1].width == 2 { @rows[y][end] = debris }
}

fn Emulator.print(edit self, text: Str) {
  // Some terminals draw a non-joiner that has no letter.
  if text == "\u{200c}" {
    (@rows[@y][@x], @has_waiting_joiner) = (debris, false)
    return
  }

  var last: Int? = none
  for sent in unicode.graphemes(text) {
    // tmux keeps a joiner until it's given another character, wherever that was meant to go.
    expect not @has_waiting_joiner
    expect sent.char_list().last_where(c => @drawings.get(c) is not some(:dropped)) != '\u{200d}'

    // A non-joiner at the end of a joined cell shows nothing.
    grapheme = if sent.contains("\u{200d}") { sent.trim_suffix("\u{200c}") } else { sent }
    if @has_own_drawing(grapheme) or (is_joined(grapheme) and not @joins_emoji) {
      @print_in_parts(grapheme)
      continue
    }

    if is_joined(grapheme) {
      last = @put(grapheme, unicode.display_width(grapheme))
      continue
    }

    for c in grapheme.chars {
      if usual_width(c) > 0 {
        last = @put("{c}", usual_width(c))
      } else {
        @rows[@y][last else panic("a mark with no letter")].text.push_char(c)
      }
    }
  }
}

// Draws each character by itself, and records what that changes outside the grapheme's own columns.
fn Emulator.print_in_parts(edit self, grapheme: Str) {
  (start, end) = (@x, @x + max(unicode.display_width(grapheme), 1))
  before = copy @rows[@y]
  for c in grapheme.chars { @print_part(c) }
  for x, edit spot in @rows[@y] {
    if start <= x < end or spot == before[x] or spot == debris { continue }
    if x < start
        and is_lone_sign(grapheme)
        and spot.text.strip_prefix(before[x].text) is some(added) {
      spot = Spot { ..spot, text: before[x].text, signs: spot.signs + added }
    } else {
      spot.marred_by = grapheme
    }
  }
}

fn Emulator.print_part(edit self, c: Char) {
  width = match @drawings.get(c) {
    none => usual_width(c)
    some(:dropped) => return
    some(:as_mark) => 0
    some(:narrow) => 1
    some(:wide) => 2
  }

  if width == 0 { @attach(c) } else if @wraps or width <= @width { _ = @put("{c}", width) }
}

// Adds a mark to whatever is left of the cursor, as tmux does.
fn Emulator.attach(edit self, c: Char) {
  x = if @is_wrap_pending and @wraps { @x } else { @x - 1 }
  if x >= 0 {
    @rows[@y][if @rows[@y][x].width == 0 { x - 1 } else { x }].text.push_char(c)
  }
}

fn Emulator.has_own_drawing(self, text: Str) -> Bool { text.char_list().any(c => @drawings.has(c)) }

fn usual_width(c: Char) -> Int {
  if number_signs.contains("{c}") { 1 } else { unicode.char_width(c) }
}

fn is_joined(grapheme: Str) -> Bool {
  unicode.display_width(grapheme) != grapheme.char_list().sum(c => unicode.char_width(c))
}

// Returns the column that the character was put in.
fn Emulator.put(edit self, text: Str, width: Int) -> Int {
  expect not @has_margins()
  if @wraps { expect not @is_wrap_pending and @x + width <= @width }
  x = min(@x, @width - width)

  // While it wraps, tmux 3.3a keeps a wide character in column 0 whose second half is overwritten.
  // With only two columns, one may have been pulled back to there, which tmux doesn't do.
  if @wraps and x == 1 and @width > 2 { expect @rows[@y][1].width != 0 }
  if @inserts {
    for _ in 0..width { @rows[@y].insert(x, Spot {}) }
    @rows[@y].truncate(@width)
  }

  is_line = @draws_lines[Int(@is_shifted_out)] and text[0] is '_'..='~'
  @break_halves(@y, x, x + width)
  @rows[@y][x] = Spot { text: if is_line { "┼" } else { text }, width, style: @pen }
  if width == 2 { @rows[@y][x + 1] = Spot { text: "", width: 0, style: @pen } }
  @is_wrap_pending = x + width == @width
  @x = min(x + width, @width - 1)
  x
}

fn Emulator.set_style(edit self, codes: [Int]) {
  expect codes.size <= 16
  var at = 0
  while at < codes.size {
    code = codes[at]
    at += 1
    match code {
      0 => @pen = Style {}
      1 => @pen.bold = true
      2 => @pen.dim = true
      22 => @pen = Style { ..@pen, bold: false, dim: false }
      3 | 23 => @pen.italic = code == 3
      4 | 24 => @pen.underline = code == 4
      7 | 27 => @pen.inverse = code == 7
      9 | 29 => @pen.strikethrough = code == 9
      30..=37 => @pen.foreground = :indexed(u8(code - 30))
      40..=47 => @pen.background = :indexed(u8(code - 40))
      90..=97 => @pen.foreground = :indexed(u8(code - 82))
      100..=107 => @pen.background = :indexed(u8(code - 92))
      38 => @pen.foreground = read_color(codes, edit at)
      48 => @pen.background = read_color(codes, edit at)
      39 => @pen.foreground = :default
      49 => @pen.background = :default
      else => panic("an unknown style, {code}")
    }
  }
}

fn read_color(codes: [Int], edit at: Int) -> Color {
  match codes[at..] {
    [5, n, ..] => {
      at += 2
      :indexed(u8(n))
    }
    [2, red, green, blue, ..] => {
      at += 4
      :rgb(u8(red), u8(green), u8(blue))
    }
    else => panic("an unknown color")
  }
}
