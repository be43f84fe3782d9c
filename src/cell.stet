// Cells, and how text is cut into them.

import unicode
import ./hashing { mix }
import ./style { Color, Style }
import ./terminal { most_columns }
import ./unsettled { is_unsettled }

// A cell can't hold anything else, so painted text can't carry a command to the terminal.
type Printable = Char where not it.is_unsafe_to_print()

pub type Width = u8 where it <= 2

// One column of one row. A wide character is a cell of width 2 followed by a cell of width 0.
pub type Cell {
  first: Printable,
  rest: List<Printable>,  // Accents and the other parts of an emoji. It's nearly always empty.
  pub readonly width: Width,
  pub readonly style: Style,
}

pub Cell is Equal

pub fn blank(style: Style) -> Cell { Cell { first: ' ', rest: [], width: 1, style } }

pub fn second_half(style: Style) -> Cell { Cell { first: ' ', rest: [], width: 0, style } }

pub fn is_blank(cell: Cell) -> Bool {
  claim result == (cell == blank(cell.style))

  cell.first == ' ' and cell.width == 1 and cell.rest.is_empty()
}

// Returns the character with its accents, or nothing for the second half of a wide one.
pub fn Cell.text(self) -> Text {
  var text = ""
  write_text(edit text, self)
  text
}

pub spec fn Cell.marks(self) -> [Char] { @rest }

pub spec fn Cell.bytes(self) -> [u8] { "{@first}" + @rest.flat_map(c => "{c}".bytes) }

pub fn write_text(edit out: Text, cell: Cell) {
  claim if cell.width > 0 { out == old out + cell.bytes() }

  if cell.width == 0 { return }
  out.push_char(cell.first)
  for c in cell.rest { out.push_char(c) }
}

// Returns the number of bytes that `write_text` adds.
pub fn text_size(cell: Cell) -> Int {
  if cell.width == 0 { 0 } else { cell.first.utf8_size() + cell.rest.sum(c => c.utf8_size()) }
}

// Returns true if terminals disagree on the cell's width, so that it has to be written with care.
// They agree on a letter with accents. They don't agree on an emoji that's made of several
// characters, or a syllable with a vowel sign, which some join and some draw in parts.
pub inline fn is_guarded(cell: Cell) -> Bool {
  if cell.first <= '\u{7f}' and cell.rest.is_empty() { return false }
  is_guarded_part(cell.first) or cell.rest.any(c => takes_space(c) or is_guarded_part(c))
}

fn is_guarded_part(c: Char) -> Bool {
  match c {
    '\0'..='\u{7f}' => false
    '\u{200d}' | '\u{fe0e}' | '\u{fe0f}' => true  // The joiner, and the text and emoji selectors.
    '\u{1f1e6}'..='\u{1f1ff}' | '\u{1f3fb}'..='\u{1f3ff}' => true  // Flag letters and skin tones.
    _ if is_symbol_or_ideograph(c) => is_unsettled(c)
    else => may_take_no_columns(c) or may_be_visible(c) or is_unsettled(c)
  }
}

// Returns true if the cell has only letters and signs of the Indic scripts, and accents or joiners.
// None of those takes more columns in a syllable than it does alone.
pub fn is_syllable(cell: Cell) -> Bool {
  is_indic(cell.first)
    and not has_unsettled(cell)
    and cell.rest.all(c => is_indic(c) or c == '\u{200d}' or is_accent(c))
}

fn is_accent(c: Char) -> Bool { not takes_space(c) and not is_guarded_part(c) }

// These blocks have the scripts of South and Southeast Asia that are written with vowel signs.
fn is_indic(c: Char) -> Bool {
  match c {
    '\u{900}'..='\u{109f}' | '\u{1700}'..='\u{17ff}' | '\u{1900}'..='\u{1cff}'
      | '\u{a800}'..='\u{a95f}' | '\u{a980}'..='\u{abff}' | '\u{10a00}'..='\u{10a5f}'
      | '\u{11000}'..='\u{11fff}' | '\u{16f00}'..='\u{16f9f}' => not is_number_sign(c)
    else => false
  }
}

// Returns true if the cell is a syllable that starts with a letter, and so has its columns to
// itself.
pub fn is_whole_syllable(cell: Cell) -> Bool { is_syllable(cell) and not may_join_left(cell) }

// Returns true if a terminal may add some of the cell to the one on its left, or draw it there.
pub fn may_join_left(cell: Cell) -> Bool {
  claim if result { is_guarded(cell) }

  may_take_no_columns(cell.first) or has_unsettled(cell)
}

pub fn has_unsettled(cell: Cell) -> Bool {
  is_unsettled(cell.first) or cell.rest.any(c => is_unsettled(c))
}

// Returns true if the cell starts with a vowel sign, and not with a letter.
pub fn is_vowel_sign(cell: Cell) -> Bool {
  claim if result { cell.width > 0 and may_join_left(cell) }

  cell.width > 0 and is_spacing_mark(cell.first)
}

// Some terminals hide a soft hyphen or a number sign, and some treat a vowel sign as an accent.
fn may_take_no_columns(c: Char) -> Bool { c == '\u{ad}' or is_number_sign(c) or is_spacing_mark(c) }

// Symbols, lines, blocks and most of CJK lie here, and none needs its category looked up.
fn is_symbol_or_ideograph(c: Char) -> Bool {
  c is '\u{2070}'..='\u{302d}' | '\u{3030}'..='\u{9fff}'
}

// None comes before Devanagari.
fn is_spacing_mark(c: Char) -> Bool {
  c >= '\u{900}' and not is_symbol_or_ideograph(c) and unicode.category(c) is :spacing_mark
}

// These go before a number in Arabic, Syriac or Kaithi. Unicode gives them no columns, but they're
// visible, and tmux gives them one.
fn is_number_sign(c: Char) -> Bool {
  c is '\u{600}'..='\u{605}' | '\u{6dd}' | '\u{70f}' | '\u{890}' | '\u{891}' | '\u{8e2}'
    | '\u{110bd}' | '\u{110cd}'
}

// Some terminals draw a format character, such as a tag in the flag of Scotland.
fn may_be_visible(c: Char) -> Bool {
  unicode.category(c) is :format and c is not '\u{200c}' | '\u{200d}'
}

// Returns true if the cell has one column, and a terminal may give its first character two. No
// character before U+1100 is wide.
pub fn may_be_drawn_wide(cell: Cell) -> Bool {
  cell.width == 1 and cell.first >= '\u{1100}' and is_unsettled(cell.first)
}

// Returns true if the cell has one column, and more than one character.
pub fn is_narrow_with_marks(cell: Cell) -> Bool { cell.width == 1 and not cell.rest.is_empty() }

// Returns true if the cell would end with a joiner on a terminal that drops what it doesn't know.
pub fn may_end_in_joiner(cell: Cell) -> Bool {
  cell.rest.last_where(c => not is_unsettled(c)) == '\u{200d}'
}

// Returns the most columns that a terminal might take for a guarded cell.
pub fn widest(cell: Cell) -> Int {
  claim if is_guarded(cell) { result == most_columns(cell) }

  if is_syllable(cell) { return cell.width }
  2 * (1 + cell.rest.count(c => takes_space(c) or is_unsettled(c) or may_be_visible(c)))
}

// Calls `visit` with a cell of width 1 or 2 for each character that a person would see in the text.
pub fn each_cell(text: Str, style: Style, visit: fn(Cell)) {
  shown = visible_text(text)
  for grapheme in unicode.graphemes(shown) {
    if unicode.display_width(grapheme) <= 2 {
      if cell_of(grapheme, style) is some(cell) { visit(cell) }
    } else {
      for syllable in syllables(letters(grapheme)) {
        if cell_of(syllable, style) is some(cell) { visit(cell) }
      }
    }
  }
}

// Replaces each control character with U+FFFD, and leaves out the marks that change direction. A
// number sign is put between zero-width spaces, which make it a grapheme and get no cells.
fn visible_text(text: Str) -> Text {
  var shown = ""
  for c in text.chars {
    if is_number_sign(c) {
      shown.add("\u{200b}{c}\u{200b}")
    } else if not c.is_unsafe_to_print() {
      shown.push_char(c)
    } else if unicode.category(c) is not :format {
      shown.push_char('\u{fffd}')
    }
  }

  shown
}

// Cuts a grapheme that's too wide for one cell, such as a Devanagari conjunct, before each
// character that takes space.
fn letters(grapheme: Str) -> List<Str> {
  var letters = List<Str>(), start = 0
  for (at, c) in unicode.char_indices(grapheme) {
    if takes_space(c) and at > start {
      letters.push(grapheme[start..at])
      start = at
    }
  }

  letters.push(grapheme[start..])
  letters
}

// Keeps a vowel sign with its letter where they fit in a cell, since it may be missing on its own.
fn syllables(letters: [Str]) -> List<Text> {
  var syllables = List<Text>()
  for letter in letters {
    is_sign = letter.char_list().first() is some(c) and unicode.category(c) is :spacing_mark
    if is_sign
        and edit syllables.last() is some(last)
        and unicode.display_width(last + letter) <= 2 {
      last.add(letter)
    } else {
      syllables.push(letter)
    }
  }

  syllables
}

// Leaves out any marks at the start, which a terminal would add to some other cell, and any joiner
// at the end, to which tmux would add the next character that it's sent.
pub fn cell_of(grapheme: Str, style: Style) -> Cell? {
  claim if result is some(cell) { cell.width > 0 and cell.style == style }

  (_, from_letter) =
    unicode.split_prefix_where(grapheme, c => not takes_space(c) and not is_number_sign(c))
  (text, _) = unicode.split_suffix_where(from_letter, c => c == '\u{200d}')
  var unread = text, rest = List<Printable>()
  first = try unread.next_char()
  for c in unread.chars { rest.push(c) }
  width = if is_number_sign(first) { 1 } else { unicode.display_width(text) }
  if not (1 <= width <= 2) { panic("a character that takes space has one column or two") }
  Cell { first, rest, width: u8(width), style }
}

fn takes_space(c: Char) -> Bool { unicode.char_width(c) > 0 }

// Returns a number that's the same for equal cells, and nearly always differs for others.
pub fn fingerprint(cell: Cell) -> u64 {
  Style { foreground, background, bold, dim, italic, underline, inverse, strikethrough } =
    cell.style
  var style = (color_number(foreground) << 32) | (color_number(background) << 6)
  for bit, is_on in [bold, dim, italic, underline, inverse, strikethrough] {
    style |= u64(is_on) << bit
  }

  var hash = mix(0, style) ^ u64(Int(cell.first))
  for c in cell.rest { hash = mix(hash, u64(Int(c))) }
  hash
}

fn color_number(color: Color) -> u64 {
  match color {
    :default => 0
    :indexed(n) => (1 << 24) | u64(n)
    :rgb(red, green, blue) => (2 << 24) | (u64(red) << 16) | (u64(green) << 8) | u64(blue)
  }
}
