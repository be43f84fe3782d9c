// Builds one update, and keeps track of what it does to the terminal's cursor and pen.

part painter/erasures, painter/guarding, painter/moves, painter/reaching, painter/rows

import ./cell {
  Cell, blank, has_unsettled, is_guarded, is_narrow_with_marks, is_vowel_sign, is_whole_syllable,
  may_be_drawn_wide, may_end_in_joiner, may_join_left, text_size, widest,
}
import ./erasing { choose_erasure, is_erasable }
import ./grid { Grid, Position }
import ./motion { Cursor, command_size, move, route }
import ./options { Options }
import ./output { Output }
import ./pane { Pane }
import ./row { Row, has_whole_characters, is_shifted, left_of, starts_character }
import ./shift { Shift }
import ./showing { draws, showing, spots_of, spots_of_frame, used_terminal }
import ./style { Style, change_size, plain }
import ./terminal {
  Terminal, all_garblings, blank_row, can_part, cuts, holds_sign, may_slide, may_strand_sign,
  printed, spliced, spot_of,
}

pub type Painter {
  pub readonly options: Options,
  out: Output,
  pen: Style,
  cursor: Cursor,
  is_cursor_shown: Bool?,
  title: Text?,  // The terminal's, if that's known.
}
  // What the painter believes about the terminal is true.
  claim @cursor.is_true_of(@out.terminal), @out.terminal.pen == @pen
  claim @out.terminal.is_cursor_shown == @is_cursor_shown
  claim @out.terminal.title == @title, @out.start.title == @title
  claim @out.terminal.options == @options
  claim @out.terminal.wraps == true, @out.terminal.is_ready()
  claim @out.terminal.garblings == all_garblings(false)
  claim every method {
    @start() == (old self).start() and @options == old @options and @width() == (old self).width()
  }

pub spec fn Painter.start(self) -> Terminal { @out.start }
pub spec fn Painter.width(self) -> Int { @out.terminal.width }
pub spec fn Painter.rows(self) -> List<List<Cell?>> { @out.terminal.rows }

// Starts from a terminal in any state, by ending what it was reading, resetting its pen, margins
// and modes, and clearing it.
pub fn Painter.clearing(frame: Grid, options: Options) -> Painter {
  proved require frame.width > 0, frame.height() > 0
  claim result.start() == used_terminal(frame, options)
  claim result.width() == frame.width, result.rows().size == frame.height()
  claim every row in result.rows() { row == blank_row(frame.width) }

  var out = Output.new(proof_only(used_terminal(frame, options)))
  out.interrupt()
  out.command('m')
  out.command('r')
  if options.has_left_right_margins { out.set_margin_mode(false) }
  out.set_wrapping(true)
  out.reset_printing()
  out.command('H')
  out.command('J')
  Painter {
    options,
    out,
    pen: plain,
    cursor: :at(Position { x: 0, y: 0 }),
    is_cursor_shown: none,
    title: none,
  }
}

// Starts from what an earlier update left. If that hid the cursor, it could be anywhere.
pub fn Painter.resuming(frame: Grid, options: Options) -> Painter {
  claim result.start() == showing(frame, options)
  claim result.width() == frame.width, result.rows() == spots_of_frame(frame)
  claim result.options == options

  Painter {
    options,
    out: Output.new(proof_only(showing(frame, options))),
    pen: plain,
    cursor: if frame.cursor is some(position) { :at(position) } else { :unknown },
    is_cursor_shown: frame.cursor is not none,
    title: frame.title,
  }
}

// Returns a painter that goes on from here with no output so far, to find what something would
// cost.
pub fn Painter.trial(self) -> Painter {
  claim result.width() == @width(), result.rows() == @rows()

  Painter {
    options: @options,
    out: Output.new(@out.terminal),
    pen: @pen,
    cursor: @cursor,
    is_cursor_shown: @is_cursor_shown,
    title: @title,
  }
}

pub fn Painter.size(self) -> Size { @out.size() }

// Leaves the pen plain and the cursor and title as the frame asks, and returns the whole update.
pub fn Painter.finish(take self, frame: Grid) -> Text {
  proved require @width() == frame.width, @rows() == spots_of_frame(frame)
  claim draws(@start(), result, frame)

  cursor = frame.cursor
  if cursor is some(position) { @reach(position, plain, frame.cells(position.y)) }
  @set_pen(plain)
  is_cursor_shown = @is_cursor_shown
  has_new_title = frame.title != @title
  var out = take @out
  if is_cursor_shown != (cursor is not none) { out.set_cursor_shown(cursor is not none) }
  if has_new_title and frame.title is some(title) { out.set_title(title) }
  out.into_text()
}

// Writes the row's cell at a position that the cursor has reached.
fn Painter.put(edit self, position: Position, row: [Cell]) {
  spec was = (old self).rows()
  proved require @can_put(position, row), not is_guarded(row[position.x])
  claim @rows()
    == was.with_item_at(position.y, printed(was[position.y], position.x, row[position.x]))
  claim @cursor == cursor_after(position, row)

  cell = row[position.x]
  @set_pen(cell.style)
  @out.print(cell)
  @cursor = cursor_after(position, row)
}

spec fn Painter.can_put(self, position: Position, row: [Cell]) -> Bool {
  @can_paint(position.y, row)
    and position.x < row.size
    and row[position.x].width > 0
    and @cursor == :at(position)
    and not may_strand_sign(@rows()[position.y], position.x)
}

fn cursor_after(position: Position, row: [Cell]) -> Cursor {
  require position.x < row.size

  end = position.x + row[position.x].width
  if end < row.size { :at(Position { x: end, y: position.y }) } else { :in_row(position.y) }
}

fn Painter.move_to(edit self, target: Position) {
  proved require target.x < @width(), target.y < @rows().size
  claim @cursor == :at(target), @pen == old @pen, @rows() == (old self).rows()

  move(edit @out, @cursor, target)
  @cursor = :at(target)
}

fn Painter.set_pen(edit self, style: Style) {
  claim @pen == style, @cursor == old @cursor, @rows() == (old self).rows()

  @out.change_style(@pen, style)
  @pen = style
}
