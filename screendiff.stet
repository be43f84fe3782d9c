// Turns the frames of a full-screen terminal program into short runs of escape sequences.

pub module

import ./src/cell
import ./src/grid
import ./src/options as terminal_options
import ./src/showing {
  has_cells, nothing_changes_nothing, redraws, showing, spots_of_frame, turns, used_terminal,
}
import ./src/style
import ./src/update

pub type Cell = cell.Cell
pub type Color = style.Color
pub type Grid = grid.Grid
pub type Options = terminal_options.Options
pub type Position = grid.Position
pub type Style = style.Style
pub type Width = cell.Width

// Returns the number of columns that `Grid.write` takes for the text, if none of it is clipped.
pub fn text_width(text: Str) -> Size {
  var width = 0
  cell.each_cell(text, Style {}, each => { width += each.width })
  width
}

// Returns the output that shows the frame, whatever the terminal was showing.
pub fn redraw(frame: Grid, options: Options = Options {}) -> Text {
  claim if has_cells(frame) { redraws(result, frame, options) }
  claim never panics
  claim terminates

  update.redraw(frame, options)
}

// Returns the output that turns one frame into another. The terminal has to be as it was left by
// the output that showed `before`. If the frames differ in size, this is a full redraw.
pub fn diff(before: Grid, after: Grid, options: Options = Options {}) -> Text {
  claim if has_cells(after) { turns(before, result, after, options) }
  claim if before == after { result == "" }
  claim result.size <= redraw(after, options).size
  claim result.size <= update.diff_by_whole_rows(before, after, options).size
  claim never panics
  claim terminates

  // A change that a person could see is never left out.
  claim if has_cells(after) and result == "" {
    spots_of_frame(before) == spots_of_frame(after)
      and before.cursor == after.cursor
      and (after.title is none or before.title == after.title)
  } by {
    nothing_changes_nothing(showing(before, options), after)
    nothing_changes_nothing(used_terminal(after, options), after)
  }

  update.diff(before, after, options)
}

// Remembers the last frame that a terminal was sent.
pub type Screen { options: Options, last: Grid? }
  claim every method { @options == old @options }

pub fn Screen.new(options: Options = Options {}) -> Screen {
  claim result.last is none, result.options == options

  Screen { options, last: none }
}

// Returns the output that shows the frame. Send all of it, in order with that of the other calls.
pub fn Screen.update(edit self, frame: Grid) -> Text {
  claim @last == frame
  claim if old @last == frame { result == "" }
  claim if old @last is none { result == redraw(frame, @options) }
  claim if old @last is some(last) { result == diff(last, frame, @options) }
  claim result.size <= redraw(frame, @options).size
  claim never panics
  claim terminates

  output = if @last is some(last) { diff(last, frame, @options) } else { redraw(frame, @options) }
  @last = frame
  output
}

// Makes the next update a full redraw. Call this when the terminal has been resized, something else
// has written to it, or some output was lost.
pub fn Screen.invalidate(edit self) {
  claim @last is none

  @last = none
}
