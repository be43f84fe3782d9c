// Turns the frames of a full-screen terminal program into short runs of escape sequences.

pub module

import ./src/cell
import ./src/grid
import ./src/style
import ./src/update

pub type Width = cell.Width

pub type Cell = cell.Cell
pub type Color = style.Color
pub type Grid = grid.Grid
pub type Position = grid.Position
pub type Style = style.Style

// Returns the number of columns that `Grid.write` takes for the text, if none of it is clipped.
pub fn text_width(text: Str) -> Size {
  var width = 0
  cell.each_cell(text, Style {}, each => { width += each.width })
  width
}

// Returns the output that shows the frame, whatever the terminal was showing.
pub fn redraw(frame: Grid) -> Text { update.redraw(frame) }
