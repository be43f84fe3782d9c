// Adds the changes of the pen's style to an estimate. They depend on which cells are painted, so
// they can't be counted in each cell's own cost, or a move would seem to save them by passing that
// cell over.

import ./cell { blank }
import ./costs { Cost }
import ./runs { key_of }
import ./style { Style, plain }

// Stands for a style, and can only be compared. The search for slides asks at every step whether
// the pen has a cell's style, and with whole Styles a colorful update takes a quarter more work.
pub type StyleKey { hash: u64 }

pub StyleKey is Equal

pub fn StyleKey.of(style: Style) -> StyleKey { StyleKey { hash: key_of(blank(style)) } }

pub const plain_key = StyleKey.of(plain)

// A cell's style, and about how many bytes it takes to change the pen to it.
pub data Styling { key: StyleKey, cost: Cost }

// Returns the whole cost of painting a cell in this style, and the pen that's left. A cell that
// costs nothing isn't painted.
pub fn Styling.paint(self, cost: Cost, pen_key: StyleKey) -> (Cost, StyleKey) {
  if cost == 0 or pen_key == @key { (cost, pen_key) } else { (cost.saturating_add(@cost), @key) }
}

// Returns the whole cost of painting each cell in turn.
pub fn with_stylings(
  costs: [Cost],
  stylings: [Styling],
  first_pen_key: StyleKey = plain_key,
) -> List<Cost> {
  require costs.size == stylings.size
  claim result.size == costs.size

  var pen_key = first_pen_key
  List<Cost>.filled_by(costs.size, at => {
    (cost, next_key) = stylings[at].paint(costs[at], pen_key)
    pen_key = next_key
    cost
  })
}
