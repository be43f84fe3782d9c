// Adds the changes of the pen's style to an estimate. They depend on which cells are painted, so
// they can't be counted in each cell's own cost, or a move would seem to save them by passing that
// cell over.

import ./costs { Cost }
import ./runs { blank_key }

// A style, as the key of a blank in it, and about how many bytes it takes to change the pen to it.
pub data Styling { style: u64, cost: Cost }

pub const unstyled = Styling { style: blank_key, cost: 0 }

// Returns the whole cost of painting a cell in this style, and the pen that's left. A cell that
// costs nothing isn't painted.
pub fn Styling.paint(self, cost: Cost, pen: u64) -> (Cost, u64) {
  if cost == 0 or pen == @style { (cost, pen) } else { (cost.saturating_add(@cost), @style) }
}

// Returns the whole cost of painting each cell in turn.
pub fn with_stylings(costs: [Cost], stylings: [Styling], first_pen: u64 = blank_key) -> List<Cost> {
  require costs.size == stylings.size
  claim result.size == costs.size

  var pen = first_pen
  List<Cost>.filled_by(costs.size, at => {
    (cost, next_pen) = stylings[at].paint(costs[at], pen)
    pen = next_pen
    cost
  })
}
