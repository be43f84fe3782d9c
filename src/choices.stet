// The ways to paint each row of the new frame after a scroll, and what they'd cost.

import ./costs { Cost, row_cost }
import ./grid { Grid }
import ./paths { lanes_for }
import ./row { Row }
import ./shift { Offset }
import ./style { plain }

// Painting a row over the old one that's brought from the source.
pub data Choice { source: Size, cost: Cost }

// A row can be painted on a blank one, or over any of some old ones, which are in order.
pub data Choices { afresh: Cost, over: List<Choice> }

pub spec fn are_on_screen(rows: [Choices]) -> Bool {
  every row in rows {
    every choice in row.over { choice.source < rows.size }
  }
}

// Returns the choices of row y, with a cost added to each but that of staying where it is.
pub fn Choices.with_cost_of_moving(self, y: Size, extra: Cost) -> Choices {
  claim result.over.size == @over.size
  claim every at in 0..@over.size { result.over[at].source == @over[at].source }

  Choices {
    afresh: @afresh.saturating_add(extra),
    over: @over.map((Choice { source, cost }) => {
      Choice { source, cost: if source == y { cost } else { cost.saturating_add(extra) } }
    }),
  }
}

// Returns the cost of painting each row on a blank one.
pub fn costs_afresh(frame: Grid, erases_in_color: Bool) -> List<Cost> {
  claim never panics
  claim result.size == frame.height()

  empty = Row.new(frame.width)
  var pen = plain
  List<Cost>.filled_by(
    frame.height(),
    y => row_cost(empty.cells, frame.cells(y), erases_in_color, edit pen),
  )
}

// Costs each row at each of the offsets, which are in order, and at the one that it was matched at.
// A row that has no match may still be cheap to paint if it moves with the matched row above or
// below it, so it's costed at their offsets.
pub fn choices_for(
  before: Grid,
  after: Grid,
  afresh: [Cost],
  offsets: [Offset],
  matches: [Size?],
  erases_in_color: Bool,
) -> List<Choices> {
  require before.width == after.width, before.height() == after.height()
  require afresh.size == after.height(), matches.size == after.height()
  claim never panics
  claim result.size == after.height(), are_on_screen(result)

  // The pen is carried down the screen at each of the offsets. All the others share the last pen.
  var pens = List.filled(offsets.size + 1, plain)
  var rows = List<Choices>(), above: Offset = 0
  for y, below in offsets_from_below(matches) {
    invariant every row in rows {
      every choice in row.over { choice.source < after.height() }
    }

    if matches[y] is not none { above = below }
    is_usual = offsets.has(above) and offsets.has(below)
    tried = if is_usual { copy offsets } else { lanes_for(offsets + [above, below]) }
    var over = List<Choice>()
    for offset in tried {
      source = y + offset
      if not (0 <= source < after.height()) { continue }
      edit pen = pens[offsets.find(offset) else offsets.size]
      cost = row_cost(before.cells(source), after.cells(y), erases_in_color, edit pen)
      over.push(Choice { source, cost })
    }

    rows.push(Choices { afresh: afresh[y], over })
  }

  rows
}

// Returns the offset of the nearest match at or below each row, or 0 if there's none.
fn offsets_from_below(matches: [Size?]) -> List<Offset> {
  claim never panics
  claim result.size == matches.size

  var offsets = List<Offset>.filled(matches.size, 0), nearest: Offset = 0
  for y, source in reverse matches {
    if source is some(row) { nearest = row - y }
    offsets[y] = nearest
  }

  offsets
}
