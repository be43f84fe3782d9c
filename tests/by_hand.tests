// Makes moves that a test knows of, for the package's own choice to be measured against. They're
// sent by the package's painter, but share no code with its planners.

import screendiff { Grid, Options, diff }
import ../src/moving { scroll_panes, shift_rows, slide_and_paint }
import ../src/painter { Painter }
import ../src/pane { Pane }
import ../src/repainting { repaint }
import ../src/shift { Shift }
import ../src/shown { Shown }

// There's a list of slides for each row.
pub type KnownMoves = rows(List<Shift>) | slides(List<List<Shift>>) | panes(List<Pane>)

// Two frames, and moves that lead from one toward the other.
pub data Case { before: Grid, after: Grid, moves: KnownMoves, options: Options }

// Returns the update that makes the moves, whatever they cost, and paints the rest.
pub fn Case.by_hand(self) -> Text {
  var painter = Painter.resuming(@before, @options)
  match @moves {
    :rows(shifts) => {
      shown = shift_rows(edit painter, @before, shifts)
      repaint(painter, shown, @after)
    }
    :slides(slides) => {
      expect slides.size == @after.height()
      for y, own in slides {
        slide_and_paint(edit painter, y, @before.cells(y), @after.cells(y), own)
      }

      painter.finish(@after)
    }
    :panes(panes) => {
      var shown = Shown.new(@before)
      scroll_panes(edit painter, edit shown, panes)
      repaint(painter, shown, @after)
    }
  }
}

pub data Sizes { planned: Int, by_hand: Int }

pub fn Case.sizes(self) -> Sizes {
  Sizes { planned: diff(@before, @after, @options).size, by_hand: @by_hand().size }
}

// A plan is chosen by estimates, which may be out by two shifts and a little for each row written.
pub fn Sizes.are_close(self) -> Bool { @planned <= @by_hand + 16 + @by_hand / 8 }

// Returns the plainest shifts that move the rows in top..bottom up by a distance, or down.
pub fn shifts_by_hand(top: Size, bottom: Size, distance: Int, height: Size) -> List<Shift> {
  count = distance.abs()
  (leaving, entering) = if distance > 0 { (top, bottom - count) } else { (bottom - count, top) }
  [
    Shift { kind: :delete, at: leaving, count },
    Shift { kind: :insert, at: entering, count },
  ].filter(shift => shift.at + count < height)
}

// Returns the plainest slides that move the cells in left..right to the left by a distance, or to
// the right.
pub fn slides_by_hand(left: Size, right: Size, distance: Int, width: Size) -> List<Shift> {
  shifts_by_hand(left, right, distance, width).flat_map(shift => {
    first = if shift.kind is :insert {
      min(shift.count, (width - shift.at) / 2)
    } else {
      shift.count
    }

    [first, shift.count - first].filter(count => count > 0).map(count => Shift { ..shift, count })
  })
}
