// Weighs erasing a run of blank cells against writing spaces over it.

import ./cell { Cell, is_blank, may_join_left }
import ./motion { command_size }
import ./row { has_whole_characters }
import ./style { Style, plain }

pub type Erasure = with_spaces | to_edge | cells(Size)

// An erased cell has no attributes, and at most a background color.
pub fn is_erasable(cell: Cell, erases_in_color: Bool) -> Bool {
  erased_style = if erases_in_color { Style { background: cell.style.background } } else { plain }
  is_blank(cell) and cell.style == erased_style
}

// Chooses how to blank the run of cells that starts at x, which has changed. Returns the choice and
// the column that it's good up to.
pub fn choose_erasure(shown: [Cell], wanted: [Cell], x: Size) -> (Erasure, Size) {
  require x < wanted.size, shown.size == wanted.size
  proved require has_whole_characters(shown)
  claim x < result.1 <= wanted.size

  // Only cells that are like the one at x are erased.
  claim every column in x..result.1 { wanted[column] == wanted[x] }
  claim if result.0 is :to_edge { result.1 == wanted.size }
  claim if result.0 is :cells(count) { result.1 == x + count and shown[result.1 - 1].width != 2 }

  // The cell before such a one was written after it, and may have put a wide character across the
  // edge between them. So no erasure starts or ends there.
  if may_join_left(shown[x]) { return (:with_spaces, x + 1) }

  var run_end = x + 1, changes_end = x + 1, spaces_size = 1
  while run_end < wanted.size and wanted[run_end] == wanted[x] {
    if shown[run_end] != wanted[x] {
      spaces_size += skip_size(run_end - changes_end) + 1
      changes_end = run_end + 1
    }

    run_end += 1
  }

  if run_end == wanted.size {
    return (if spaces_size >= "\u{1b}[K".size { :to_edge } else { :with_spaces }, run_end)
  }

  // Terminals differ on what erasing half of a wide character does, so a space is written there.
  end = if shown[changes_end - 1].width == 2 { changes_end - 1 } else { changes_end }
  if end == x or may_join_left(shown[end]) { return (:with_spaces, run_end) }

  // Erasing doesn't move the cursor, so it's further from the next change.
  var next = end, erase_size = command_size(end - x)
  while next < wanted.size and wanted[next] == shown[next] { next += 1 }
  if next < wanted.size {
    erase_size += command_size(next - x)
    spaces_size += skip_size(max(next, changes_end) - changes_end) - (changes_end - end)
  }

  if erase_size < spaces_size { (:cells(end - x), end) } else { (:with_spaces, run_end) }
}

// Estimates the bytes that it takes to get past unchanged cells, by writing them or by moving.
pub fn skip_size(count: Size) -> Int { min(count, command_size(count)) }
