// Guesses how far the parts of a frame have scrolled. A bad guess can only make an update longer.
//
// Rows are matched in pieces, so a pane is still found when it scrolls beside a sidebar, a scroll
// bar or line numbers that stay where they are.

import ./cell { Cell, blank, fingerprint }
import ./grid { Grid }
import ./style { plain }

// A number of rows, up or down.
pub type Offset = Int where -Size.largest() <= it <= Size.largest()

const piece_width = 16

// Each offset costs a comparison of the two frames.
const max_offsets = 8

// Returns the likeliest offsets first, and never 0. An offset of n means that some of row y in
// `after` was in row y + n of `before`.
pub fn likely_offsets(before: Grid, after: Grid) -> List<Offset> {
  require before.width == after.width, before.height() == after.height()
  claim never panics

  var votes = Map<Offset, Int>()
  for left in 0..after.width by piece_width {
    right = min(left + piece_width, after.width)
    old_pieces = List.filled_by(before.height(), y => hash(before.cells(y)[left..right]))
    new_pieces = List.filled_by(after.height(), y => hash(after.cells(y)[left..right]))
    if old_pieces == new_pieces { continue }
    empty = hash(List.filled(right - left, blank(plain)))
    vote(edit votes, old_pieces, new_pieces, empty, 1)
    vote(edit votes, old_pieces.reversed(), new_pieces.reversed(), empty, -1)
  }

  var offsets = votes.keys()
  offsets.sort_by(offset => (-i128(votes.get(offset) else 0), offset.abs()))
  offsets.truncate(max_offsets)
  offsets
}

// Each piece that changed votes for the nearest earlier row that held it.
fn vote(edit votes: Map<Offset, Int>, old_pieces: [u64], new_pieces: [u64], empty: u64, sign: Int) {
  require old_pieces.size == new_pieces.size, sign == 1 or sign == -1

  var last_seen = Map<u64, Size>()
  for y, piece in new_pieces {
    if piece != old_pieces[y] and piece != empty and last_seen.get(piece) is some(source) {
      votes.increment(sign * (source - y))
    }

    last_seen[old_pieces[y]] = y
  }
}

fn hash(cells: [Cell]) -> u64 {
  var hash: u64 = 0
  for cell in cells {
    hash = (hash.rotate_left(23) ^ fingerprint(cell)) *% 0x9e37_79b9_7f4a_7c15
  }

  hash
}
