// Guesses how far the parts of a frame have scrolled. A bad guess can only make an update longer.
//
// The pieces of rows vote, so a pane is still found when it scrolls beside a sidebar, a scroll bar
// or line numbers that stay where they are. Votes mislead where many rows are alike, so the bands
// of whole rows that moved are searched for too.

import ./bands { Band, best_bands }
import ./grid { Grid }
import ./row_hashes { RowHashes }
import ./shift { Offset }

// Each offset costs a comparison of the two frames.
const max_voted_offsets = 8

// An offset of n means that some of row y in `after` was in row y + n of `before`, and is never 0.
pub data Guesses { offsets: List<Offset>, bands: List<Band> }

pub fn guess(
  before: Grid,
  after: Grid,
  old_hashes: RowHashes,
  new_hashes: RowHashes,
  erases_in_color: Bool,
) -> Guesses {
  require before.width == after.width, before.height() == after.height()
  require old_hashes.rows.size == after.height(), new_hashes.rows.size == after.height()
  require old_hashes.strips.size == new_hashes.strips.size
  claim never panics
  claim every band in result.bands { band.offset != 0 }

  var offsets = voted_offsets(old_hashes, new_hashes)
  bands = best_bands(before, after, old_hashes.rows, new_hashes.rows, erases_in_color)
  for band in bands { offsets.push_unique(band.offset) }
  Guesses { offsets, bands }
}

// Returns the offsets that have the most votes.
fn voted_offsets(before: RowHashes, after: RowHashes) -> List<Offset> {
  require before.rows.size == after.rows.size, before.strips.size == after.strips.size
  claim never panics

  var votes = Map<Offset, Int>()
  for at, strip in after.strips {
    (old_pieces, new_pieces) = (before.strips[at].pieces[..], strip.pieces[..])
    if old_pieces == new_pieces { continue }
    empty = strip.blank_piece()
    vote(edit votes, old_pieces, new_pieces, empty, 1)
    vote(edit votes, old_pieces.reversed(), new_pieces.reversed(), empty, -1)
  }

  var offsets = votes.keys()
  offsets.sort_by(offset => (-i128(votes.get(offset) else 0), offset.abs()))
  offsets.truncate(max_voted_offsets)
  offsets
}

// Each piece that changed votes for the nearest earlier row that held it.
fn vote(edit votes: Map<Offset, Int>, old_pieces: [u64], new_pieces: [u64], empty: u64, sign: Int) {
  require old_pieces.size == new_pieces.size, sign == 1 or sign == -1

  var last_seen = Map<u64, Size>()
  for y, piece in new_pieces {
    if piece != old_pieces[y] and piece != empty and last_seen.get(piece) is some(source) {
      votes.increment(sign * (source - y))
    }

    last_seen[old_pieces[y]] = y
  }
}
