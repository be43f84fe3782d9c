// Guesses how far the parts of a frame have scrolled. A bad guess can only make an update longer.
//
// Rows are matched in pieces, so a pane is still found when it scrolls beside a sidebar, a scroll
// bar or line numbers that stay where they are. That misleads where many rows are alike, so the
// bands of whole rows that moved are searched for too.

import ./bands { Band, best_bands }
import ./cell { Cell, blank, fingerprint, mix }
import ./chains { Chains, Link }
import ./costs { Cost }
import ./grid { Grid }
import ./shift { Offset }
import ./style { plain }

const piece_width = 16

// Each offset costs a comparison of the two frames.
const max_voted_offsets = 8

// Each row is linked to all those that are like it, unless that could take more links than this and
// than there are cells. Then it's linked to those near where it's likely to have come from.
const link_budget = 256 * 256

// An offset of n means that some of row y in `after` was in row y + n of `before`, and is never 0.
// The last two lists have each row's hash.
pub data Guesses {
  offsets: List<Offset>,
  only_band: Band?,
  old_rows: List<u64>,
  new_rows: List<u64>,
}

pub fn guess(before: Grid, after: Grid, erases_in_color: Bool) -> Guesses {
  require before.width == after.width, before.height() == after.height()
  claim never panics
  claim if result.only_band is some(band) { band.offset != 0 }
  claim result.old_rows.size == after.height(), result.new_rows.size == after.height()

  var votes = Map<Offset, Int>()

  // The hashes of whole rows are built up from those of their pieces.
  var old_rows = List<u64>.filled(before.height(), 0)
  var new_rows = List<u64>.filled(after.height(), 0)
  for left in 0..after.width by piece_width {
    right = min(left + piece_width, after.width)
    old_pieces = List.filled_by(before.height(), y => hash(before.cells(y)[left..right]))
    new_pieces = List.filled_by(after.height(), y => hash(after.cells(y)[left..right]))
    for y in 0..after.height() {
      (old_rows[y], new_rows[y]) =
        (mix(old_rows[y], old_pieces[y]), mix(new_rows[y], new_pieces[y]))
    }

    if old_pieces == new_pieces { continue }
    empty = hash(List.filled(right - left, blank(plain)))
    vote(edit votes, old_pieces, new_pieces, empty, 1)
    vote(edit votes, old_pieces.reversed(), new_pieces.reversed(), empty, -1)
  }

  var offsets = votes.keys()
  offsets.sort_by(offset => (-i128(votes.get(offset) else 0), offset.abs()))
  offsets.truncate(max_voted_offsets)
  bands = best_bands(before, after, old_rows, new_rows, erases_in_color)
  for band in bands { offsets.push_unique(band.offset) }
  Guesses { offsets, only_band: if bands.size == 1 { bands[0] } else { none }, old_rows, new_rows }
}

// Returns the source of each row that's best scrolled whole, whatever distance it moved. `afresh`
// has the cost of writing each.
pub fn matching_sources(guesses: Guesses, afresh: [Cost], width: Size) -> List<Size?> {
  require guesses.old_rows.size == afresh.size, guesses.new_rows.size == afresh.size
  claim never panics
  claim result.size == afresh.size

  height = afresh.size
  var places = Map<u64, List<Size>>()
  for y, row in guesses.old_rows {
    invariant every _, rows in places { rows.is_sorted() and rows.all(source => source < y) }

    places.get_or_insert(row, []).push(y)
  }

  most_links = max(width, link_budget / max(height, 1))
  var chains = Chains.new(height), likely = 0
  for y, row in guesses.new_rows {
    alike: [Size] = places.get(row) else []
    nearest = alike.partition_point(source => source < likely)
    first = max(min(nearest - most_links / 4, alike.size - most_links), 0)
    sources = alike[first..].first_items(most_links)
    chains.add_row(y, sources.map(source => Link { source, saving: afresh[y] }))
    likely = chains.likely_source() else likely
  }

  chains.sources()
}

// Each piece that changed votes for the nearest earlier row that held it.
fn vote(edit votes: Map<Offset, Int>, old_pieces: [u64], new_pieces: [u64], empty: u64, sign: Int) {
  require old_pieces.size == new_pieces.size, sign == 1 or sign == -1

  var last_seen = Map<u64, Size>()
  for y, piece in new_pieces {
    if piece != old_pieces[y] and piece != empty and last_seen.get(piece) is some(source) {
      votes.increment(sign * (source - y))
    }

    last_seen[old_pieces[y]] = y
  }
}

fn hash(cells: [Cell]) -> u64 {
  var hash: u64 = 0
  for cell in cells { hash = mix(hash, fingerprint(cell)) }
  hash
}
