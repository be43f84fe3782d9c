// The hashes of a frame's rows, by which the searches for a scroll find rows that are alike.

import ./cell { Cell, blank, fingerprint }
import ./grid { Grid }
import ./hashing { hash_by }
import ./style { plain }

const strip_width = 16

// Some columns of a frame, with the hash of each row's piece of them.
pub data Strip { width: Size, pieces: List<u64> }

pub fn Strip.blank_piece(self) -> u64 { piece_of(List.filled(@width, blank(plain))) }

pub type RowHashes { pub readonly rows: List<u64>, pub readonly strips: List<Strip> }
  claim every strip in @strips { strip.pieces.size == @rows.size }

pub fn RowHashes.of(frame: Grid) -> RowHashes {
  claim never panics
  claim result.rows.size == frame.height(), result.strips.size == frame.width.ceil_div(strip_width)

  strips =
    List.filled_by(frame.width.ceil_div(strip_width), at => strip_of(frame, at * strip_width))
  rows = List.filled_by(frame.height(), y => hash_by(strips, strip => strip.pieces[y]))
  RowHashes { rows, strips }
}

fn strip_of(frame: Grid, left: Size) -> Strip {
  proved require left < frame.width
  claim result.pieces.size == frame.height()

  right = min(left + strip_width, frame.width)
  pieces = List.filled_by(frame.height(), y => piece_of(frame.cells(y)[left..right]))
  Strip { width: right - left, pieces }
}

fn piece_of(cells: [Cell]) -> u64 { hash_by(cells, fingerprint) }
