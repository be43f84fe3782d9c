// Finds the bands of whole rows that are most worth scrolling, however alike the rows are.
//
// Scrolling a band saves writing its rows, and blanks the rows that it leaves, which then have to
// be written afresh. Only bands that rose are looked for, since one that sank rose if the frames
// are turned upside down.

import ./costs { Cost, lone_shift_cost, row_cost, running_totals }
import ./grid { Grid }
import ./row { Row }
import ./shift { Offset }
import ./style { plain }

// Each band costs another search, and a comparison of the two frames.
const max_bands = 4

// One row of the screen, with its hash in each frame, and the cost of writing it over what it has
// now or on a blank row.
data Line { before: u64, after: u64, was_blank: Bool, in_place: Cost, afresh: Cost }

// Scrolling the rows in top..bottom by the offset saves this many bytes, not counting the shifts.
pub data Band { top: Size, bottom: Size, offset: Offset, saving: i128 }
  where top + offset.abs() <= bottom

// Returns the best band, and then the best ones above and below it. The lists have each row's hash.
pub fn best_bands(
  before: Grid,
  after: Grid,
  old_rows: [u64],
  new_rows: [u64],
  erases_in_color: Bool,
) -> List<Band> {
  require before.width == after.width, before.height() == after.height()
  require old_rows.size == after.height(), new_rows.size == after.height()
  claim never panics
  claim every band in result { band.offset != 0 }

  empty = Row.new(after.width)
  var lines = List<Line>()
  for y in 0..after.height() {
    (shown, wanted) = (before.cells(y), after.cells(y))

    // Unlike choices.stet, this doesn't carry the pen down from the row above. The search sorts the
    // rows and turns them upside down, so each one's costs have to stand alone.
    var pen_in_place = plain, pen_afresh = plain
    lines.push(Line {
      before: old_rows[y],
      after: new_rows[y],
      was_blank: shown == empty.cells,
      in_place: if old_rows[y] == new_rows[y] {
        0
      } else {
        row_cost(shown, wanted, erases_in_color, edit pen_in_place)
      },
      afresh: row_cost(empty.cells, wanted, erases_in_color, edit pen_afresh),
    })
  }

  var bands = List<Band>(), parts: List<(Size, Size)> = [(0, lines.size)]
  while bands.size < max_bands and parts.pop() is some((top, bottom)) {
    decreases (max_bands - bands.size, parts.size)
    invariant every part in parts { part.0 <= part.1 <= lines.size }

    band = best_band(lines[top..bottom]) else continue
    bands.push(Band { ..band, top: top + band.top, bottom: top + band.bottom })
    parts.push((top, top + band.top))
    parts.push((top + band.bottom, bottom))
  }

  bands
}

fn best_band(lines: [Line]) -> Band? {
  claim never panics
  claim if result is some(band) { band.bottom <= lines.size and band.offset != 0 }

  risen = best_rise(lines, lone_shift_cost)
  sunk = best_rise(lines.reversed(), risen?.saving else lone_shift_cost) else return risen
  (top, bottom) = (lines.size - sunk.bottom, lines.size - sunk.top)
  Band { top, bottom, offset: -sunk.offset, saving: sunk.saving }
}

// Returns the band that saves the most by rising, if that's more than `least`.
//
// It follows the matches of the middle row that isn't blank, and then does the same in each half,
// for the bands that lie within that. It stops at the first match that's too far off to be the
// best.
fn best_rise(lines: [Line], least: i128) -> Band? {
  claim never panics
  claim if result is some(band) { band.bottom <= lines.size and band.offset != 0 }

  totals = Totals.new(lines)
  if totals.in_place[lines.size] <= least { return none }

  var best = best_blank_rise(lines, totals, least)
  var sources = Map<u64, List<Size>>(), anchors = List<Size>()
  for y, line in lines {
    invariant every _, rows in sources { rows.is_sorted() and rows.all(row => row < y) }
    invariant every anchor in anchors { anchor < lines.size }

    sources.get_or_insert(line.before, []).push(y)
    if line.afresh > 0 { anchors.push(y) }
  }

  var stride = 1
  while stride * 2 <= anchors.size { stride *= 2 }
  while stride > 0 {
    for at in stride - 1..anchors.size by 2 * stride {
      y = anchors[at]
      low = if at >= stride { anchors[at - stride] + 1 } else { 0 }
      high = anchors.get(at + stride) else lines.size
      alike = sources.get(lines[y].after) else continue
      for source in alike[alike.partition_point(row => row <= y)..] {
        offset = source - y
        if totals.most_saving(low, high, source, offset) <= best.saving { break }
        (top, end) = matching_rows(lines, y, offset, low, high)
        band = totals.rise(top, end, offset)
        if band.saving > best.saving { best = band }
      }
    }

    stride /= 2
  }

  if best.offset == 0 { none } else { best }
}

// Returns the start and the end of the rows around y, within low..high, that rose by the offset.
fn matching_rows(lines: [Line], y: Size, offset: Size, low: Size, high: Size) -> (Size, Size) {
  require y + offset < lines.size
  claim never panics
  claim result.0 <= result.1, result.1 + offset <= lines.size

  limit = min(high, lines.size - offset)
  var top = y, end = y + 1
  while top > low and lines[top - 1].after == lines[top - 1 + offset].before { top -= 1 }
  while end < limit and lines[end].after == lines[end + offset].before { end += 1 }
  (top, end)
}

// A band of blank rows saves as much as its first row would, by rising from where its last one was.
// If none saves more than `least`, this returns a band that doesn't move.
fn best_blank_rise(lines: [Line], totals: Totals, least: i128) -> Band {
  proved require totals.height() == lines.size
  claim never panics
  claim result.bottom <= lines.size

  var best = Band { top: 0, bottom: 0, offset: 0, saving: least }, best_top: Size? = none
  for y, line in lines {
    if line.was_blank and best_top is some(top) {
      band = totals.rise(top, top + 1, y - top)
      if band.saving > best.saving { best = band }
    }

    if line.afresh == 0 and totals.blanking(y) <= totals.blanking(best_top else y) { best_top = y }
  }

  best
}

// Each list has an item for every y from 0 to the height.
type Totals {
  in_place: List<Cost>,  // The costs of the first y rows.
  afresh: List<Cost>,
  cheapest: List<Cost>,      // The least that any y rows cost afresh.
  most_blanking: List<Int>,  // The largest `blanking` from y on.
}
  claim @in_place.size >= 1, @afresh.size == @in_place.size
  claim @cheapest.size == @in_place.size, @most_blanking.size == @in_place.size

spec fn Totals.height(self) -> Int { @in_place.size - 1 }

fn Totals.new(lines: [Line]) -> Totals {
  claim never panics
  claim result.height() == lines.size

  in_place = running_totals(lines.map(line => line.in_place))
  afresh = running_totals(lines.map(line => line.afresh))
  cheapest = running_totals(lines.map(line => line.afresh).sorted())
  var most_blanking = List<Int>.filled(lines.size + 1, 0), most = Int.min_value()
  for y in reverse 0..lines.size + 1 {
    most = max(most, in_place[y] - afresh[y])
    most_blanking[y] = most
  }

  Totals { in_place, afresh, cheapest, most_blanking }
}

// Returns what's saved if the first y rows are blanked before they're written. It may be negative.
fn Totals.blanking(self, y: Size) -> Int {
  proved require y <= @height()

  @in_place[y] - @afresh[y]
}

// Returns the band that brings the rows in top..end up from an offset below.
fn Totals.rise(self, top: Size, end: Size, offset: Size) -> Band {
  proved require top <= end, end + offset <= @height()
  claim result.bottom == end + offset

  bottom = end + offset
  Band { top, bottom, offset, saving: i128(@afresh[end]) - @in_place[top] + @blanking(bottom) }
}

// Returns the most that a band within low..high could save, if it rose by at least the offset and
// had a row from the source or below. It never grows with either of those.
fn Totals.most_saving(self, low: Size, high: Size, source: Size, offset: Size) -> i128 {
  proved require low <= @height(), high <= @height(), offset <= source < @height()

  by_reach = i128(@afresh[high]) + @most_blanking[source + 1]
  by_rows_left = i128(@in_place[@in_place.size - 1]) - @cheapest[offset]
  min(by_reach, by_rows_left) - @in_place[low]
}
