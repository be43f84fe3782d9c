// Plans which rectangles to scroll between margins.
//
// Each is grown from a seed, for as long as that makes more cells right than wrong, and is kept if
// it then seems to save bytes. No two overlap, so they can be scrolled in any order. A bad plan can
// only make an update longer, since the rows are compared again after it's carried out.

import ./changes { Column, columns_of }
import ./grid { Grid }
import ./pane { Pane }
import ./row { is_parted }
import ./runs { blank_key, key_of }
import ./seeds { Seed, find_seeds }
import ./shift { Offset }
import ./shown { Shown }
import ./sliding { Slider }

// Each seed that's grown may cost a comparison of the two frames.
const max_tries = 16

// These are typical sizes in bytes: of a scroll between top and bottom margins, of what left and
// right ones add to it, and of blanking a character at a side and writing it again.
const scroll_cost = 13
const sides_cost = 20
const parting_cost = 16

// A pane's row is costed with this many columns on either side, whose changes it may join up with.
const context = 8

// Slides that have to go round a pane take about this many more bytes in each row.
const detour_cost = 24

type Search {
  before: read Shown,
  rows: List<List<u64>>,  // The keys of the cells in `before`.
  columns: List<Column>,
  found: List<Pane> = [],
}
  claim @rows.size == @before.height(), every row in @rows { row.size == @before.width() }
  claim @columns.size == @before.width(),
    every column in @columns { column.after.size == @rows.size }

spec fn Search.is_sized_like(self, slider: Slider) -> Bool {
  slider.width() == @before.width() and slider.height() == @before.height()
}

// Unlike one that fits, a pane that's being grown may have just one column.
spec fn Search.holds(self, pane: Pane) -> Bool {
  pane.left < pane.right <= @columns.size
    and pane.bottom <= @rows.size
    and 0 < pane.offset.abs() < pane.bottom - pane.top
}

// The saving is over an update that only slides and paints. A pane has sides if it's narrower than
// the screen.
pub data Panes { panes: List<Pane> = [], saving: Int = 0, has_sides: Bool = false }

pub fn plan_panes(before: Shown, after: Grid, edit slider: Slider) -> Panes {
  require before.width() == after.width, before.height() == after.height()
  proved require slider.is_for(after)
  claim never panics
  claim slider.is_for(after)
  claim every pane in result.panes { pane.fits(after.width, after.height()) }

  rows = keys_of(before)
  var search = Search { before, columns: columns_of(rows, after, slider.erases_in_color), rows }
  var tried = List<Pane>(), total = 0
  for seed in find_seeds(search.columns, after.height()) {
    if tried.size == max_tries { break }
    start = pane_of(seed.x, middle(seed), middle(seed) + 1, seed.run.offset)
    if tried.any(pane => pane.offset == start.offset and pane.overlaps(start)) { continue }
    if not search.is_free(start) { continue }

    pane = search.grown(seed, start)
    tried.push(pane)
    if not pane.fits(after.width, after.height()) { continue }
    saving = search.saving(pane, edit slider) else continue
    search.found.push(pane)
    total = total.saturating_add(saving)
  }

  Panes {
    panes: search.found,
    saving: total,
    has_sides: search.found.any(pane => pane.right - pane.left < after.width),
  }
}

fn keys_of(shown: Shown) -> List<List<u64>> {
  claim result.size == shown.height(), every row in result { row.size == shown.width() }

  List.filled_by(shown.height(), y => shown.cells(y).map(key_of))
}

fn middle(seed: Seed) -> Size { (seed.run.start + seed.run.end) / 2 }

// Returns the pane of one column that brings the rows in start..end from an offset away.
fn pane_of(x: Size, start: Size, end: Size, offset: Offset) -> Pane {
  Pane { left: x, right: x + 1, top: start + min(offset, 0), bottom: end + max(offset, 0), offset }
}

fn Search.is_free(self, pane: Pane) -> Bool { not @found.any(other => other.overlaps(pane)) }

// The seed's rows show which columns moved, and those show which rows did.
fn Search.grown(self, seed: Seed, start: Pane) -> Pane {
  proved require @holds(start), seed.x < @columns.size, seed.run.fits(@rows.size)
  claim never panics
  claim @holds(result)

  whole = pane_of(seed.x, seed.run.start, seed.run.end, seed.run.offset)
  wide = @widened(if @is_free(whole) { whole } else { start })
  tall = @heightened(@heightened(Pane { ..start, left: wide.left, right: wide.right }, :up), :down)
  @widened(Pane { ..tall, left: start.left, right: start.right })
}

type Side = left | right
type End = up | down

fn Search.widened(self, pane: Pane) -> Pane {
  proved require @holds(pane)
  claim never panics
  claim @holds(result)

  wide = @widened_to(@widened_to(pane, :right), :left)
  if wide.right - wide.left >= 2 { return wide }

  // One column can't be scrolled by itself, so it takes the better of its neighbors along.
  (left_gain, right_gain) = (@column_gain(wide, wide.left - 1), @column_gain(wide, wide.right))
  if left_gain is some(gain) and gain > (right_gain else Int.min_value()) {
    Pane { ..wide, left: wide.left - 1 }
  } else if right_gain is not none {
    Pane { ..wide, right: wide.right + 1 }
  } else {
    wide
  }
}

// It stops once it has lost so much that a second pane would be cheaper than going on.
fn Search.widened_to(self, pane: Pane, side: Side) -> Pane {
  proved require @holds(pane)
  claim never panics
  claim @holds(result)

  var best = pane, wider = pane, total = 0
  var best_total = -@edge_cost(pane, if side is :left { pane.left } else { pane.right })
  while best_total.saturating_sub(total) < scroll_cost + sides_cost {
    decreases wider.left + @columns.size - wider.right

    gain = @column_gain(pane, if side is :left { wider.left - 1 } else { wider.right }) else break
    total = total.saturating_add(gain)
    if side is :left { wider.left -= 1 } else { wider.right += 1 }
    if total < best_total { continue }

    net = total.saturating_sub(
      @edge_cost(pane, if side is :left { wider.left } else { wider.right })
    )
    if net > best_total { (best, best_total) = (wider, net) }
  }

  best
}

// Returns the cells that are gained by scrolling column x with the pane, or none if it can't be.
fn Search.column_gain(self, pane: Pane, x: Int) -> Int? {
  proved require @holds(pane)
  claim never panics
  claim if result is not none { 0 <= x < @columns.size }

  column = try @columns.get(x)
  if not @is_free(Pane { ..pane, left: x, right: x + 1 }) { return none }

  var gain = 0, blanking = 0
  for y in pane.top..pane.bottom {
    if pane.source(y) is some(source) {
      gain += column.gain(y, source)
    } else {
      blanking += column.blanking_gain(y)
    }
  }

  // A column that didn't move may belong to another pane, and isn't taken just to blank it.
  gain + if gain < 0 { min(blanking, 0) } else { blanking }
}

// Returns the cost of having a side of the pane just left of column x. The screen's own edges win a
// tie, since a pane that reaches both needs no left and right margins.
fn Search.edge_cost(self, pane: Pane, x: Size) -> Int {
  proved require @holds(pane)
  claim never panics
  claim -1 <= result <= parting_cost * @rows.size

  if x == 0 or x == @columns.size { return -1 }

  var cost = 0
  for y in pane.top..pane.bottom {
    if not is_parted(@before.cells(y), x) { cost += parting_cost }
  }

  cost
}

// A few rows that didn't move are taken along, unless they stayed as they were. After more of them
// than the pane leaves blank, a second pane loses nothing to the first.
fn Search.heightened(self, pane: Pane, end: End) -> Pane {
  proved require @holds(pane)
  claim never panics
  claim @holds(result)

  columns = @columns[pane.left..pane.right]
  var best = pane, taller = pane, total = 0, best_total = 0, misfits = 0
  while misfits <= pane.offset.abs() + 2 {
    decreases taller.top + @rows.size - taller.bottom
    invariant @holds(taller), @holds(best), taller.offset == pane.offset

    if (if end is :up { taller.top == 0 } else { taller.bottom == @rows.size }) { break }
    if end is :up { taller.top -= 1 } else { taller.bottom += 1 }
    if not @is_free(taller) { break }

    // At the end that's left blank, the added row is blanked in place of one that now gets its
    // text.
    added = if end is :up { taller.top } else { taller.bottom - 1 }
    y = if taller.source(added) is none { added - pane.offset } else { added }
    var gain = 0, spoiled = 0, blanking = 0
    for column in columns {
      gain += column.gain(y, y + pane.offset)
      spoiled += Int(column.spoils(y, y + pane.offset))
      blanking += column.blanking_gain(added) - column.blanking_gain(y)
    }

    if gain < 0 and spoiled > scroll_cost + sides_cost { break }
    total = total.saturating_add(max(gain, -spoiled) + blanking)
    if gain < 0 {
      misfits += 1
    } else if total > best_total {
      (best, best_total, misfits) = (taller, total, 0)
    }
  }

  best
}

// Estimates the bytes that are saved by scrolling the pane, or returns none if there are none.
fn Search.saving(self, pane: Pane, edit slider: Slider) -> Int? {
  proved require @holds(pane), @is_sized_like(slider)
  claim never panics
  claim @is_sized_like(slider)

  var saving = -scroll_cost - @edge_cost(pane, pane.left) - @edge_cost(pane, pane.right)
  if pane.right - pane.left < @columns.size { saving -= sides_cost }

  // The rows that get text have to pay for it, and then for what's lost by blanking the others.
  empty = List.filled(@columns.size, blank_key)
  for is_blanked in [false, true] {
    for y in pane.top..pane.bottom {
      if (pane.source(y) is none) != is_blanked { continue }
      brought = if pane.source(y) is some(source) { @rows[source] } else { empty }
      saving = saving.saturating_add(@row_saving(pane, y, brought, edit slider))
    }

    if saving <= 0 { return none }
  }

  // A chart that rolls sideways may look as if it had scrolled. Then the blanked rows slide too, or
  // else little is saved.
  var sliding = 0
  for is_blanked in [true, false] {
    for y in pane.top..pane.bottom {
      if (pane.source(y) is none) != is_blanked { continue }
      slid = slider.slid(y, @before.cells(y)) else continue
      in_pane = @row_saving(pane, y, slid.map(key_of), edit slider)
      sliding = sliding.saturating_add(in_pane.clamp(0, slider.plan(y, @before.cells(y)).saving))
    }

    if sliding == 0 and saving / detour_cost >= pane.bottom - pane.top { break }
  }

  if saving > sliding { saving - sliding } else { none }
}

// Estimates the bytes that are saved in row y, if the pane's columns are brought from another row.
fn Search.row_saving(self, pane: Pane, y: Size, brought: [u64], edit slider: Slider) -> Int {
  proved require @holds(pane), @is_sized_like(slider), y < @rows.size, brought.size == @columns.size
  claim never panics
  claim @is_sized_like(slider)

  (left, right) = (max(pane.left - context, 0), min(pane.right + context, @columns.size))
  shown = @rows[y]
  moved = shown[left..pane.left] + brought[pane.left..pane.right] + shown[pane.right..right]
  slider.painting_cost(y, shown, left, shown[left..right])
    - slider.painting_cost(y, shown, left, moved)
}
