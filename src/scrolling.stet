// Plans which rows to delete and insert, so that those that scrolled needn't be written again.
//
// It lines the two frames up, as a text diff does, by finding the cheapest path down the new one.
// At each row the path has an offset, which says which old row ends up there. Deleting rows raises
// the offset, and inserting blank ones lowers it. Costs are estimates, and a bad plan can only make
// an update longer, since the rows are compared again after it's carried out.

import ./cell { Cell, blank, text_size }
import ./erasing { skip_size }
import ./grid { Grid }
import ./offsets { likely_offsets }
import ./row { Row }
import ./style { change_size, plain }

pub type ShiftKind = delete | insert

// Deleting rows pulls blank ones in at the bottom, and inserting them pushes rows off the bottom.
pub data Shift { kind: ShiftKind, y: Size, count: Size }

// These are typical sizes in bytes, and each includes a cursor move.
const shift_cost = 7
const row_start_cost = 3
const erase_cost = 3

// A place on a path. The rows above y are done, and the offset is `offsets[lane]`.
data Node { y: Size, lane: Size }

// The cheapest way to a node that's been found so far.
data Arrival { cost: Int, from: Node }

type Paths { offsets: List<Int>, arrivals: List<List<Arrival?>> }

// Returns the shifts in the order that they're to be sent.
pub fn plan(before: Grid, after: Grid) -> List<Shift> {
  require before.width == after.width, before.height() == after.height()

  var offsets = likely_offsets(before, after)
  if offsets.is_empty() { return [] }
  offsets.push(0)
  offsets.sort()
  cheapest_paths(before, after, offsets).shifts()
}

fn cheapest_paths(before: Grid, after: Grid, take offsets: List<Int>) -> Paths {
  height = after.height()
  empty = Row.new(after.width)
  lanes = offsets.size
  start = Node { y: 0, lane: offsets.find(0) else panic("0 is one of the offsets") }
  var paths = Paths {
    offsets,
    arrivals: List.filled(height + 1, List<Arrival?>.filled(lanes, none)),
  }

  paths.offer(start, start, 0)

  // The cost of writing the first y rows on a blank screen.
  var fresh_costs: List<Int> = [0]
  for y in 0..height {
    fresh_costs.push(fresh_costs[y] + row_cost(empty.cells, after.cells(y)))
  }

  for y in 0..height {
    // A deletion leads to a later lane of the same row, so the lanes are taken in order.
    for lane in 0..lanes {
      here = Node { y, lane }
      cost = paths.arrivals[y][lane]?.cost else continue
      source = y + paths.offsets[lane]
      shown = if source < height { before.cells(source) } else { empty.cells[..] }
      paths.offer(here, Node { y: y + 1, lane }, cost + row_cost(shown, after.cells(y)))
      for other in lane + 1..lanes {
        paths.offer(here, Node { y, lane: other }, cost + shift_cost)
      }

      for other in 0..lane {
        end = y + paths.offsets[lane] - paths.offsets[other]
        if end >= height { continue }
        fresh_cost = fresh_costs[end] - fresh_costs[y]
        paths.offer(here, Node { y: end, lane: other }, cost + shift_cost + fresh_cost)
      }
    }
  }

  paths
}

fn Paths.offer(edit self, from: Node, to: Node, cost: Int) {
  if @arrivals[to.y][to.lane] is some(best) and best.cost <= cost { return }
  @arrivals[to.y][to.lane] = Arrival { cost, from }
}

// Returns the nodes of the cheapest path to the bottom, from the top.
fn Paths.cheapest(self) -> List<Node> {
  bottom = @arrivals.size - 1
  lane = @arrivals[bottom].find_min_by(arrival => arrival?.cost else Int.max_value())
  var node = Node { y: bottom, lane: lane else panic("there is a lane") }
  var nodes: List<Node> = [node]
  while node.y > 0 or @offsets[node.lane] != 0 {
    decreases (node.y, node.lane)

    from = @arrivals[node.y][node.lane]?.from else panic("a path only has nodes that were reached")
    if (from.y, from.lane) >= (node.y, node.lane) { panic("a path never goes back") }
    node = from
    nodes.push(node)
  }

  nodes.reversed()
}

// The deletions go first, since an insertion would push rows that are needed off the bottom.
fn Paths.shifts(self) -> List<Shift> {
  height = @arrivals.size - 1
  nodes = @cheapest()
  var deletions = List<Shift>(), insertions = List<Shift>(), inserted = 0
  for at in 1..nodes.size {
    y = nodes[at - 1].y
    change = @offsets[nodes[at].lane] - @offsets[nodes[at - 1].lane]
    if change > 0 {
      // The rows that are inserted above this one won't be there yet.
      top = y - inserted
      deletions.push(Shift { kind: :delete, y: top, count: min(change, height - top) })
    } else if change < 0 {
      insertions.push(Shift { kind: :insert, y, count: -change })
      inserted -= change
    }
  }

  deletions + insertions
}

// Estimates the bytes that it takes to turn one row into another.
fn row_cost(shown: [Cell], wanted: [Cell]) -> Int {
  nothing = blank(plain)
  used = if wanted.find_last_where(cell => cell != nothing) is some(last) { last + 1 } else { 0 }
  var cost = if shown[used..] == wanted[used..] { 0 } else { erase_cost }
  var gap = 0, pen = plain
  for x, cell in wanted[..used] {
    if cell == shown[x] {
      gap += 1
    } else {
      cost += skip_size(gap) + change_size(pen, cell.style) + text_size(cell)
      (gap, pen) = (0, cell.style)
    }
  }

  if cost == 0 { 0 } else { row_start_cost + cost }
}
