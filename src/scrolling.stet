// Plans which rows to delete and insert, so that those that scrolled needn't be written again.
//
// It lines the two frames up, as a text diff does, by finding the cheapest path down the new one.
// At each row the path has an offset, which says which old row ends up there. Deleting rows raises
// the offset, and inserting blank ones lowers it. Costs are estimates, and a bad plan can only make
// an update longer, since the rows are compared again after it's carried out.

import ./bands { Band, Offset }
import ./costs { Cost, row_cost, shift_cost }
import ./grid { Grid }
import ./offsets { guess }
import ./row { Row }

pub type ShiftKind = delete | insert

// Deleting rows pulls blank ones in at the bottom, and inserting them pushes rows off the bottom.
pub data Shift { kind: ShiftKind, y: Size, count: Size }

pub spec fn Shift.fits(self, height: Int) -> Bool { @count >= 1 and @y + @count <= height }

// Returns the row that the shift brings to row y, or none if that's a new, blank one.
pub spec fn Shift.source(self, y: Int, height: Int) -> Int? {
  source = if y < @y { y } else if @kind is :delete { y + @count } else { y - @count }
  if y < @y or @y <= source < height { source } else { none }
}

// A place on a path. The rows above y are done, and the offset is `offsets[lane]`.
data Node { y: Size, lane: Size }

// The cheapest way to a node that's been found so far.
data Arrival { cost: Int, from: Node }

type Paths { height: Size, offsets: List<Offset>, arrivals: List<List<Arrival?>> }
  claim is_increasing(@offsets)
  claim @arrivals.size == @height + 1, every row in @arrivals { row.size == @offsets.size }

  // Each node that was reached is the start, or is a step on from another that was.
  claim every y in 0..@arrivals.size {
    every lane in 0..@offsets.size {
      if @arrivals[y][lane] is some(arrival) {
        y + @offsets[lane] >= 0
          and ((y == 0 and @offsets[lane] == 0)
            or (is_reached(@arrivals, arrival.from)
              and is_step(@offsets, @height, arrival.from, Node { y, lane })))
      }
    }
  }

spec fn is_increasing(offsets: [Offset]) -> Bool {
  every later in 0..offsets.size {
    every earlier in 0..later { offsets[earlier] < offsets[later] }
  }
}

spec fn is_reached(arrivals: [List<Arrival?>], node: Node) -> Bool {
  node.y < arrivals.size
    and node.lane < arrivals[node.y].size
    and arrivals[node.y][node.lane] is not none
}

// A step paints a row, deletes some rows, or inserts some and paints them.
spec fn is_step(offsets: [Offset], height: Int, from: Node, to: Node) -> Bool {
  if from.y >= height or from.lane >= offsets.size or to.lane >= offsets.size { return false }
  if to.lane == from.lane { return to.y == from.y + 1 }
  if to.lane > from.lane { return to.y == from.y }
  to.y == from.y + offsets[from.lane] - offsets[to.lane] and to.y < height
}

// Returns the plans that are worth trying, each with its shifts in the order that they're to be
// sent.
pub fn plans(before: Grid, after: Grid, erases_in_color: Bool) -> List<List<Shift>> {
  require before.width == after.width, before.height() == after.height()
  claim never panics
  claim every plan in result {
    every shift in plan { shift.fits(after.height()) }
  }

  guesses = guess(before, after, erases_in_color)
  var offsets = copy guesses.offsets
  if offsets.is_empty() { return [] }
  offsets.push(0)
  offsets.sort()
  offsets.dedup()  // There are no repeats, but this saves proving it.
  var plans: List<List<Shift>> = [cheapest_paths(before, after, offsets, erases_in_color).shifts()]

  // The estimates may be out, so if one band moved, just scrolling that is tried too.
  if guesses.only_band is some(band) { plans.push_unique(shifts_for(band, after.height())) }
  plans.filter(plan => not plan.is_empty())
}

// The rows at the bottom of the screen needn't be deleted or inserted, as the other shift does
// that.
fn shifts_for(band: Band, height: Size) -> List<Shift> {
  proved require band.offset != 0
  claim every shift in result { shift.fits(height) }

  count = band.offset.abs()
  (upper, lower) = (band.top, band.bottom - count)
  (leaving, entering) = if band.offset > 0 { (upper, lower) } else { (lower, upper) }
  [Shift { kind: :delete, y: leaving, count }, Shift { kind: :insert, y: entering, count }].filter(
    shift => shift.y + count < height
  )
}

fn cheapest_paths(
  before: Grid,
  after: Grid,
  take offsets: List<Offset>,
  erases_in_color: Bool,
) -> Paths {
  require before.width == after.width, before.height() == after.height()
  proved require is_increasing(offsets), offsets.has(0)
  claim never panics
  claim result.height == after.height()
  claim any arrival in result.arrivals[result.height] { arrival is not none }

  height = after.height()
  empty = Row.new(after.width)
  lanes = offsets.size
  start = Node { y: 0, lane: offsets.find(0) else panic("0 is one of the offsets") }
  var paths = Paths.new(height, offsets, start)

  // The cost of writing the first y rows on a blank screen.
  var fresh_costs: List<Cost> = [0]
  for y in 0..height {
    fresh_costs.push(
      fresh_costs[y].saturating_add(row_cost(empty.cells, after.cells(y), erases_in_color))
    )
  }

  for y in 0..height {
    // A deletion leads to a later lane of the same row, so the lanes are taken in order.
    for lane in 0..lanes {
      invariant is_reached(paths.arrivals, Node {
        y: if lane > start.lane { y + 1 } else { y },
        lane: start.lane,
      })

      if paths.arrivals[y][lane] is none { continue }
      source = y + paths.offsets[lane]
      shown = if source < height { before.cells(source) } else { empty.cells[..] }
      paths.step_from(
        Node { y, lane },
        row_cost(shown, after.cells(y), erases_in_color),
        fresh_costs,
      )
    }
  }

  paths
}

fn Paths.new(height: Size, take offsets: List<Offset>, start: Node) -> Paths {
  require start.y == 0, start.lane < offsets.size
  proved require is_increasing(offsets), offsets[start.lane] == 0
  claim result.height == height, result.offsets == offsets, is_reached(result.arrivals, start)

  var arrivals = List.filled(height + 1, List<Arrival?>.filled(offsets.size, none))
  arrivals[0][start.lane] = Arrival { cost: 0, from: start }
  Paths { height, offsets, arrivals }
}

// Offers each step from a node that's been reached.
fn Paths.step_from(edit self, here: Node, paint_cost: Cost, fresh_costs: [Cost]) {
  proved require is_reached(@arrivals, here), here.y < @height, fresh_costs.size > @height
  claim never panics
  claim @height == old @height, @offsets == old @offsets
  claim is_reached(@arrivals, Node { y: here.y + 1, lane: here.lane })
  claim has_all_reached(@arrivals, old @arrivals)

  Node { y, lane } = here
  cost = @arrivals[y][lane]?.cost else panic("the node was reached")
  shifted_cost = cost.saturating_add(shift_cost)
  for other in 0..@offsets.size {
    if other > lane { @offer(here, Node { y, lane: other }, shifted_cost) }
    end = y + @offsets[lane] - @offsets[other]
    if other < lane and end < @height {
      fresh_cost = fresh_costs[end] - fresh_costs[y]
      @offer(here, Node { y: end, lane: other }, shifted_cost.saturating_add(fresh_cost))
    }
  }

  @offer(here, Node { y: y + 1, lane }, cost.saturating_add(paint_cost))
}

spec fn has_all_reached(arrivals: [List<Arrival?>], earlier: [List<Arrival?>]) -> Bool {
  every node: Node {
    if is_reached(earlier, node) { is_reached(arrivals, node) }
  }
}

fn Paths.offer(edit self, from: Node, to: Node, cost: Int) {
  proved require is_reached(@arrivals, from), is_step(@offsets, @height, from, to)
  claim never panics
  claim @height == old @height, @offsets == old @offsets
  claim is_reached(@arrivals, to), has_all_reached(@arrivals, old @arrivals)

  if @arrivals[to.y][to.lane] is some(best) and best.cost <= cost { return }
  @arrivals[to.y][to.lane] = Arrival { cost, from }
}

// Returns the nodes of the cheapest path to the bottom, from the top.
fn Paths.cheapest(self) -> List<Node> {
  proved require any arrival in @arrivals[@height] { arrival is not none }
  claim never panics
  claim every at in 1..result.size { is_step(@offsets, @height, result[at - 1], result[at]) }

  lane = @arrivals[@height].find_min_by(arrival => (arrival is none, arrival?.cost else 0))
  var node = Node { y: @height, lane: lane else panic("there is a lane") }
  var nodes: List<Node> = [node]
  while node.y > 0 or @offsets[node.lane] != 0 {
    decreases (node.y, node.lane)
    invariant is_reached(@arrivals, node), nodes.last() == node
    invariant every at in 1..nodes.size { is_step(@offsets, @height, nodes[at], nodes[at - 1]) }

    node = @arrivals[node.y][node.lane]?.from else panic("a path only has nodes that were reached")
    nodes.push(node)
  }

  nodes.reversed()
}

// The deletions go first, since an insertion would push rows that are needed off the bottom.
fn Paths.shifts(self) -> List<Shift> {
  proved require any arrival in @arrivals[@height] { arrival is not none }
  claim never panics
  claim every shift in result { shift.fits(@height) }

  nodes = @cheapest()
  var deletions = List<Shift>(), insertions = List<Shift>(), inserted = 0
  for at in 1..nodes.size {
    invariant 0 <= inserted <= nodes[at - 1].y

    y = nodes[at - 1].y
    change = @offsets[nodes[at].lane] - @offsets[nodes[at - 1].lane]
    if change > 0 {
      // The rows that are inserted above this one won't be there yet.
      top = y - inserted
      deletions.push(Shift { kind: :delete, y: top, count: min(change, @height - top) })
    } else if change < 0 {
      insertions.push(Shift { kind: :insert, y, count: -change })
      inserted -= change
    }
  }

  deletions + insertions
}
