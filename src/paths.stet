// Plans what to delete and insert, so that items which moved needn't be written again. The items
// are the rows of a screen, or the cells of a row.
//
// It lines the old and the new items up, as a text diff does, by finding the cheapest path along
// the new ones. At each place the path has an offset, which says which old item ends up there.
// Deleting items raises the offset, and inserting blank ones lowers it.

import ./costs { Cost, running_totals }
import ./shift { Offset, Shift, all_fit }
import ./styling { StyleKey, Styling, plain_key, with_stylings }

// A place on a path. The items before `at` are done, and the offset is `offsets[lane]`.
data Node { at: Size, lane: Size }

// The cheapest way to a node that's been found so far, and the style that it leaves the pen in.
data Arrival { cost: Int, from: Node, pen_key: StyleKey }

type Paths { size: Size, offsets: List<Offset>, arrivals: List<List<Arrival?>> }
  claim is_increasing(@offsets)
  claim @arrivals.size == @size + 1, every lanes in @arrivals { lanes.size == @offsets.size }

  // Each node that was reached is the start, or is a step on from another that was.
  claim every at in 0..@arrivals.size {
    every lane in 0..@offsets.size {
      if @arrivals[at][lane] is some(arrival) {
        at + @offsets[lane] >= 0
          and ((at == 0 and @offsets[lane] == 0)
            or (is_reached(@arrivals, arrival.from)
              and is_step(@offsets, @size, arrival.from, Node { at, lane })))
      }
    }
  }

pub spec fn is_increasing(offsets: [Offset]) -> Bool {
  every later in 0..offsets.size {
    every earlier in 0..later { offsets[earlier] < offsets[later] }
  }
}

spec fn is_reached(arrivals: [List<Arrival?>], node: Node) -> Bool {
  node.at < arrivals.size
    and node.lane < arrivals[node.at].size
    and arrivals[node.at][node.lane] is not none
}

// A step paints an item, deletes some items, or inserts some and paints them.
spec fn is_step(offsets: [Offset], size: Int, from: Node, to: Node) -> Bool {
  if from.at >= size or from.lane >= offsets.size or to.lane >= offsets.size { return false }
  if to.lane == from.lane { return to.at == from.at + 1 }
  if to.lane > from.lane { return to.at == from.at }
  to.at == from.at + offsets[from.lane] - offsets[to.lane] and to.at < size
}

// Returns the offsets that a path may have, which are the guesses and 0.
pub fn lanes_for(take guesses: List<Offset>) -> List<Offset> {
  claim never panics
  claim is_increasing(result), result.has(0)

  guesses.push(0)
  guesses.sort()
  guesses.dedup()
  guesses
}

// The shifts are in the order that they're to be sent, and save this much over painting in place.
pub data Moves { shifts: List<Shift> = [], saving: Cost = 0 }

// Returns the cheapest moves. An item costs `costs[lane][at]` to paint over the one that
// `offsets[lane]` brings, or `afresh[at]` on a blank. Cells have stylings, which cost more if the
// pen is in another style. Rows have none, since their costs include their changes of style.
pub fn line_up(
  offsets: [Offset],
  costs: [List<Cost>],
  afresh: [Cost],
  cost_per_shift: Cost,
  stylings: [Styling]? = none,
) -> Moves {
  require costs.size == offsets.size, are_for(stylings, afresh.size)
  proved require is_increasing(offsets), offsets.has(0)
  proved require every lane in costs { lane.size == afresh.size }
  claim never panics
  claim all_fit(result.shifts, afresh.size)

  size = afresh.size
  start = Node { at: 0, lane: offsets.find(0) else panic("0 is one of the offsets") }
  var paths = Paths.new(size, offsets, start)
  items = Items { afresh, stylings, totals: totals_of(afresh, stylings) }
  for at in 0..size {
    // A deletion leads to a later lane at the same place, so the lanes are taken in order.
    for lane in 0..offsets.size {
      invariant is_reached(paths.arrivals, Node {
        at: if lane > start.lane { at + 1 } else { at },
        lane: start.lane,
      })

      if paths.arrivals[at][lane] is none { continue }
      paths.step_from(Node { at, lane }, costs[lane][at], items, cost_per_shift)
    }
  }

  in_place = totals_of(costs[start.lane], stylings)[size]
  Moves { shifts: paths.shifts(), saving: max(in_place.saturating_sub(paths.least_cost()), 0) }
}

fn are_for(stylings: [Styling]?, size: Size) -> Bool { (stylings?.size else size) == size }

// Returns the cost of painting the first n items, for each n.
fn totals_of(costs: [Cost], stylings: [Styling]?) -> List<Cost> {
  require are_for(stylings, costs.size)
  claim result.size == costs.size + 1

  running_totals(if stylings is some(own) { with_stylings(costs, own) } else { costs })
}

// What the items cost afresh. `totals` has the cost of the first n, with their stylings.
data Items { afresh: [Cost], stylings: [Styling]?, totals: List<Cost> }
  where are_for(stylings, afresh.size), totals.size == afresh.size + 1

// Returns the whole cost of painting an item, and the pen that's left.
fn Items.paint(self, at: Size, cost: Cost, pen_key: StyleKey) -> (Cost, StyleKey) {
  proved require at < @afresh.size

  if @stylings is some(stylings) { stylings[at].paint(cost, pen_key) } else { (cost, pen_key) }
}

// Returns the cost of painting the items in start..end once they're inserted, and the pen that's
// left.
fn Items.paint_inserted(self, start: Size, end: Size, pen_key: StyleKey) -> (Int, StyleKey) {
  proved require start < end <= @afresh.size

  stylings = @stylings else return (@totals[end] - @totals[start], pen_key)

  // Even within a run of blanks that's erased at once, a new one has to be given its color.
  least = Int(stylings[start].key != plain_key)
  (first, _) = stylings[start].paint(max(@afresh[start], least), pen_key)
  cost = first.saturating_add(@totals[end] - @totals[start + 1])
  (cost, if cost == 0 { pen_key } else { stylings[end - 1].key })
}

fn Paths.new(size: Size, take offsets: List<Offset>, start: Node) -> Paths {
  require start.at == 0, start.lane < offsets.size
  proved require is_increasing(offsets), offsets[start.lane] == 0
  claim result.size == size, result.offsets == offsets, is_reached(result.arrivals, start)

  var arrivals = List.filled(size + 1, List<Arrival?>.filled(offsets.size, none))
  arrivals[0][start.lane] = Arrival { cost: 0, from: start, pen_key: plain_key }
  Paths { size, offsets, arrivals }
}

// Offers each step from a node that's been reached.
fn Paths.step_from(edit self, here: Node, paint_cost: Cost, items: Items, cost_per_shift: Cost) {
  proved require is_reached(@arrivals, here), here.at < @size, items.afresh.size == @size
  claim never panics
  claim @size == old @size, @offsets == old @offsets
  claim is_reached(@arrivals, Node { at: here.at + 1, lane: here.lane })
  claim has_all_reached(@arrivals, old @arrivals)

  Node { at, lane } = here
  Arrival { cost, pen_key, .. } = @arrivals[at][lane] else panic("the node was reached")
  shifted_cost = cost.saturating_add(cost_per_shift)
  for other in 0..@offsets.size {
    if other > lane {
      @offer(here, Node { at, lane: other }, shifted_cost, pen_key)
    }

    end = at + @offsets[lane] - @offsets[other]
    if other < lane and end < @size {
      (fresh_cost, fresh_key) = items.paint_inserted(at, end, pen_key)
      @offer(
        here,
        Node { at: end, lane: other },
        shifted_cost.saturating_add(fresh_cost),
        fresh_key,
      )
    }
  }

  (styled_cost, next_key) = items.paint(at, paint_cost, pen_key)
  @offer(here, Node { at: at + 1, lane }, cost.saturating_add(styled_cost), next_key)
}

spec fn has_all_reached(arrivals: [List<Arrival?>], earlier: [List<Arrival?>]) -> Bool {
  every node: Node {
    if is_reached(earlier, node) { is_reached(arrivals, node) }
  }
}

fn Paths.offer(edit self, from: Node, to: Node, cost: Int, pen_key: StyleKey) {
  proved require is_reached(@arrivals, from), is_step(@offsets, @size, from, to)
  claim never panics
  claim @size == old @size, @offsets == old @offsets
  claim is_reached(@arrivals, to), has_all_reached(@arrivals, old @arrivals)

  if @arrivals[to.at][to.lane] is some(best) and best.cost <= cost { return }
  @arrivals[to.at][to.lane] = Arrival { cost, from, pen_key }
}

fn Paths.least_cost(self) -> Int {
  proved require any arrival in @arrivals[@size] { arrival is not none }
  claim never panics

  @arrivals[@size][@best_lane()]?.cost else panic("the best lane was reached")
}

// Returns the lane that the cheapest path ends in.
fn Paths.best_lane(self) -> Size {
  proved require any arrival in @arrivals[@size] { arrival is not none }
  claim never panics
  claim is_reached(@arrivals, Node { at: @size, lane: result })

  lane = @arrivals[@size].find_min_by(arrival => (arrival is none, arrival?.cost else 0))
  lane else panic("there is a lane")
}

// Returns the nodes of the cheapest path to the end, from the start.
fn Paths.cheapest(self) -> List<Node> {
  proved require any arrival in @arrivals[@size] { arrival is not none }
  claim never panics
  claim every step in 1..result.size { is_step(@offsets, @size, result[step - 1], result[step]) }

  var node = Node { at: @size, lane: @best_lane() }
  var nodes: List<Node> = [node]
  while node.at > 0 or @offsets[node.lane] != 0 {
    decreases (node.at, node.lane)
    invariant is_reached(@arrivals, node), nodes.last() == node
    invariant every step in 1..nodes.size { is_step(@offsets, @size, nodes[step], nodes[step - 1]) }

    node = @arrivals[node.at][node.lane]?.from else panic("a path only has nodes that were reached")
    nodes.push(node)
  }

  nodes.reversed()
}

// The deletions go first, since an insertion would push items that are needed off the end.
fn Paths.shifts(self) -> List<Shift> {
  proved require any arrival in @arrivals[@size] { arrival is not none }
  claim never panics
  claim every shift in result { shift.fits(@size) }

  nodes = @cheapest()
  var deletions = List<Shift>(), insertions = List<Shift>(), inserted = 0
  for step in 1..nodes.size {
    invariant 0 <= inserted <= nodes[step - 1].at

    at = nodes[step - 1].at
    change = @offsets[nodes[step].lane] - @offsets[nodes[step - 1].lane]
    if change > 0 {
      // The items that are inserted before this one won't be there yet.
      start = at - inserted
      deletions.push(Shift { kind: :delete, at: start, count: min(change, @size - start) })
    } else if change < 0 {
      insertions.push(Shift { kind: :insert, at, count: -change })
      inserted -= change
    }
  }

  deletions + insertions
}
