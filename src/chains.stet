// Lines the old rows up with the new ones, however many different distances they moved.
//
// Each new row has a few links, to old rows that it could be painted over. A chain takes at most
// one link for each, and keeps the rows in order. Old rows that it passes over are deleted, and new
// ones are inserted and painted afresh. Unlike paths.stet, this takes no longer for having more
// offsets.

import ./costs { chained_shift_cost }
import ./shift { Shift, ShiftKind, all_fit }

// Painting a row over the source saves this many bytes over painting it afresh. It may be negative.
pub data Link { source: Size, saving: Int }

pub spec fn are_within(links: [Link], height: Int) -> Bool {
  every link in links { link.source < height }
}

// A link that a chain has taken, and the step that it took before.
data Step { y: Size, source: Size, previous: Size? }

// A chain is known by what it saves and its last step. One with no steps is at the top of both
// frames.
data Chain { saving: Int, last: Size? }

const no_chain = Chain { saving: Int.min_value(), last: none }

// A chain that has used up this many of the old rows.
data End { used: Size, chain: Chain }

pub type Chains {
  pub readonly height: Size,
  steps: List<Step>,
  ends: List<End>,  // The chains that have a link for the last row, in order.

  // The best chain that has used n old rows is at `height + 1 + n`. Each item before those is the
  // better of the two from twice its index.
  tree: List<Chain>,
}
  claim @tree.size == 2 * (@height + 1), every end in @ends { end.used <= @height }
  claim every step in @steps { step.y < @height and step.source < @height }
  claim every method { @height == old @height }

pub fn Chains.new(height: Size) -> Chains {
  claim result.height == height

  start = End { used: 0, chain: Chain { saving: 0, last: none } }
  var tree = List.filled(2 * (height + 1), no_chain)
  record(edit tree, start)
  Chains { height, steps: [], ends: [start], tree }
}

// Call this for each row in turn, with its links in the order of their sources.
pub fn Chains.add_row(edit self, y: Size, links: [Link]) {
  proved require y < @height, are_within(links, @height)
  claim never panics

  var ends = List<End>(), passed = 0, best_passed = no_chain
  for Link { source, saving } in links {
    while passed < @ends.size and @ends[passed].used < source {
      best_passed = better(best_passed, @ends[passed].chain)
      passed += 1
    }

    // Getting here takes no shift, a deletion, an insertion or both.
    var best = if @ends.get(passed) is some(end) and end.used == source {
      end.chain
    } else {
      no_chain
    }

    best = better(best, shifted(better(best_passed, @tree[@height + 1 + source])))
    best = better(best, shifted(shifted(@best_using_under(source))))
    chain = Chain { saving: best.saving.saturating_add(saving), last: @steps.size }
    ends.push(End { used: source + 1, chain })
    @steps.push(Step { y, source, previous: best.last })
  }

  for end in ends { record(edit @tree, end) }
  @ends = ends
}

// Returns the old row that the most promising chain would go on from, if the last row had links.
// Using up old rows counts against one, since they're then lost to the rows below.
pub fn Chains.likely_source(self) -> Size? {
  @ends.max_by(end => i128(end.chain.saving) - i128(chained_shift_cost) * end.used)?.used
}

// Returns the source of each row in the best chain, or none for one that's painted afresh.
pub fn Chains.sources(self) -> List<Size?> {
  claim never panics
  claim result.size == @height,
    every source in result {
      if source is some(y) { y < @height }
    }

  // A last deletion is needed if the chain reaches the bottom of neither frame.
  var best = better(@tree[@tree.size - 1], shifted(@tree[1]))
  for end in @ends { best = better(best, end.chain) }

  var sources = List<Size?>.filled(@height, none), last = best.last
  for at, step in reverse @steps {
    if last == at { (sources[step.y], last) = (step.source, step.previous) }
  }

  sources
}

fn Chains.best_using_under(self, limit: Size) -> Chain {
  proved require limit <= @height

  var best = no_chain, low = @height + 1, high = @height + 1 + limit
  while low < high {
    if low % 2 == 1 { best = better(best, @tree[low]) }
    if high % 2 == 1 { best = better(best, @tree[high - 1]) }
    (low, high) = ((low + 1) / 2, high / 2)
  }

  best
}

fn record(edit tree: [Chain], end: End) {
  proved require tree.size / 2 + end.used < tree.size

  var at = tree.size / 2 + end.used
  while at > 0 and end.chain.saving > tree[at].saving {
    tree[at] = end.chain
    at /= 2
  }
}

fn better(preferred: Chain, other: Chain) -> Chain {
  if other.saving > preferred.saving { other } else { preferred }
}

fn shifted(chain: Chain) -> Chain {
  Chain { ..chain, saving: chain.saving.saturating_sub(chained_shift_cost) }
}

// Returns the shifts that bring each row from its source. The deletions go first, since an
// insertion would push rows that are needed off the end.
pub fn shifts_to(sources: [Size?]) -> List<Shift> {
  proved require every source in sources {
    if source is some(y) { y < sources.size }
  }

  claim never panics
  claim all_fit(result, sources.size)

  var is_kept = List.filled(sources.size, false)
  for source in sources {
    if source is some(y) { is_kept[y] = true }
  }

  // New rows at the bottom are blank already. If there are none, old ones there are pushed off.
  has_source = sources.map(source => source is not none)
  shifts_over(is_kept, :delete, includes_last: has_source.last() == false)
    + shifts_over(has_source, :insert, includes_last: false)
}

// Returns a shift for each run of rows that isn't kept. One at the bottom is only included if
// asked.
fn shifts_over(is_kept: [Bool], kind: ShiftKind, includes_last: Bool) -> List<Shift> {
  claim never panics
  claim all_fit(result, is_kept.size)

  var shifts = List<Shift>(), at = 0, count = 0
  for y, is_row_kept in is_kept {
    invariant at >= 0, count >= 0, at + count <= y, all_fit(shifts, is_kept.size)

    if is_row_kept {
      if count > 0 { shifts.push(Shift { kind, at, count }) }
      (at, count) = (if kind is :delete { at + 1 } else { y + 1 }, 0)
    } else {
      count += 1
    }
  }

  if includes_last and count > 0 { shifts.push(Shift { kind, at, count }) }
  shifts
}
