// Finds where each whole row came from, whatever distance it moved. It only looks at hashes, so it
// can afford to try far more offsets than could be guessed and costed.

import ./chains { Chains, Link }
import ./costs { Cost }

// Each row is linked to all those that are like it, unless that could take more links than this and
// than there are cells. Then it's linked to those near where it's likely to have come from.
const link_budget = 256 * 256

// A quarter of those are above the likely source. More are below, since `likely_source` favors
// the chains that have used the fewest old rows.
const share_above = 4

// Returns the source of each row that's best scrolled whole. The lists have each row's hash in the
// two frames, and the cost of writing it.
pub fn matching_sources(
  old_rows: [u64],
  new_rows: [u64],
  afresh: [Cost],
  width: Size,
) -> List<Size?> {
  require old_rows.size == afresh.size, new_rows.size == afresh.size
  claim never panics
  claim result.size == afresh.size

  height = afresh.size
  var places = Map<u64, List<Size>>()
  for y, row in old_rows {
    invariant every _, rows in places { rows.is_sorted() and rows.all(source => source < y) }

    places.get_or_insert(row, []).push(y)
  }

  most_links = max(width, link_budget / max(height, 1))
  var chains = Chains.new(height), likely = 0
  for y, row in new_rows {
    alike: [Size] = places.get(row) else []
    nearest = alike.partition_point(source => source < likely)
    first = max(min(nearest - most_links / share_above, alike.size - most_links), 0)
    sources = alike[first..].first_items(most_links)
    chains.add_row(y, sources.map(source => Link { source, saving: afresh[y] }))
    likely = chains.likely_source() else likely
  }

  chains.sources()
}
