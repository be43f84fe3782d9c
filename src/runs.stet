// Finds the runs of items that have moved along a row or a column, however far they went.
//
// At each item that changed, it looks for the longest run from there that the old items had
// somewhere else, as a compressor does. The items are hashes, and a wrong match can only make an
// update longer.

import ./cell { Cell, blank, fingerprint }
import ./hashing { hash_of, mix }
import ./shift { Offset }
import ./style { plain }

// The new items in start..end are the old ones an offset further on.
pub data Run { start: Size, end: Size, offset: Offset } where start < end

pub spec fn Run.fits(self, size: Int) -> Bool {
  @offset != 0 and @end <= size and 0 <= @start + @offset and @end + @offset <= size
}

// A run as long as this is taken without a look for a longer one. The rest of that is found next.
const long_enough = 64

// Unlike a fingerprint, this tells a space from the second half of a wide character.
pub fn key_of(cell: Cell) -> u64 { mix(fingerprint(cell), cell.width) }

pub const blank_key = key_of(blank(plain))

// Returns the fewest cells in a run that's looked for. Among more cells, more runs match by chance.
pub fn shortest_run(size: Size) -> Size {
  claim 3 <= result <= 6

  match size {
    0..=512 => 3
    513..=4096 => 4
    else => 6
  }
}

// Returns runs that have at least `least` items, of which one has changed.
pub fn moved_runs(old_items: [u64], new_items: [u64], least: Size) -> List<Run> {
  require old_items.size == new_items.size, least >= 1
  claim never panics
  claim every run in result { run.fits(new_items.size) }

  size = new_items.size
  var runs = runs_from_earlier(old_items, new_items, least)
  for run in runs_from_earlier(old_items.reversed(), new_items.reversed(), least) {
    runs.push(Run { start: size - run.end, end: size - run.start, offset: -run.offset })
  }

  runs
}

fn runs_from_earlier(old_items: [u64], new_items: [u64], least: Size) -> List<Run> {
  require old_items.size == new_items.size, least >= 1
  claim never panics
  claim every run in result { run.fits(new_items.size) }

  // The old places so far are chained by the hash of what starts there. A link is a place plus 1.
  size = new_items.size
  chains = 4 * size
  var latest = List<Size>.filled(chains, 0), earlier = List<Size>.filled(size, 0)
  var runs = List<Run>(), end = 0
  for start in 0..size - least + 1 {
    invariant latest.size == chains, every link in latest { link <= start }
    invariant earlier.size == size, every place in 0..size { earlier[place] <= place }

    if start >= end and new_items[start] != old_items[start] {
      wanted = new_items[start..]
      var link = latest[chain_of(wanted[..least], chains)], length = least - 1, best: Size? = none
      while link > 0 and length < min(wanted.size, long_enough) {
        decreases link
        invariant link <= start, 0 <= length <= wanted.size
        invariant if best is some(source) { source < start and length > 0 }

        source = link - 1
        if old_items[source + length] == wanted[length] {
          matched = wanted.common_prefix(old_items[source..]).size
          if matched > length { (best, length) = (source, matched) }
        }

        link = earlier[source]
      }

      if best is some(source) {
        end = start + length

        // Its first items may have been taken for the end of another run, or not have changed.
        back = new_items[..start].last_items(long_enough).common_suffix(old_items[..source]).size
        runs.push(Run { start: start - back, end, offset: source - start })
      }
    }

    chain = chain_of(old_items[start..start + least], chains)
    earlier[start] = latest[chain]
    latest[chain] = start + 1
  }

  runs
}

fn chain_of(items: [u64], count: Size) -> Size {
  require count > 0
  claim result < count

  Int((i128(hash_of(items)) * count) >> 64)
}
