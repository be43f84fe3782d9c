// What changed in each cell of a frame, in a form that's quick to search for panes.

import ./erasing { is_erasable }
import ./grid { Grid }
import ./runs { key_of }

// Up to this many unchanged cells between two changes are written again, and not moved over.
const most_rewritten = 4

// About how many bytes it takes to get to a cell and write it, which is most if it stands alone.
type Effort = u8 where it <= most_rewritten

// A cell of the new frame. It's kept if an update in place wouldn't write it at all.
pub data Need { is_kept: Bool = true, is_erasable: Bool = false, effort: Effort = most_rewritten }

// One column, from the top.
pub data Column { before: List<u64>, after: List<u64>, needs: List<Need> }
  where before.size == after.size, needs.size == after.size

// The old frame is given as its rows, and each row as the keys of its cells.
pub fn columns_of(before: [List<u64>], after: Grid, erases_in_color: Bool) -> List<Column> {
  require before.size == after.height()
  proved require every row in before { row.size == after.width }
  claim never panics
  claim result.size == after.width, every column in result { column.after.size == after.height() }

  height = after.height()
  nothing = List<u64>.filled(height, 0)
  var columns = List.filled(after.width, Column {
    before: nothing,
    after: nothing,
    needs: List.filled(height, Need {}),
  })

  for y in 0..height {
    var last_change: Size? = none
    for x, cell in after.cells(y) {
      (old_key, new_key) = (before[y][x], key_of(cell))
      columns[x].before[y] = old_key
      columns[x].after[y] = new_key
      columns[x].needs[y].is_erasable = is_erasable(cell, erases_in_color)
      if old_key == new_key { continue }

      columns[x].needs[y].is_kept = false
      if last_change is some(last) and x - last <= most_rewritten + 1 {
        for written in last + 1..=x {
          (columns[written].needs[y].is_kept, columns[written].needs[y].effort) = (false, 1)
        }
      }

      last_change = x
    }
  }

  columns
}

// Returns the effort that's saved if bringing the source's cell to row y makes that right. It's
// negative if that leaves it wrong.
pub fn Column.gain(self, y: Size, source: Size) -> Int {
  require y < @after.size, source < @after.size

  effort = Int(@needs[y].effort)
  if @before[source] != @after[y] { -effort } else if @before[y] != @after[y] { effort } else { 0 }
}

// Returns true if bringing the source's cell to row y means that a kept one has to be written.
pub fn Column.spoils(self, y: Size, source: Size) -> Bool {
  require y < @after.size, source < @after.size

  @needs[y].is_kept and @before[source] != @after[y]
}

// Returns 1 if blanking row y makes it right, and -1 if a kept cell then has to be written. One
// that can be erased counts as right, since a whole run of those takes a few bytes.
pub fn Column.blanking_gain(self, y: Size) -> Int {
  require y < @after.size

  if @needs[y].is_erasable { Int(@before[y] != @after[y]) } else { -Int(@needs[y].is_kept) }
}
