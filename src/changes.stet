// What changed in each cell of a frame, in a form that's quick to search for panes.

import ./runs { blank_key }

// Up to this many unchanged cells between two changes are written again, and not moved over.
const most_rewritten = 4

// One column, from the top. A cell is kept if an update in place wouldn't write it at all.
pub data Column { before: List<u64>, after: List<u64>, is_kept: List<Bool> }
  where before.size == after.size, is_kept.size == after.size

// Each frame is given as its rows, and each row as the keys of its cells.
pub fn columns_of(before: [List<u64>], after: [List<u64>], width: Size) -> List<Column> {
  require before.size == after.size
  proved require every row in before { row.size == width }, every row in after { row.size == width }
  claim never panics
  claim result.size == width, every column in result { column.after.size == after.size }

  height = after.size
  nothing = List<u64>.filled(height, 0)
  var columns = List.filled(width, Column {
    before: nothing,
    after: nothing,
    is_kept: List.filled(height, true),
  })

  for y in 0..height {
    var last_change: Size? = none
    for x in 0..width {
      (old_key, new_key) = (before[y][x], after[y][x])
      columns[x].before[y] = old_key
      columns[x].after[y] = new_key
      if old_key == new_key { continue }

      first = if last_change is some(last) and x - last <= most_rewritten + 1 {
        last + 1
      } else {
        x
      }

      for written in first..=x { columns[written].is_kept[y] = false }
      last_change = x
    }
  }

  columns
}

// Returns 1 if bringing the source's cell to row y makes that right, and -1 if it leaves it wrong.
pub fn Column.gain(self, y: Size, source: Size) -> Int {
  require y < @after.size, source < @after.size

  if @before[source] != @after[y] { -1 } else { Int(@before[y] != @after[y]) }
}

// Returns true if bringing the source's cell to row y means that a kept one has to be written.
pub fn Column.spoils(self, y: Size, source: Size) -> Bool {
  require y < @after.size, source < @after.size

  @is_kept[y] and @before[source] != @after[y]
}

// Returns 1 if blanking row y makes it right, and -1 if a kept cell then has to be written.
pub fn Column.blanking_gain(self, y: Size) -> Int {
  require y < @after.size

  if @after[y] == blank_key { Int(@before[y] != blank_key) } else { -Int(@is_kept[y]) }
}
