// There are four kinds of row, and kind 0 is blank.
data Drawn { before: u8, after: u8, in_place: u8 }

fn line_of(drawn: Drawn) -> Line {
  (before, after) = (drawn.before % 4, drawn.after % 4)
  in_place = if before == after { 0 } else { 1 + Int(drawn.in_place % 32) }
  Line { before, after, was_blank: before == 0, in_place, afresh: 7 * Int(after) }
}

// Tries every run of rows that rose by the same offset, from its first row to its last.
fn most_saved_by_rising(lines: [Line]) -> Int {
  var most = 0
  for offset in 1..lines.size {
    var top = 0
    for end in 0..=lines.size - offset {
      if end < lines.size - offset and lines[end].after == lines[end + offset].before { continue }
      saving = lines[top..end + offset].sum(line => line.in_place)
        - lines[end..end + offset].sum(line => line.afresh)
      if top < end { most = max(most, saving) }
      top = end + 1
    }
  }

  most
}

test "the search finds a band that saves as much as any" (rows: List<Drawn>) {
  lines = rows.map(line_of)
  expect (best_rise(lines, 0)?.saving else 0) >= most_saved_by_rising(lines)
}
