import ./style { Style }

// Each character of the text is a row.
fn rows_of(text: Str) -> Grid {
  var grid = Grid.new(3, text.size)
  for y, c in text.char_list() { grid.write(0, y, "{c}") }
  grid
}

fn guessed(before: Grid, after: Grid) -> List<Int> {
  guess(before, after, RowHashes.of(before), RowHashes.of(after), false).offsets
}

fn offsets_between(before: Str, after: Str) -> List<Int> {
  guessed(rows_of(before), rows_of(after))
}

test offsets_between {
  "abcd", "abcd"         => []
  "abcd", "wxyz"         => []
  "abcd", "bcde"         => [1]
  "abcd", "xyab"         => [-2]
  "abcd-efg", "bcdx-yef" => [1, -1]
  "aabbcc", "abbccd"     => [1]
  "a  b", " x y"         => []
}

test "a pane is found beside a sidebar that stays" {
  var before = Grid.new(40, 5), after = Grid.new(40, 5)
  for y in 0..5 {
    before.write(0, y, "file {y} | line {y} of the text, {y}")
    after.write(0, y, "file {y} | line {y + 2} of the text, {y + 2}")
  }

  expect guessed(before, after) == [2]
}

test "rows that differ only in color are told apart" {
  var before = Grid.new(3, 5), after = Grid.new(3, 5)
  for y in 0..5 {
    before.fill(0, y, 3, 1, Style { background: :rgb(0, u8(y), 0) })
    after.fill(0, y, 3, 1, Style { background: :rgb(0, u8(y + 1), 0) })
  }

  expect guessed(before, after) == [1]
}
