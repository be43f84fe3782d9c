const red = Style { background: :indexed(1) }

// Writes on a row of six columns that already has some text.
fn overwritten(before: Str, x: Int, text: Str) -> Text {
  var grid = Grid.new(6, 1)
  grid.write(0, 0, before)
  grid.write(x, 0, text)
  grid.row_text(0)
}

test overwritten {
  "abcdef", 1, "漢"               => "a漢def"
  "一二三", 2, "x"                => "一x 三"
  "一二三", 3, "x"                => "一 x三"
  "一二三", 1, "漢"               => " 漢 三"
  "abcdef", 5, "漢"               => "abcde "
  "abcdef", -1, "漢字"            => " 字def"
  "一二三", -1, "漢"              => "  二三"
  "abcdef", 4, "xyz"              => "abcdxy"
  "abcdef", Int.max_value(), "漢" => "abcdef"
  "abcdef", Int.min_value(), "漢" => "abcdef"
}

test "the half that's left keeps its style" {
  var grid = Grid.new(2, 1)
  grid.write(0, 0, "漢", red)
  grid.write(1, 0, "x")
  expect grid.cells(0)[0] == blank(red)
}

test "a rectangle is filled where it overlaps the grid" (x: Int, y: Int, width: Int, height: Int) {
  var grid = Grid.new(4, 3)
  grid.fill(x, y, width, height, red)
  for row in 0..3 {
    for column, cell in grid.cells(row) {
      is_inside = 0 <= i128(column) - x < width and 0 <= i128(row) - y < height
      expect (cell.style == red) == is_inside
    }
  }
}

test "a cleared grid is like a new one" (x: i8, y: i8, text: Str, style: Style) {
  var grid = Grid.new(each(0, 5), each(0, 3))
  grid.write(x, y, text, style)
  grid.show_cursor(x, y)
  grid.set_title(text)
  grid.clear()
  expect grid == Grid.new(grid.width, grid.height())
}

test "a cursor outside the grid is hidden" {
  var grid = Grid.new(4, 3)
  grid.show_cursor(3, 2)
  expect grid.cursor == Position { x: 3, y: 2 }
  (x, y) = each((4, 2), (3, 3), (-1, 0), (0, -1))
  grid.show_cursor(x, y)
  expect grid.cursor is none
}

test "a title stays until it's removed or the grid is cleared" {
  var grid = Grid.new(4, 3)
  expect grid.title is none
  grid.set_title("Mail (3)")
  expect grid.title == "Mail (3)"
  grid.write(0, 0, "Inbox 3")
  grid.fill(0, 0, 4, 3, red)
  grid.show_cursor(1, 1)
  grid.hide_cursor()
  expect grid.title == "Mail (3)"
  if each(true, false) { grid.clear() } else { grid.remove_title() }
  expect grid.title is none
}

test "an empty title is a title" {
  var grid = Grid.new(4, 3)
  grid.set_title("")
  expect grid.title == "" and grid != Grid.new(4, 3)
}

type Letter = narrow | accented | wide

table text_of(letter: Letter) -> Str {
  :narrow   => "a"
  :accented => "e\u{301}"
  :wide     => "漢"
}

data Writing { x: i8, letters: List<Letter>, style: Style }

// In the model, the second half of a wide character has no text.
test "a row holds what a plain list of columns would" (writings: List<Writing>) {
  var grid = Grid.new(6, 1), model = List<(Text, Style)>.filled(6, (" ", Style {}))
  for Writing { x, letters, style } in writings {
    var column = Int(x % 8)
    grid.write(column, 0, letters.map(letter => text_of(letter)).join(""), style)
    for letter in letters {
      width = if letter is :wide { 2 } else { 1 }
      is_whole = column >= 0 and column + width <= 6
      for at in max(column, 0)..min(column + width, 6) {
        if model[at].0 == "" { model[at - 1].0 = " " }
        if model[at].0 == "漢" { model[at + 1].0 = " " }
        model[at] = (" ", style)
      }

      if is_whole { model[column].0 = text_of(letter) }
      if is_whole and letter is :wide { model[column + 1].0 = "" }
      column += width
    }

    expect grid.cells(0).map(cell => (cell.text(), cell.style)) == model
  }
}
