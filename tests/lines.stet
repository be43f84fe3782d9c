// The text that the tests of moves are made of, and the frames that both they and tmux are given.

import screendiff { Grid, Style }

// Returns some characters of line i, which is the multiples of i + 101 with spaces between them.
pub fn line(i: Int, start: Int, count: Int) -> Text {
  multiples = List.filled_by((start + count) / 4 + 1, n => "{(n + 1) * (i + 101)}").join(" ")
  multiples[start..start + count]
}

fn page(width: Int, height: Int, text: fn(Int) -> Text) -> Grid {
  var frame = Grid.new(width, height)
  for y in 0..height { frame.write(0, y, text(y)) }
  frame
}

// Row 5 has a line with some text typed into it, and perhaps another pane beside it.
pub fn typing(typed: Str, has_pane: Bool) -> Grid {
  var frame = Grid.new(if has_pane { 160 } else { 80 }, 24)
  frame.write(0, 5, line(0, 0, 10) + typed + line(0, 10, 60))
  if has_pane { frame.write(79, 5, "│" + line(1, 0, 80)) }
  frame.show_cursor(10 + typed.size, 5)
  frame
}

pub fn labeled_rows(start: Int) -> Grid { page(80, 24, y => "row: " + line(y, start, 75)) }

pub fn two_charts(start: Int) -> Grid {
  page(160, 10, y => line(y, start, 79) + "│" + line(y + 50, start, 80))
}

pub fn wide_row(prefix: Str) -> Grid { page(40, 1, _ => prefix + "一二三四五六七八九十".repeat(2)) }

pub fn indented(spaces: Int) -> Grid { page(80, 1, _ => " ".repeat(spaces) + line(0, 0, 80)) }

// Two panes that start at these lines, between a title and a status line.
pub fn editor(left: Int, right: Int, right_style: Style = Style {}) -> Grid {
  var frame = page(160, 48, y => match y {
    0 => "Files"
    47 => "line {right}"
    else => line(left + y - 1, 0, 79) + "│"
  })

  for y in 1..47 { frame.write(80, y, line(right + y - 1, 0, 80), right_style) }
  frame
}

// Each row has the start of one of the lines, and the rest of the rows are blank.
pub fn list(width: Int, height: Int, lines: [Int], count: Int) -> Grid {
  page(width, height, y => if y < lines.size { line(lines[y], 0, count) } else { "" })
}

pub fn without_every_third(count: Int) -> List<Int> {
  List.filled_by(count, i => i).filter(i => i % 3 != 2)
}

pub fn files(lines: [Int]) -> Grid {
  page(80, 48, y => match y {
    0 => "Files"
    47 => "{lines.size} shown"
    else => if y <= lines.size { line(lines[y - 1], 0, 66) } else { "" }
  })
}

fn number(n: Int) -> Text { (n * n * n * 7919 % 100_000).zero_pad(5) + " " }

// The whole frame is in one style, and its first rows start with bars that are at least this long.
fn with_bars(width: Int, height: Int, count: Int, shortest: Int, style: Style) -> Grid {
  var frame = Grid.new(width, height)
  frame.fill(0, 0, width, height, style)
  for y in 0..count { frame.write(0, y, "█".repeat(shortest + 7 * y % 25), style) }
  frame
}

pub fn bars_beside_log(shortest: Int, top: Int, style: Style) -> Grid {
  var frame = with_bars(160, 48, 48, shortest, style)
  for y in 0..48 { frame.write(80, y, "|" + number(top + y).repeat(3), style) }
  frame
}

pub fn bars_above_text(shortest: Int, left: Int, style: Style) -> Grid {
  var frame = with_bars(80, 24, 20, shortest, style)
  for y in 0..20 { frame.write(50, y, "| cpu {y}", style) }
  for y in 20..24 {
    frame.write(-left, y, List.filled_by(20, i => number(20 * y + i)).join(""), style)
  }

  frame
}
