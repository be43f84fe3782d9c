// Makes the text that the tests of random moves are painted with.

import random
import screendiff { Color, Grid, Style }
import ../src/pane { Pane }
import ../src/shift { Offset }
import ./lines { line }

// A row's text, and the style of the blanks after it.
pub data Line { text: Text, style: Style = Style {}, fill: Style = Style {} }

// What one cell shows.
pub data Glyph { text: Text, style: Style }

// A rectangle of the screen.
pub data Area { left: Size, right: Size, top: Size, bottom: Size }

pub fn Area.of(frame: Grid) -> Area {
  Area { left: 0, right: frame.width, top: 0, bottom: frame.height() }
}

pub fn Area.scrolled_by(self, offset: Offset) -> Pane {
  Pane { left: @left, right: @right, top: @top, bottom: @bottom, offset }
}

const blue = Style { background: :indexed(4) }

// Some differ only in an attribute, an accent or their last few columns.
const log_lines = [
  Line { text: "GET /health 200 ok" },
  Line { text: "POST /api/orders 201 created" },
  Line { text: "GET /health 200 ok", style: Style { bold: true } },
  Line { text: "GE\u{301}T /he\u{301}a\u{301}lth 200 o\u{301}k" },
  Line { text: "GET /health 200 ok, but slow" },
  Line { text: "" },
  Line { text: "ok", style: blue, fill: blue },
  Line { text: "GET                        ok", style: blue, fill: blue },
  Line { text: "-" },
  Line { text: "👍🏽 ☰☰☰ 漢字" },
]

// Returns a few kinds of line, at random, in a cycle, in long runs, or nearly all the same.
pub fn alike_lines(edit rng: random.Rng, count: Int) -> List<Line> {
  kinds = List.filled_by(1 + rng.below(4), _ => log_lines[rng.below(log_lines.size)])
  order = rng.below(4)
  run = 1 + rng.below(9)
  List.filled_by(count, y => {
    kind = match order {
      0 => rng.below(kinds.size)
      1 => y % kinds.size
      2 => y / run % kinds.size
      else => if rng.below(10) == 0 { rng.below(kinds.size) } else { 0 }
    }

    kinds[kind]
  })
}

// Returns lines that are all different, or only of a few kinds, or some of each.
pub fn list_lines(edit rng: random.Rng, count: Int, width: Int) -> List<Line> {
  (alike, tenths_alike) = (alike_lines(edit rng, count), [0, 0, 3, 10][rng.below(4)])
  (longest, style) = (4 + rng.below(width - 3), if rng.below(4) == 0 { blue } else { Style {} })
  List.filled_by(count, y => {
    if rng.below(10) < tenths_alike { return alike[y] }
    text = line(37 * y, 0, longest - rng.below(longest / 2))
    Line { text, style, fill: style }
  })
}

// Returns rows of one kind of text: numbers, a repeating log, ragged words or sparse marks.
pub fn random_rows(edit rng: random.Rng, count: Int, width: Int) -> List<Line> {
  (kind, first) = (rng.below(5), rng.below(800))
  if kind == 0 { return alike_lines(edit rng, count) }

  parts: List<Text> = match kind {
    1 => ["let ", "x", " = ", "漢字", "return ", "(", ") ", "  ", "total", "e\u{301}"]
    2 => ["       ", "   ", " ", "•"]
    else => ["▁", "▂", "▃", "▄", "▅", "▆", "▇", "█"]
  }

  List.filled_by(count, y => {
    words = List.filled_by(1 + rng.below(width), _ => parts[rng.below(parts.size)]).join("")
    text = if kind == 4 { line(first + y, 0, width) } else { words }
    Line { text, style: if kind == 3 and rng.below(4) == 0 { blue } else { Style {} } }
  })
}

// Returns cells of a few kinds, or of many, in one style or several.
pub fn random_cells(edit rng: random.Rng, count: Int) -> List<Glyph> {
  alphabets = ["ab", " █", "▁▂▃▄▅▆▇█", "      •", "0123456789 ", "etaoin shrdlu cmfw"]
  kinds = alphabets[rng.below(alphabets.size)].char_list()
  stretch = [1, 6, 1000][rng.below(3)]
  var style = Style {}
  List.filled_by(count, _ => {
    if rng.below(stretch) == 0 { style.foreground = :indexed(u8(rng.below(3))) }
    Glyph { text: "{kinds[rng.below(kinds.size)]}", style }
  })
}

pub fn paint_line(edit frame: Grid, y: Int, row: Line) {
  frame.fill(0, y, frame.width, 1, row.fill)
  frame.write(0, y, row.text, row.style)
}

pub fn paint_rows(edit frame: Grid, area: Area, rows: [Line]) {
  var part = Grid.new(area.right - area.left, area.bottom - area.top)
  for y in 0..part.height() {
    paint_line(edit part, y, rows[y])
    for x, cell in part.cells(y) {
      frame.write(area.left + x, area.top + y, cell.text(), cell.style)
    }
  }
}

// Gives a background to each cell that has none.
pub fn on_background(take frame: Grid, background: Color) -> Grid {
  for y in 0..frame.height() {
    for x, cell in copy frame.cells(y) {
      if cell.style.background is :default {
        frame.write(x, y, cell.text(), Style { ..cell.style, background })
      }
    }
  }

  frame
}
