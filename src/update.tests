import random
import ./paths { Offset, ShiftKind }
import ./style { Style }
import ../tests/emulator { Emulator }
import ../tests/frames { frame_of }
import ../tests/random_frames { busy_frame, scroll }

data Line { text: Text, style: Style = Style {}, fill: Style = Style {} }

const blue = Style { background: :indexed(4) }

// Some differ only in an attribute, an accent or their last few columns.
const lines = [
  Line { text: "GET /health 200 ok" },
  Line { text: "POST /api/orders 201 created" },
  Line { text: "GET /health 200 ok", style: Style { bold: true } },
  Line { text: "GE\u{301}T /he\u{301}a\u{301}lth 200 o\u{301}k" },
  Line { text: "GET /health 200 ok, but slow" },
  Line { text: "" },
  Line { text: "ok", style: blue, fill: blue },
  Line { text: "GET                        ok", style: blue, fill: blue },
  Line { text: "-" },
  Line { text: "👍🏽 ☰☰☰ 漢字" },
]

fn paint_line(edit frame: Grid, y: Int, line: Line) {
  frame.fill(0, y, frame.width, 1, line.fill)
  frame.write(0, y, line.text, line.style)
}

// Returns a few kinds of line, at random, in a cycle, in long runs, or nearly all the same.
fn alike_lines(edit rng: random.Rng, count: Int) -> List<Line> {
  kinds = List.filled_by(1 + rng.below(4), _ => lines[rng.below(lines.size)])
  order = rng.below(4)
  run = 1 + rng.below(9)
  List.filled_by(count, y => {
    kind = match order {
      0 => rng.below(kinds.size)
      1 => y % kinds.size
      2 => y / run % kinds.size
      else => if rng.below(10) == 0 { rng.below(kinds.size) } else { 0 }
    }

    kinds[kind]
  })
}

// Returns the plainest shifts that move the rows in top..bottom up by a distance, or down.
fn by_hand(top: Size, bottom: Size, distance: Int, height: Size) -> List<Shift> {
  count = distance.abs()
  (leaving, entering) = if distance > 0 { (top, bottom - count) } else { (bottom - count, top) }
  [
    Shift { kind: :delete, at: leaving, count },
    Shift { kind: :insert, at: entering, count },
  ].filter(shift => shift.at + count < height)
}

test "a band that moved is scrolled, however far it went and however alike its rows are" (
  seed: u32,
  has_status: Bool,
  options: Options,
) {
  var rng = random.new(seed)
  height = 4 + rng.below(80)
  log = alike_lines(edit rng, 2 * height)
  var before = Grid.new(30, height)
  for y in 0..height { paint_line(edit before, y, log[y]) }

  // The rows that the band leaves are blank, or have more of the log, or are new.
  top = rng.below(height - 2)
  bottom = top + 2 + rng.below(height - top - 1 - Int(has_status))
  count = 1 + rng.below(if rng.below(2) == 0 { bottom - top - 1 } else { min(bottom - top - 1, 5) })
  distance = if rng.below(2) == 0 { count } else { -count }
  var after = copy before
  scroll(edit after, top, bottom, distance)
  filling = rng.below(3)
  for at in 0..count {
    y = at + if distance > 0 { bottom - count } else { top }
    if filling == 1 { paint_line(edit after, y, log[bottom + at]) }
    if filling == 2 {
      paint_line(edit after, y, Line { text: "new line {rng.below(1000)}" })
    }
  }

  if has_status {
    paint_line(edit after, height - 1, Line { text: "line {distance}" })
  }

  by_scrolling = patch(before, after, by_hand(top, bottom, distance, height), [], options)

  // A plan is chosen by estimates, which may be out by two shifts and a little for each row
  // written.
  expect diff(before, after, options).size <= by_scrolling.size + 16 + by_scrolling.size / 8
}

// Returns the update of a row of ten columns that's given one slide.
fn slid(old_line: Str, kind: ShiftKind, at: Size, count: Size, new_line: Str) -> Text {
  (before, after) = (frame_of(10, [old_line]), frame_of(10, [new_line]))
  output = patch(before, after, [], [[Shift { kind, at, count }]], Options {})
  var terminal = Emulator.showing(before)
  terminal.feed(output)
  terminal.expect_frame(after)
  output.replace("\u{1b}", "^")
}

test slid {
  "abcdefghij", :delete, 1, 2, "adefghijkl" => "^[1;2H^[2P^[9Gkl"
  "abcdefghij", :insert, 1, 1, "aXbcdefghi" => "^[1;2H^[@X"
  "abcdefgh漢", :insert, 0, 1, "Xabcdefgh"  => "^[1;9H  \r^[@X"
  "漢cdefghij", :delete, 0, 1, " cdefghij"  => "^[H  \r^[P"
  "abcdefghij", :insert, 0, 6, "      abcd" => "^[H      abcd"
  "ab👍🏽", :delete, 0, 1, "b"                => "^[Hb^[K"
}

test "any slide in any row leaves the frame exact" {
  line = each("abcdefghij", "一二三四五", "a一二b三cd", "👍🏽a\u{102c}漢bc☰", "☰a\u{102c}漢bcde")
  _ = slid(line, each(ShiftKind.all), each(0..10), each(1..=10), "a一二b三cd")
}

// Returns the plainest slides that move the cells in left..right to the left by a distance, or to
// the right.
fn slides_by_hand(left: Size, right: Size, distance: Int, width: Size) -> List<Shift> {
  by_hand(left, right, distance, width).flat_map(shift => {
    first = if shift.kind is :insert {
      min(shift.count, (width - shift.at) / 2)
    } else {
      shift.count
    }

    [first, shift.count - first].filter(count => count > 0).map(count => Shift { ..shift, count })
  })
}

// Returns cells of a few kinds, or of many, in one style or several.
fn random_cells(edit rng: random.Rng, count: Int) -> List<Line> {
  kinds = ["ab", " █", "▁▂▃▄▅▆▇█", "      •", "0123456789 ", "etaoin shrdlu cmfw"][rng.below(
    6
  )].char_list()
  stretch = [1, 6, 1000][rng.below(3)]
  var style = Style {}
  List.filled_by(count, _ => {
    if rng.below(stretch) == 0 { style.foreground = :indexed(u8(rng.below(3))) }
    Line { text: "{kinds[rng.below(kinds.size)]}", style }
  })
}

test "a run that moved is slid, however far it went and however alike its cells are" (
  seed: u32,
  options: Options,
) {
  var rng = random.new(seed)
  width = 8 + rng.below(240)
  cells = random_cells(edit rng, 2 * width)
  var before = Grid.new(width, 1)
  for x in 0..width { before.write(x, 0, cells[x].text, cells[x].style) }

  left = rng.below(width - 2) * rng.below(2)
  right = width - rng.below(width - left - 1) * rng.below(2)
  count = 1 + rng.below(if rng.below(2) == 0 { right - left - 1 } else { min(right - left - 1, 5) })
  distance = if rng.below(2) == 0 { count } else { -count }
  var after = copy before
  for x in left..right {
    cell = cells[if left <= x + distance < right { x + distance } else { width + x }]
    after.write(x, 0, cell.text, cell.style)
  }

  if rng.below(2) == 0 { after.write(rng.below(width), 0, "!") }
  by_sliding = patch(before, after, [], [slides_by_hand(left, right, distance, width)], options)
  expect diff(before, after, options).size <= by_sliding.size + 16 + by_sliding.size / 8
}

fn with_pane(before: Grid, after: Grid, pane: Pane, erases_in_color: Bool = false) -> Text {
  options = Options { erases_in_color, has_left_right_margins: true }
  var slider = Slider.new(before, after, erases_in_color)
  output = patch_panes(before, after, [pane], edit slider, options)
  var terminal = Emulator { ..Emulator.showing(before), options }
  terminal.feed(output)
  terminal.expect_frame(after)
  output
}

// Returns the update of a screen of four columns and three rows, in which a pane is scrolled.
fn scrolled(old_rows: Str, left: Size, bottom: Size, offset: Offset, new_rows: Str) -> Text {
  (before, after) =
    (frame_of(4, old_rows.split('/').list()), frame_of(4, new_rows.split('/').list()))
  with_pane(before, after, Pane { left, right: 4, top: 0, bottom, offset }).replace("\u{1b}", "^")
}

test scrolled {
  "abcd/efgh/ijkl", 2, 2, 1, "abgh/ef/ijkl"               => "^[?69h^[3;4s^[1;2r^[S^[r^[?69l"
  "abcd/efgh/ijkl", 2, 3, -2, "ab/ef/ijcd"                => "^[?69h^[3;4s^[2T^[?69l"
  "abcd/efgh/ijkl", 0, 2, -1, "/abcd/ijkl"                => "^[1;2r^[T^[r"
  "a漢d/efgh/ijkl", 2, 3, 1, "a gh/efkl/ij"               => "^[Ha  ^[?69h^[3;4s^[S^[?69l"
  "abcd/efgh/ijk\u{102c}", 2, 3, 1, "abgh/efk\u{102c}/ij" => "^[?69h^[3;4s^[S^[?69l"
}

test "scrolling any pane leaves the frame exact" (seed: u32, erases_in_color: Bool) {
  var rng = random.new(seed)
  (before, after) = (busy_frame(edit rng, 12, 8), busy_frame(edit rng, 12, 8))
  (left, top) = (rng.below(11), rng.below(7))
  (right, bottom) = (left + 2 + rng.below(11 - left), top + 2 + rng.below(7 - top))
  offset = (1 + rng.below(bottom - top - 1)) * (2 * rng.below(2) - 1)
  _ = with_pane(before, after, Pane { left, right, top, bottom, offset }, erases_in_color)
}
