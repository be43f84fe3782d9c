import random
import ./style { Color, Style }
import ../tests/by_hand { Case, KnownMoves, shifts_by_hand, slides_by_hand }
import ../tests/lines as numbers
import ../tests/random_frames { scroll }

data Line { text: Text, style: Style = Style {}, fill: Style = Style {} }

const blue = Style { background: :indexed(4) }

// Some differ only in an attribute, an accent or their last few columns.
const lines = [
  Line { text: "GET /health 200 ok" },
  Line { text: "POST /api/orders 201 created" },
  Line { text: "GET /health 200 ok", style: Style { bold: true } },
  Line { text: "GE\u{301}T /he\u{301}a\u{301}lth 200 o\u{301}k" },
  Line { text: "GET /health 200 ok, but slow" },
  Line { text: "" },
  Line { text: "ok", style: blue, fill: blue },
  Line { text: "GET                        ok", style: blue, fill: blue },
  Line { text: "-" },
  Line { text: "👍🏽 ☰☰☰ 漢字" },
]

fn paint_line(edit frame: Grid, y: Int, line: Line) {
  frame.fill(0, y, frame.width, 1, line.fill)
  frame.write(0, y, line.text, line.style)
}

// Returns a few kinds of line, at random, in a cycle, in long runs, or nearly all the same.
fn alike_lines(edit rng: random.Rng, count: Int) -> List<Line> {
  kinds = List.filled_by(1 + rng.below(4), _ => lines[rng.below(lines.size)])
  order = rng.below(4)
  run = 1 + rng.below(9)
  List.filled_by(count, y => {
    kind = match order {
      0 => rng.below(kinds.size)
      1 => y % kinds.size
      2 => y / run % kinds.size
      else => if rng.below(10) == 0 { rng.below(kinds.size) } else { 0 }
    }

    kinds[kind]
  })
}

// A band of alike rows moves, perhaps above a status line that changes.
fn band_case(seed: u32, has_status: Bool, options: Options) -> Case {
  var rng = random.new(seed)
  height = 4 + rng.below(80)
  log = alike_lines(edit rng, 2 * height)
  var before = Grid.new(30, height)
  for y in 0..height { paint_line(edit before, y, log[y]) }

  // The rows that the band leaves are blank, or have more of the log, or are new.
  top = rng.below(height - 2)
  bottom = top + 2 + rng.below(height - top - 1 - Int(has_status))
  count = 1 + rng.below(if rng.below(2) == 0 { bottom - top - 1 } else { min(bottom - top - 1, 5) })
  distance = if rng.below(2) == 0 { count } else { -count }
  var after = copy before
  scroll(edit after, top, bottom, distance)
  filling = rng.below(3)
  for at in 0..count {
    y = at + if distance > 0 { bottom - count } else { top }
    if filling == 1 { paint_line(edit after, y, log[bottom + at]) }
    if filling == 2 {
      paint_line(edit after, y, Line { text: "new line {rng.below(1000)}" })
    }
  }

  if has_status {
    paint_line(edit after, height - 1, Line { text: "line {distance}" })
  }

  Case { before, after, moves: :rows(shifts_by_hand(top, bottom, distance, height)), options }
}

test "a band that moved is scrolled, however far it went and however alike its rows are" (
  seed: u32,
  has_status: Bool,
  options: Options,
) {
  expect band_case(seed, has_status, options).sizes().are_close()
}

// Returns lines that are all different, or only of a few kinds, or some of each.
fn list_lines(edit rng: random.Rng, count: Int, width: Int) -> List<Line> {
  (alike, tenths_alike) = (alike_lines(edit rng, count), [0, 0, 3, 10][rng.below(4)])
  (longest, style) = (4 + rng.below(width - 3), if rng.below(4) == 0 { blue } else { Style {} })
  List.filled_by(count, y => {
    if rng.below(10) < tenths_alike { return alike[y] }
    text = numbers.line(37 * y, 0, longest - rng.below(longest / 2))
    Line { text, style, fill: style }
  })
}

// A list loses rows, gains rows or both. It may have a title above it and a status line below.
fn list_case(seed: u32, height: Size, options: Options) -> Case {
  require height >= 4

  var rng = random.new(seed)
  (width, top, bottom) = (30 + rng.below(60), rng.below(2), height - rng.below(2))
  (removals, additions) = [(1, 0), (0, 1), (1, 1)][rng.below(3)]
  (rarity, most) = (2 + rng.below(6), 1 + rng.below(3))
  items = list_lines(edit rng, 3 * height, width)
  var before = Grid.new(width, height), after = Grid.new(width, height)
  for y in 0..height { paint_line(edit before, y, items[y]) }
  for y in 0..top { paint_line(edit after, y, items[y]) }

  var deletions = List<Shift>(), insertions = List<Shift>(), source = top, y = top, kept = top
  while source < bottom and y < bottom {
    removed = min(removals * Int(rng.below(rarity) == 0) * (1 + rng.below(most)), bottom - source)
    added = min(additions * Int(rng.below(rarity) == 0) * (1 + rng.below(most)), bottom - y)
    if removed > 0 {
      deletions.push(Shift { kind: :delete, at: kept, count: removed })
    }

    if added > 0 {
      insertions.push(Shift { kind: :insert, at: y, count: added })
    }

    for row in y..y + added { paint_line(edit after, row, items[height + row]) }
    (source, y) = (source + removed, y + added)
    if source < bottom and y < bottom {
      paint_line(edit after, y, items[source])
      (source, y, kept) = (source + 1, y + 1, kept + 1)
    }
  }

  if source < bottom {
    deletions.push(Shift { kind: :delete, at: kept, count: bottom - source })
  }

  if y < bottom < height {
    insertions.push(Shift { kind: :insert, at: y, count: bottom - y })
  }

  if bottom < height {
    paint_line(edit after, bottom, Line { text: "{kept} shown" })
  }

  Case { before, after, moves: :rows(deletions + insertions), options }
}

test "rows that keep their order are scrolled, however many distances they move" {
  set_time_limit(120s)
  for seed in 0..1000 {
    options = Options { erases_in_color: seed % 2 == 0, has_left_right_margins: seed % 8 < 2 }
    height = if seed % 100 == 0 { 250 } else { 4 + seed % 90 }
    expect (seed, list_case(u32(seed), height, options).sizes().are_close()) == (seed, true)
  }
}

// Returns cells of a few kinds, or of many, in one style or several.
fn random_cells(edit rng: random.Rng, count: Int) -> List<Line> {
  kinds = ["ab", " █", "▁▂▃▄▅▆▇█", "      •", "0123456789 ", "etaoin shrdlu cmfw"][rng.below(
    6
  )].char_list()
  stretch = [1, 6, 1000][rng.below(3)]
  var style = Style {}
  List.filled_by(count, _ => {
    if rng.below(stretch) == 0 { style.foreground = :indexed(u8(rng.below(3))) }
    Line { text: "{kinds[rng.below(kinds.size)]}", style }
  })
}

// Gives a background to each cell that has none.
fn on_background(take frame: Grid, background: Color) -> Grid {
  for y in 0..frame.height() {
    for x, cell in copy frame.cells(y) {
      if cell.style.background is :default {
        frame.write(x, y, cell.text(), Style { ..cell.style, background })
      }
    }
  }

  frame
}

// A run of cells moves sideways, and another cell may change.
fn run_case(seed: u32, options: Options, background: Color) -> Case {
  var rng = random.new(seed)
  width = 8 + rng.below(240)
  cells = random_cells(edit rng, 2 * width)
  var before = Grid.new(width, 1)
  for x in 0..width { before.write(x, 0, cells[x].text, cells[x].style) }

  left = rng.below(width - 2) * rng.below(2)
  right = width - rng.below(width - left - 1) * rng.below(2)
  count = 1 + rng.below(if rng.below(2) == 0 { right - left - 1 } else { min(right - left - 1, 5) })
  distance = if rng.below(2) == 0 { count } else { -count }
  var after = copy before
  for x in left..right {
    cell = cells[if left <= x + distance < right { x + distance } else { width + x }]
    after.write(x, 0, cell.text, cell.style)
  }

  if rng.below(2) == 0 { after.write(rng.below(width), 0, "!") }
  (before, after) = (on_background(before, background), on_background(after, background))
  Case { before, after, moves: :slides([slides_by_hand(left, right, distance, width)]), options }
}

// Slides are chosen by estimates, and about one random run in 18,000 comes out longer than this.
test "a run that moved is slid, however far it went and however alike its cells are" {
  set_time_limit(120s)
  background = each(Color.default, :rgb(30, 30, 46))
  for seed in 0..2000 {
    case = run_case(u32(seed), Options { erases_in_color: seed % 2 == 0 }, background)
    expect (seed, case.sizes().are_close()) == (seed, true)
  }
}

// Returns rows of one kind of text: numbers, a repeating log, ragged words or sparse marks.
fn random_rows(edit rng: random.Rng, count: Int, width: Int) -> List<Line> {
  (kind, first) = (rng.below(5), rng.below(800))
  if kind == 0 { return alike_lines(edit rng, count) }

  parts: List<Text> = match kind {
    1 => ["let ", "x", " = ", "漢字", "return ", "(", ") ", "  ", "total", "e\u{301}"]
    2 => ["       ", "   ", " ", "•"]
    else => ["▁", "▂", "▃", "▄", "▅", "▆", "▇", "█"]
  }

  List.filled_by(count, y => {
    words = List.filled_by(1 + rng.below(width), _ => parts[rng.below(parts.size)]).join("")
    text = if kind == 4 { numbers.line(first + y, 0, width) } else { words }
    Line { text, style: if kind == 3 and rng.below(4) == 0 { blue } else { Style {} } }
  })
}

fn paint_rows(edit frame: Grid, pane: Pane, rows: [Line]) {
  var part = Grid.new(pane.right - pane.left, pane.bottom - pane.top)
  for y in 0..part.height() {
    paint_line(edit part, y, rows[y])
    for x, cell in part.cells(y) {
      frame.write(pane.left + x, pane.top + y, cell.text(), cell.style)
    }
  }
}

fn scroll_at_random(
  edit rng: random.Rng,
  edit before: Grid,
  edit after: Grid,
  left: Size,
  right: Size,
) -> Pane {
  top = rng.below(before.height() - 2) * rng.below(2)
  bottom = before.height() - rng.below(before.height() - top - 1) * rng.below(2)
  count = 1 + rng.below(if rng.below(2) == 0 { bottom - top - 1 } else { min(bottom - top - 1, 3) })
  pane = Pane { left, right, top, bottom, offset: if rng.below(2) == 0 { count } else { -count } }
  rows = random_rows(edit rng, bottom - top + count, right - left)
  paint_rows(edit before, pane, rows[max(-pane.offset, 0)..])
  paint_rows(edit after, pane, rows[max(pane.offset, 0)..])
  pane
}

// Up to two panes scroll side by side, and the text around them may change.
fn panes_case(seed: u32, erases_in_color: Bool, background: Color) -> Case {
  var rng = random.new(seed)
  (width, height) = (8 + rng.below(120), 4 + rng.below(40))
  screen = Pane { left: 0, right: width, top: 0, bottom: height, offset: 0 }
  var before = Grid.new(width, height)
  paint_rows(edit before, screen, random_rows(edit rng, height, width))
  var after = copy before
  if rng.below(3) == 0 {
    paint_rows(edit after, screen, random_rows(edit rng, height, width))
  }

  middle = 2 + rng.below(width - 3)
  var panes: List<Pane> = []
  for (left, right) in [(rng.below(middle - 1), middle), (middle, width)] {
    if rng.below(3) > 0 {
      panes.push(scroll_at_random(edit rng, edit before, edit after, left, right))
    }
  }

  if rng.below(2) == 0 { after.write(rng.below(width), rng.below(height), "changed") }
  (before, after) = (on_background(before, background), on_background(after, background))
  options = Options { erases_in_color, has_left_right_margins: true }
  Case { before, after, moves: :panes(panes), options }
}

// Panes are chosen by estimates too. Two that touch and move alike may be cut up in another way,
// and one may take blank columns from its neighbor.
test "panes that moved are scrolled, wherever they are and however far they went" {
  set_time_limit(120s)
  background = each(Color.default, :rgb(30, 30, 46))
  sizes = List.filled_by(500, seed => panes_case(u32(seed), seed % 2 == 0, background).sizes())
  expect sizes.count(own => not own.are_close()) <= 10
  expect sizes.all(own => own.planned <= own.by_hand + 64 + own.by_hand / 4)
}

const backgrounds = [Color.default, :indexed(4), :indexed(234), :rgb(30, 30, 46)]
const foregrounds = [Color.default, :default, :indexed(2), :rgb(166, 227, 161)]

fn random_colors(edit rng: random.Rng, background: Color) -> Style {
  Style { foreground: foregrounds[rng.below(foregrounds.size)], background }
}

// Fills an area with bars, which all grow or shrink alike or each in its own way. They may have
// labels.
fn paint_bars(edit rng: random.Rng, edit before: Grid, edit after: Grid, area: Pane, theme: Style) {
  (block, style) = match rng.below(4) {
    0 => (" ", Style { background: :indexed(2) })
    1 => ("|", random_colors(edit rng, theme.background))
    2 => ("█", random_colors(edit rng, theme.background))
    else => ("█", theme)
  }

  (room, growth, has_labels) = (area.right - area.left - 8, rng.below(7) - 3, rng.below(2) == 0)
  for y in area.top..area.bottom {
    length = rng.below(room)
    change = if growth == 0 { rng.below(9) - 4 } else { growth }
    before.write(area.left, y, block.repeat(length), style)
    after.write(area.left, y, block.repeat((length + change).clamp(0, room)), style)
    if has_labels {
      before.write(area.right - 7, y, "cpu {y}", theme)
      after.write(area.right - 7, y, "cpu {y}", theme)
    }
  }
}

// Bars change length while a pane scrolls or its rows slide. The bars are on any side of the pane.
fn dashboard_case(seed: u32, is_sideways: Bool, erases_in_color: Bool) -> Case {
  var rng = random.new(seed)
  (width, height) = (50 + rng.below(120), 8 + rng.below(40))
  theme = random_colors(edit rng, backgrounds[rng.below(backgrounds.size)])
  var before = Grid.new(width, height)
  before.fill(0, 0, width, height, Style { background: theme.background })
  if rng.below(2) == 0 { before.fill(0, 0, width, height, theme) }

  var after = copy before
  var pane = Pane { left: 0, right: width, top: 0, bottom: height, offset: 0 }, bars = copy pane
  (column, row) = (20 + rng.below(width - 40), 3 + rng.below(height - 6))
  match rng.below(4) {
    0 => (bars.right, pane.left) = (column, column)
    1 => (pane.right, bars.left) = (column, column)
    2 => (bars.bottom, pane.top) = (row, row)
    else => (pane.bottom, bars.top) = (row, row)
  }

  paint_bars(edit rng, edit before, edit after, bars, theme)

  (columns, rows) = (pane.right - pane.left, pane.bottom - pane.top)
  reach = if rng.below(2) == 0 { 2 } else if is_sideways { columns / 2 } else { rows - 1 }
  distance = (1 + rng.below(reach)) * (2 * rng.below(2) - 1)
  (right, down) = if is_sideways { (distance, 0) } else { (0, distance) }
  longest = 8 + rng.below(2 * columns)
  texts = List.filled_by(
    3 * rows,
    y => numbers.line(37 * y, 0, columns + longest - rng.below(longest / 2)),
  )
  for y in 0..rows {
    before.write(
      pane.left,
      pane.top + y,
      texts[rows + y][columns / 2..].first_bytes(min(longest, columns)),
      theme,
    )
    after.write(
      pane.left,
      pane.top + y,
      texts[rows + y + down][columns / 2 + right..].first_bytes(
        min(longest - right, columns).clamp(0, columns)
      ),
      theme,
    )
  }

  options = Options {
    erases_in_color,
    has_left_right_margins: (not is_sideways and columns < width) or rng.below(4) == 0,
  }

  moves: KnownMoves = if is_sideways {
    own = slides_by_hand(pane.left, pane.right, distance, width)
    :slides(List<List<Shift>>.filled_by(height, y => if pane.top <= y < pane.bottom {
      own
    } else {
      []
    }))
  } else if columns == width {
    :rows(shifts_by_hand(pane.top, pane.bottom, distance, height))
  } else {
    :panes([Pane { ..pane, offset: distance }])
  }

  Case { before, after, moves, options }
}

test "panes and runs are moved on any background, whatever bars change beside them" {
  set_time_limit(120s)
  is_sideways = each(false, true)
  for seed in 0..400 {
    case = dashboard_case(u32(seed), is_sideways, seed % 2 == 0)
    expect (seed, case.sizes().are_close()) == (seed, true)
  }
}

// `diff` is proved to be no longer than this update, which says little unless this one is short.
test "an update by whole rows writes again just what slid or was in a pane" {
  blue_pane = Style { background: :indexed(4) }
  sizes = [
    (numbers.typing("", false), numbers.typing("X", false)),
    (numbers.typing("X", false), numbers.typing("", false)),
    (numbers.labeled_rows(0), numbers.labeled_rows(4)),
    (numbers.two_charts(0), numbers.two_charts(1)),
    (numbers.wide_row(""), numbers.wide_row("a")),
    (numbers.editor(0, 100), numbers.editor(0, 101)),
    (numbers.editor(0, 100, blue_pane), numbers.editor(2, 99, blue_pane)),
  ].list().map(((before, after)) => diff_by_whole_rows(before, after, Options {}).size)

  expect sizes == [66, 67, 1943, 1641, 62, 3756, 3784]
}
