// Makes pairs of frames at random, between which something moved in a known way.

import random
import screendiff { Color, Grid, Options }
import ../src/pane { Pane }
import ../src/shift { Shift }
import ./by_hand { Case, shifts_by_hand, slides_by_hand }
import ./random_frames { scroll }
import ./random_text {
  Area, Line, alike_lines, list_lines, on_background, paint_line, paint_rows, random_cells,
  random_rows,
}

// A band of alike rows moves, perhaps above a status line that changes.
pub fn band_case(seed: u32, has_status: Bool, options: Options) -> Case {
  var rng = random.new(seed)
  height = 4 + rng.below(80)
  log = alike_lines(edit rng, 2 * height)
  var before = Grid.new(30, height)
  for y in 0..height { paint_line(edit before, y, log[y]) }

  // The rows that the band leaves are blank, or have more of the log, or are new.
  top = rng.below(height - 2)
  bottom = top + 2 + rng.below(height - top - 1 - Int(has_status))
  count = 1 + rng.below(if rng.below(2) == 0 { bottom - top - 1 } else { min(bottom - top - 1, 5) })
  distance = if rng.below(2) == 0 { count } else { -count }
  var after = copy before
  scroll(edit after, top, bottom, distance)
  filling = rng.below(3)
  for at in 0..count {
    y = at + if distance > 0 { bottom - count } else { top }
    if filling == 1 { paint_line(edit after, y, log[bottom + at]) }
    if filling == 2 {
      paint_line(edit after, y, Line { text: "new line {rng.below(1000)}" })
    }
  }

  if has_status {
    paint_line(edit after, height - 1, Line { text: "line {distance}" })
  }

  Case { before, after, moves: :rows(shifts_by_hand(top, bottom, distance, height)), options }
}

// A list loses rows, gains rows or both. It may have a title above it and a status line below.
pub fn list_case(seed: u32, height: Size, options: Options) -> Case {
  require height >= 4

  var rng = random.new(seed)
  (width, top, bottom) = (30 + rng.below(60), rng.below(2), height - rng.below(2))
  (removals, additions) = [(1, 0), (0, 1), (1, 1)][rng.below(3)]
  (rarity, most) = (2 + rng.below(6), 1 + rng.below(3))
  items = list_lines(edit rng, 3 * height, width)
  var before = Grid.new(width, height), after = Grid.new(width, height)
  for y in 0..height { paint_line(edit before, y, items[y]) }
  for y in 0..top { paint_line(edit after, y, items[y]) }

  var deletions = List<Shift>(), insertions = List<Shift>(), source = top, y = top, kept = top
  while source < bottom and y < bottom {
    removed = min(removals * Int(rng.below(rarity) == 0) * (1 + rng.below(most)), bottom - source)
    added = min(additions * Int(rng.below(rarity) == 0) * (1 + rng.below(most)), bottom - y)
    if removed > 0 {
      deletions.push(Shift { kind: :delete, at: kept, count: removed })
    }

    if added > 0 {
      insertions.push(Shift { kind: :insert, at: y, count: added })
    }

    for row in y..y + added { paint_line(edit after, row, items[height + row]) }
    (source, y) = (source + removed, y + added)
    if source < bottom and y < bottom {
      paint_line(edit after, y, items[source])
      (source, y, kept) = (source + 1, y + 1, kept + 1)
    }
  }

  if source < bottom {
    deletions.push(Shift { kind: :delete, at: kept, count: bottom - source })
  }

  if y < bottom < height {
    insertions.push(Shift { kind: :insert, at: y, count: bottom - y })
  }

  if bottom < height {
    paint_line(edit after, bottom, Line { text: "{kept} shown" })
  }

  Case { before, after, moves: :rows(deletions + insertions), options }
}

// A run of cells moves sideways, and another cell may change.
pub fn run_case(seed: u32, options: Options, background: Color) -> Case {
  var rng = random.new(seed)
  width = 8 + rng.below(240)
  cells = random_cells(edit rng, 2 * width)
  var before = Grid.new(width, 1)
  for x in 0..width { before.write(x, 0, cells[x].text, cells[x].style) }

  left = rng.below(width - 2) * rng.below(2)
  right = width - rng.below(width - left - 1) * rng.below(2)
  count = 1 + rng.below(if rng.below(2) == 0 { right - left - 1 } else { min(right - left - 1, 5) })
  distance = if rng.below(2) == 0 { count } else { -count }
  var after = copy before
  for x in left..right {
    cell = cells[if left <= x + distance < right { x + distance } else { width + x }]
    after.write(x, 0, cell.text, cell.style)
  }

  if rng.below(2) == 0 { after.write(rng.below(width), 0, "!") }
  (before, after) = (on_background(before, background), on_background(after, background))
  Case { before, after, moves: :slides([slides_by_hand(left, right, distance, width)]), options }
}

// Up to two panes scroll side by side, and the text around them may change.
pub fn panes_case(seed: u32, erases_in_color: Bool, background: Color) -> Case {
  var rng = random.new(seed)
  (width, height) = (8 + rng.below(120), 4 + rng.below(40))
  var before = Grid.new(width, height)
  screen = Area.of(before)
  paint_rows(edit before, screen, random_rows(edit rng, height, width))
  var after = copy before
  if rng.below(3) == 0 {
    paint_rows(edit after, screen, random_rows(edit rng, height, width))
  }

  middle = 2 + rng.below(width - 3)
  var panes: List<Pane> = []
  for (left, right) in [(rng.below(middle - 1), middle), (middle, width)] {
    if rng.below(3) > 0 {
      panes.push(scroll_at_random(edit rng, edit before, edit after, left, right))
    }
  }

  if rng.below(2) == 0 { after.write(rng.below(width), rng.below(height), "changed") }
  (before, after) = (on_background(before, background), on_background(after, background))
  options = Options { erases_in_color, has_left_right_margins: true }
  Case { before, after, moves: :panes(panes), options }
}

// Paints a pane between two columns in both frames, and returns it.
fn scroll_at_random(
  edit rng: random.Rng,
  edit before: Grid,
  edit after: Grid,
  left: Size,
  right: Size,
) -> Pane {
  top = rng.below(before.height() - 2) * rng.below(2)
  bottom = before.height() - rng.below(before.height() - top - 1) * rng.below(2)
  count = 1 + rng.below(if rng.below(2) == 0 { bottom - top - 1 } else { min(bottom - top - 1, 3) })
  offset = if rng.below(2) == 0 { count } else { -count }
  area = Area { left, right, top, bottom }
  rows = random_rows(edit rng, bottom - top + count, right - left)
  paint_rows(edit before, area, rows[max(-offset, 0)..])
  paint_rows(edit after, area, rows[max(offset, 0)..])
  area.scrolled_by(offset)
}
