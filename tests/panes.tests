// Rectangles that scroll by themselves, on a terminal that has left and right margins.

import screendiff { Color, Grid, Options, Style }
import ./frames { checked_size }
import ./lines { editor, line }
import ./random_moves { panes_case }
import ./sessions { Session }

fn size_with_margins(before: Grid, after: Grid) -> Int {
  checked_size(before, after, has_left_right_margins: true)
}

test "one pane scrolls beside another" {
  expect size_with_margins(editor(0, 100), editor(0, 101)) <= 180
}

// The emulator refuses anything about margins that it doesn't have.
test "without the option, a pane costs no more than an update by whole rows" {
  expect checked_size(editor(0, 100), editor(0, 101)) <= 3756
}

test "a pane scrolls although a wide character lies across its side" {
  var before = editor(0, 100), after = editor(0, 101)
  before.write(79, 20, "漢")
  after.write(79, 20, "漢")
  expect size_with_margins(before, after) <= 450
}

test "a pane scrolls although it has a guarded character" {
  var before = editor(0, 100), after = editor(0, 101)
  x = each(90, 80, 158)
  before.write(x, 21, "👍🏽")
  after.write(x, 20, "👍🏽")
  expect size_with_margins(before, after) <= 450
}

test "two panes scroll in opposite directions" {
  blue = Style { background: :indexed(4) }
  expect size_with_margins(editor(0, 100, blue), editor(2, 99, blue)) <= 420
}

test "a redraw mends margins that something else left on" {
  options = Options { erases_in_color: each(false, true), has_left_right_margins: true }
  var session = Session.for_size_of(editor(0, 100), options: options)
  _ = session.show(editor(0, 100))
  session.terminal.feed("\u{1b}[?69h\u{1b}[10;30s")

  session.screen.invalidate()
  for frame in [editor(0, 100), editor(0, 101)] { _ = session.show(frame) }
}

test "a pane scrolls however far it moved" {
  distance = each(-45, -30, -7, 2, 23, 44, 45)
  size = size_with_margins(editor(0, 100), editor(0, 100 + distance))
  expect size <= 88 * distance.abs() + 50
}

// A log of whole rows scrolls above a pane, and a chart rolls beside that.
fn workbench(step: Int) -> Grid {
  var frame = Grid.new(120, 40)
  for y in 0..20 { frame.write(0, y, line(37 * (y + step), 0, 120)) }
  for y in 20..40 {
    frame.write(0, y, line(y, step, 60) + line(41 * (y - step), 0, 60))
  }

  frame
}

test "whole rows, a pane and runs of cells all move in one frame" {
  (from, to) = each((0, 1), (1, 0))

  // A row and a half are new, and twenty rows slide.
  expect size_with_margins(workbench(from), workbench(to)) <= 180 + 20 * 16 + 80
}

// The whole page scrolls, and a list inside it scrolls further.
fn page_with_list(top: Int, list_top: Int) -> Grid {
  var frame = Grid.new(120, 40)
  for y in 0..40 {
    frame.write(0, y, line(37 * (top + y), 0, 120))
    if 10 <= top + y < 30 { frame.write(40, y, line(41 * (list_top + top + y), 0, 40)) }
  }

  frame
}

test "a pane scrolls inside whole rows that scroll too" {
  // One row of the page is new, and three of the list.
  expect size_with_margins(page_with_list(0, 0), page_with_list(1, 3)) <= 120 + 3 * 48 + 80
}

// A chart of smooth waves rolls beside a pane that scrolls.
fn waves(step: Int) -> Grid {
  var frame = Grid.new(160, 30)
  for y in 0..30 {
    for x in 0..80 {
      if y > ((x + step) % 50 - 25).abs() { frame.write(x, y, "█") }
    }

    frame.write(80, y, "│" + line(41 * (y + step), 0, 79))
  }

  frame
}

test "a chart that rolls beside a pane is still slid" {
  expect size_with_margins(waves(0), waves(4)) <= 4 * 88 + 30 * 26 + 40
}

test "a pane of alike rows scrolls beside one that stays" {
  distance = each(1, 3, 11)
  frames = [0, distance].map(first => {
    var frame = editor(0, 0)
    for y in 1..47 {
      frame.write(80, y, line((first + y).to_radix(2, 1).count("1") % 2 * 500, 0, 80))
    }

    frame
  })

  expect size_with_margins(frames[0], frames[1]) <= 88 * distance + 40
}

test "rows that scroll and slide aren't cut up into panes" {
  var before = Grid.new(80, 20), after = Grid.new(80, 20)
  for y in 0..20 {
    before.write(0, y, line(37 * y, 0, 80))
    after.write(
      0,
      y,
      line(37 * (y + 2), 0, 20) + line(37 * (y + 2), if y < 10 { 20 } else { 21 }, 60),
    )
  }

  expect size_with_margins(before, after) <= checked_size(before, after)
}

// Panes are chosen by estimates too. Two that touch and move alike may be cut up in another way,
// and one may take blank columns from its neighbor.
test "panes that moved are scrolled, wherever they are and however far they went" {
  set_time_limit(120s)
  background = each(Color.default, :rgb(30, 30, 46))
  sizes = List.filled_by(500, seed => panes_case(u32(seed), seed % 2 == 0, background).sizes())
  expect sizes.count(own => not own.are_close()) <= 10
  expect sizes.all(own => own.planned <= own.by_hand + 64 + own.by_hand / 4)
}
