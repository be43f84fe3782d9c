// Text that moves sideways within its row.

import screendiff { Color, Grid, Options, Style }
import ./frames { checked_diff, checked_size, frame_of }
import ./lines { indented, labeled_rows, line, two_charts, typing, wide_row }
import ./random_moves { run_case }

test "typing or deleting in mid-line moves the rest of the line" {
  (before, after) = (typing("", false), typing("X", false))
  expect checked_diff(before, after) == "^[@X" and checked_diff(after, before) == "\u{8}^[P"
  expect checked_size(before, after) <= 12 and checked_size(after, before) <= 12
}

test "typing leaves the pane on the right where it is" {
  expect checked_size(typing("", true), typing("X", true)) <= 30
}

test "rows scroll sideways beside their labels" {
  (from, to) = each((0, 4), (4, 0))
  expect checked_size(labeled_rows(from), labeled_rows(to)) <= 600
}

test "charts roll on both sides of a border" {
  expect checked_size(two_charts(0), two_charts(1)) <= 450
}

test "a wide character that's pushed halfway off the edge is gone" {
  expect wide_row("a").row_text(0).ends_with("八九 ")
  expect checked_size(wide_row(""), wide_row("a")) <= 30
}

test "an insert that's wider than what it pushes along is made in two" {
  expect checked_size(indented(0), indented(50)) <= 13
  expect checked_diff(indented(0), indented(50)) == "^[H^[40@^[10@"
}

test "two runs in a row move in opposite directions, and a cell between them changes" {
  before = frame_of(100, [line(0, 3, 45) + " off " + line(70, 3, 50)])
  after = frame_of(100, [line(0, 5, 45) + " on  " + line(70, 0, 50)])
  expect checked_size(before, after) <= 50
}

test "a run only counts as moved if its styles moved with it" {
  var before = Grid.new(40, 1), after = Grid.new(40, 1)
  before.write(0, 0, line(0, 0, 30))
  after.write(1, 0, line(0, 0, 30), Style { bold: true })
  expect not checked_diff(before, after).contains("@")
}

test "a guarded character only keeps what's on its left from moving" {
  guarded = each("👍🏽", "☰", "\u{102c}", "\u{ad}")
  rows = ["", "X"].map(typed => {
    frame_of(80, [
      typed + line(0, 0, 30) + guarded,
      "a" + guarded + typed + line(1, 0, 70),
      typed + line(2, 0, 70),
    ])
  })

  expect checked_diff(rows[0], rows[1]).count("^[@X") == 2
}

// Two logs scroll by different amounts, above and between some charts that roll.
fn dashboard(step: Int) -> Grid {
  var frame = Grid.new(80, 30)
  for y in 0..30 {
    text = match y {
      0..=9 => line(37 * (y + step), 0, 80)
      15..=24 => line(41 * (y + 2 * step), 0, 80)
      else => line(y, step, 80)
    }

    frame.write(0, y, text)
  }

  frame
}

test "a scroll of whole rows doesn't carry off the rows that slide" {
  (from, to) = each((0, 1), (1, 0))

  // Three rows are new, and ten slide.
  expect checked_size(dashboard(from), dashboard(to)) <= 3 * 82 + 10 * 12 + 40
}

test "a row is scrolled and typed into in one frame" {
  before = frame_of(80, List.filled_by(10, y => line(37 * y, 0, 70)).map(text => text[..]))
  var after = Grid.new(80, 10)
  for y in 0..9 {
    after.write(
      0,
      y,
      line(37 * (y + 1), 0, 10) + (if y == 4 { "X" } else { "" }) + line(37 * (y + 1), 10, 60),
    )
  }

  expect checked_diff(before, after) == "^[10H\n^[5;11H^[@X"
}

test "rows are slid if that's shorter than a scroll that would show the same" {
  left = each(0, 20)
  frames = [0, 12].map(step => {
    var frame = Grid.new(100, 24)
    for y in 0..24 {
      frame.write(0, y, line(37 * y, 0, left))
      frame.write(left, y, line(0, step + y, 100))
    }

    frame
  })

  expect checked_size(frames[0], frames[1], has_left_right_margins: each(false, true)) <= 24 * 30
}

// Diagonal stripes of seven colors, whose letters repeat every six columns.
fn stripes(distance_at: fn(Int) -> Int) -> Grid {
  var frame = Grid.new(240, 6)
  for y in 0..6 {
    for x in 0..240 {
      along = 42 + x + distance_at(x)
      style = Style { background: :indexed(u8((along + y + 4) % 7)) }
      frame.write(x, y, ["a", "b"][(along / 3 + y / 2) % 2], style)
    }
  }

  frame
}

test "parts of a repeating pattern slide by the nearest distances that fit" {
  // Each row has six slides and six new cells.
  expect checked_size(stripes(_ => 0), stripes(x => x / 40 % 5 - 2)) <= 6 * 100
}

// Slides are chosen by estimates, and about one random run in 18,000 comes out longer than this.
test "a run that moved is slid, however far it went and however alike its cells are" {
  set_time_limit(120s)
  background = each(Color.default, :rgb(30, 30, 46))
  for seed in 0..2000 {
    case = run_case(u32(seed), Options { erases_in_color: seed % 2 == 0 }, background)
    expect (seed, case.sizes().are_close()) == (seed, true)
  }
}
