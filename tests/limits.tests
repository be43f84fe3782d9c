// Frames that go past a limit of the search for moves. They're still shown exactly.

import screendiff { Grid, Options }
import ./frames { checked_diff, checked_size }
import ./lines { line, list }

// Each of six runs is moved left by a distance of its own at every step.
fn six_runs(step: Int) -> Grid {
  var frame = Grid.new(240, 1)
  for k in 0..6 { frame.write(40 * k, 0, line(37 * k, step * (k + 1), 40)) }
  frame
}

test "some runs are slid when a row has more than four distances" {
  expect checked_size(six_runs(0), six_runs(1)) <= 139
}

// Each of forty panes rises by one, two or three rows at every step.
fn forty_panes(step: Int) -> Grid {
  var frame = Grid.new(240, 70)
  for k in 0..40 {
    for y in 0..13 {
      text = line(37 * (20 * k + y + step * (1 + k % 3)), 0, 28)
      frame.write(30 * (k % 8), 14 * (k / 8) + y, text)
    }
  }

  frame
}

test "32 panes scroll when more than that moved" {
  options = Options { erases_in_color: each(false, true), has_left_right_margins: true }
  output = checked_diff(forty_panes(0), forty_panes(1), options)
  expect output.count("S") + output.count("T") == 32 and output.size <= 6160
}

test "a tall list is filtered although half of its rows are alike" {
  rows = List.filled_by(600, y => y)
  frames = [rows, rows.filter(y => y % 5 != 4)].map(kept => {
    list(40, 600, kept.map(y => if y % 2 == 1 { 37 * y } else { 0 }), 36)
  })

  expect checked_size(frames[0], frames[1]) <= 840
}

// The text moves up a row and left a column at every step.
fn panned(step: Int) -> Grid {
  var frame = Grid.new(80, 24)
  for y in 0..24 { frame.write(0, y, line(37 * (y + step), step, 80)) }
  frame
}

test "text that moves both up and left may be written again" {
  expect checked_size(panned(0), panned(1)) <= 1960
}
