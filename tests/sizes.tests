// An update that always redrew the screen would be exact too, so these check that output is short.

import random
import screendiff { Grid, Options, Style, redraw }
import ../src/cell { is_guarded }
import ./frames { checked_diff }
import ./plain_style { style_codes }
import ./random_frames { random_frame, scroll }
import ./titled_frames { titled }

// The way that a program would redraw without this package.
fn plain_redraw(frame: Grid, options: Options) -> Text {
  margins = if options.has_left_right_margins { "^[?69l" } else { "" }
  var out = "\u{18}^\\^[m^[r{margins}^[?7h^[4l^(B\u{f}\u{200c}^[H^[J", pen = Style {}
  for y in 0..frame.height() {
    if y > 0 { out.add("\r\n") }
    for cell in frame.cells(y) {
      if cell.style != pen {
        pen = cell.style
        out.add("^[{style_codes(pen)}m")
      }

      out.add(cell.text())
    }
  }

  if pen != Style {} { out.add("^[m") }
  if frame.title is some(title) { out.add("^]2;{title}\u{7}") }
  out + if frame.cursor is some(at) { "^[{at.y + 1};{at.x + 1}H^[?25h" } else { "^[?25l" }
}

// Guarding a character takes extra bytes, which a plain redraw doesn't spend.
fn without_guarded(take frame: Grid) -> Grid {
  for y in 0..frame.height() {
    for x, cell in copy frame.cells(y) {
      if is_guarded(cell) { frame.write(x, y, "#".repeat(cell.width), cell.style) }
    }
  }

  frame
}

test "a redraw is no longer than writing every cell" (seed: u32, title: Text?, options: Options) {
  var rng = random.new(seed)
  width = 1 + rng.below(40)
  height = 1 + rng.below(12)
  frame = titled(without_guarded(random_frame(edit rng, width, height)), title)
  expect redraw(frame, options).size <= plain_redraw(frame, options).size
}

test "any region that scrolls costs a few bytes, however much text it holds" {
  var before = Grid.new(40, 9), rng = random.new(1)
  for y in 0..9 {
    for x in 0..40 by 4 { before.write(x, y, "{rng.below(10_000).zero_pad(4)}") }
  }

  for top in 0..9 {
    for bottom in top + 2..=9 {
      for distance in top - bottom + 1..bottom - top {
        var after = copy before
        scroll(edit after, top, bottom, distance)

        // That's two moves and two shifts, of four bytes each.
        expect checked_diff(before, after).size <= 16
      }
    }
  }
}
