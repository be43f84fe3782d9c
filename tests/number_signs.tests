// The Arabic signs that go before a number. Unicode gives them no columns, but tmux draws them.

import screendiff { diff, redraw, text_width }
import ./emulator { Drawing, Emulator }
import ./frames { frame_of }

test "a sign before a number has a column, and moves no other cell" {
  before = frame_of(20, ["a \u{6dd}12 b"])
  expect text_width("a \u{6dd}12 b") == 7 and before.cells(0)[2].text() == "\u{6dd}"
  var after = copy before
  after.write(6, 0, "c")

  drawing = each(Drawing.narrow, :as_mark, :dropped)
  var terminal = Emulator.used(20, 1)
  terminal.drawings['\u{6dd}'] = drawing
  terminal.feed(redraw(before) + diff(before, after))
  terminal.expect_frame(after)
  sign = if drawing is :narrow { "\u{6dd}" } else { " " }
  expect terminal.rows[0][..7].map(spot => spot.text) == ["a", " ", sign, "1", "2", " ", "c"]
}
