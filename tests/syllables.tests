// Syllables of the Indic scripts, which a terminal draws a character at a time.

import screendiff { Grid, Position, Screen }
import unicode
import ./emulator { Emulator }
import ./frames { frame_of }

// Shows the frames in turn on a terminal that places marks as tmux does, and checks that each row
// has all its characters, in order.
fn expect_spelling(frames: [Grid]) {
  var screen = Screen.new(), terminal = Emulator.used(frames[0].width, frames[0].height())
  for frame in frames {
    rows = List.filled_by(frame.height(), y => frame.row_text(y))
    for c in rows.join("").chars {
      if unicode.char_width(c) == 0 { terminal.drawings[c] = :as_mark }
    }

    terminal.feed(screen.update(frame))
    expect terminal.rows.map(row => row.map(spot => spot.text).join("")) == rows
    if frame.cursor is some(cursor) { expect Position { x: terminal.x, y: terminal.y } == cursor }
  }
}

test "a word that ends in the last column is spelled as it was painted" {
  line = each("123456नमस्ते", "1234567नहीं", "12345678క్షే")
  var frame = each(frame_of(10, [line, "top"]), frame_of(10, ["top", line]))
  frame.show_cursor(1, 0)
  expect_spelling([frame])
}
