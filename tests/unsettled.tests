// Characters whose width depends on how old the terminal is.

import screendiff { Grid, Position, Screen }
import ./emulator { Drawing, Emulator, Spot }
import ./frames { checked_diff, frame_of }

const tmux_drawings =
  Map<Char, Drawing>.of_pairs([('☰', :narrow), ('🩷', :dropped), ('🫨', :dropped), ('㉈', :wide)])

// Shows the frames in turn on a terminal that has tmux 3.3a's widths, and checks each.
fn shown_on_tmux(frames: [Grid]) -> Emulator {
  var screen = Screen.new(), terminal = Emulator.used(frames[0].width, frames[0].height())
  terminal.drawings = tmux_drawings
  for frame in frames {
    terminal.feed(screen.update(frame))
    terminal.expect_frame(frame)
  }

  terminal
}

fn painted(take frame: Grid, x: Int, y: Int, text: Str) -> Grid {
  frame.write(x, y, text)
  frame
}

fn text_of(spots: [Spot]) -> Text { spots.map(spot => spot.text).join("") }

test "a number that follows a menu icon or a recent emoji is updated in place" {
  before = frame_of(20, ["{each("☰", "🩷", "🫨")} Inbox has 3 new", ""])
  terminal = shown_on_tmux([before, painted(before, 13, 0, "4")])
  expect text_of(terminal.rows[0][2..=17]) == " Inbox has 4 new"
}

test "a number that follows a character that's drawn too wide is updated in place" {
  before = frame_of(20, ["㉈ Inbox has 3 new", ""])
  terminal = shown_on_tmux([before, painted(before, 12, 0, "4")])
  expect text_of(terminal.rows[0][2..=16]) == "Inbox has 4 new"
}

test "a character that's drawn too wide in the bottom right corner doesn't scroll the screen" {
  terminal = shown_on_tmux([frame_of(10, ["top", "bottom   ㉈"])])
  expect text_of(terminal.rows[0]).trim_end() == "top"
  expect text_of(terminal.rows[1]).starts_with("bottom")
}

test "the cursor is in its place after an emoji that the terminal drops" {
  var before = frame_of(20, ["> ", ""]), after = frame_of(20, ["> 🩷", ""])
  before.show_cursor(2, 0)
  after.show_cursor(4, 0)
  terminal = shown_on_tmux([before, after])
  expect Position { x: terminal.x, y: terminal.y } == Position { x: 4, y: 0 }
}

test "nothing is left under an icon that's drawn too narrow" {
  before = frame_of(20, ["abcdef", "a row that stays"])
  terminal = shown_on_tmux([before, painted(before, 2, 0, "☰")])
  expect text_of(terminal.rows[0][..6]) == "ab☰ ef"
}

test "characters that terminals agree on cost no extra bytes" {
  before = frame_of(20, ["", "a row that stays"])
  expect checked_diff(before, painted(before, 0, 0, "🙂漢é─!")) == "^[H🙂漢é─!"
}
