import random
import screendiff { Grid, Options, Screen, Style, diff, redraw }
import ./emulator { Drawing, Drawings }
import ./frames { checked_diff, frame_of }
import ./random_frames {
  busy_frame, change, random_frame, rearrange, slight_chars, unsettled_chars,
}
import ./sessions { Session }

test "only the cell that changed is written" {
  before = frame_of(20, ["first line", "second line"])
  expect checked_diff(before, frame_of(20, ["first line", "second lime"])) == "^[2;10Hm"
}

test "a frame that's painted again in another way sends nothing" {
  var frame = frame_of(6, ["一二三"])
  frame.write(1, 0, "ab")
  expect checked_diff(frame_of(6, [" ab 三"]), frame) == ""
}

test "typing at the cursor sends just the character" {
  var before = frame_of(20, ["> a"]), after = frame_of(20, ["> ab"])
  before.show_cursor(3, 0)
  after.show_cursor(4, 0)
  expect checked_diff(before, after) == "b"
}

test "the screen is cleared when that's shorter" {
  before = frame_of(20, List.filled(20, "some text"[..]))
  var after = Grid.new(20, 20)
  after.write(0, 19, "x")
  expect checked_diff(before, after) == redraw(after).replace("\u{1b}", "^")
}

test "a frame of another size is redrawn" {
  after = Grid.new(each(3, 4), each(1, 5))
  expect diff(Grid.new(3, 2), after) == redraw(after)
}

test "a screen redraws at first, and after it's invalidated" {
  var screen = Screen.new()
  frame = frame_of(5, ["hello"])
  expect screen.update(frame) == redraw(frame)
  expect screen.update(frame) == ""
  screen.invalidate()
  expect screen.update(frame) == redraw(frame)
}

test "a frame that follows one with no cells is redrawn" {
  var screen = Screen.new()
  frame = frame_of(10, ["hello", ""])
  expect screen.update(frame) == redraw(frame) and redraw(frame).size == 42
  expect screen.update(Grid.new(0, 2)) == ""
  expect screen.update(frame) == redraw(frame)
}

test "a cursor is hidden while it's outside the grid" {
  var screen = Screen.new(), frame = frame_of(20, ["Inbox 3", ""])
  frame.show_cursor(2, 1)
  _ = screen.update(frame)
  frame.show_cursor(20, 1)
  expect screen.update(frame) == "\u{1b}[?25l"
  frame.show_cursor(-1, 0)
  expect screen.update(frame) == ""
  frame.show_cursor(2, 1)
  expect screen.update(frame) == "\u{1b}[2;3H\u{1b}[?25h"
}

test "all of a letter's accents are sent, however many it has" {
  frames = [40, 41].map(count => frame_of(20, ["e{"\u{301}".repeat(count)}x", "a row that stays"]))
  output = checked_diff(frames[0], frames[1])
  expect output == "^[He" + "\u{301}".repeat(41) and output.size == 86
}

test "the example in README.md sends just its number and two moves" {
  var screen = Screen.new(), updates = List<Text>()
  for count in 8..=10 {
    var frame = Grid.new(80, 24)
    frame.write(0, 0, "東京 orders:", Style { bold: true, foreground: :indexed(4) })
    frame.write(13, 0, "{count}")
    frame.show_cursor(0, 1)
    updates.push(screen.update(frame))
  }

  expect updates[1..] == ["\u{1b}[1;14H9\r\n", "\u{1b}[1;14H10\r\n"]
}

// Returns every text of the width that's made of these parts.
fn lines_of(width: Int) -> List<Text> {
  if width == 0 { return [""] }
  narrower = lines_of(width - 1)
  var lines = narrower.map(line => "{line} ") + narrower.map(line => "{line}a")
  if width >= 2 { lines.append(lines_of(width - 2).map(line => "{line}漢")) }
  lines
}

test "every short row of narrow and wide characters turns into every other" {
  lines = lines_of(5)
  for old_line in lines {
    for new_line in lines {
      _ = checked_diff(frame_of(5, [old_line]), frame_of(5, [new_line]))
    }
  }
}

test "a terminal follows a run of frames" (
  seed: u32,
  options: Options,
  joins_emoji: Bool,
  has_own_widths: Bool,
) {
  follow_frames(seed, options, joins_emoji, has_own_widths, moves_text: false)
}

test "a terminal follows a run of frames in which text moves" (
  seed: u32,
  options: Options,
  joins_emoji: Bool,
  has_own_widths: Bool,
) {
  follow_frames(seed, options, joins_emoji, has_own_widths, moves_text: true)
}

fn follow_frames(
  seed: u32,
  options: Options,
  joins_emoji: Bool,
  has_own_widths: Bool,
  moves_text: Bool,
) {
  var rng = random.new(seed)
  width = 1 + rng.below(40)
  height = 1 + rng.below(12)
  var frame = random_frame(edit rng, width, height), drawings = Drawings()
  if moves_text { frame = busy_frame(edit rng, width, height) }

  // An emoji that isn't joined may spill into one of these characters, which is then not exact.
  if has_own_widths or not joins_emoji {
    for c in unsettled_chars.chars { drawings[c] = Drawing.all[rng.below(Drawing.all.size)] }

    drawing = [Drawing.dropped, :as_mark, :narrow][rng.below(3)]
    for c in slight_chars.chars { drawings[c] = drawing }
  }

  var session = Session.for_size_of(frame, drawings, joins_emoji, options)
  for _ in 0..20 {
    expect session.show(frame).size <= redraw(frame, options).size
    if moves_text { rearrange(edit rng, edit frame) } else { change(edit rng, edit frame) }
  }
}

test "any text turns into any other" (old_text: Str, new_text: Str, x: u8, style: Style) {
  var frame = frame_of(12, [old_text, "an unchanged"])
  before = copy frame
  frame.write(x % 12, 0, new_text, style)
  _ = checked_diff(before, frame)
}
