import screendiff { Grid, Options, Style, redraw }
import ./emulator { drawn_as }
import ./frames { frame_of }
import ./sessions { Session, shown }

test "a redraw clears the screen and writes what isn't blank" {
  var frame = Grid.new(20, 3)
  frame.write(10, 2, "a漢", Style { bold: true })
  expect redraw(frame).replace("\u{1b}", "^")
    == "\u{18}^\\^[m^[r^[?7h^[4l^(B\u{f}\u{200c}^[H^[J^[3;11H^[1ma漢^[m^[?25l"
  _ = shown([frame])
}

test "a grid with no cells needs no output" {
  expect redraw(Grid.new(0, 3)) == "" and redraw(Grid.new(3, 0)) == ""
}

test "any text is shown, and none of it is obeyed" (text: Str, x: i8, style: Style) {
  var frame = Grid.new(12, 2)
  frame.write(x % 12, 0, text, style)
  frame.write(0, 1, "\u{1b}[2J\u{9b}H\n\u{7}")
  frame.show_cursor(x, 1)
  _ = shown([frame])
}

test "any style can follow any other" (first: Style, second: Style) {
  var frame = Grid.new(2, 1)
  frame.write(0, 0, "a", first)
  frame.write(1, 0, "b", second)
  _ = shown([frame])
}

fn with_attributes(style: Style, bits: Int) -> Style {
  Style {
    ..style,
    bold: (bits & 1) != 0,
    dim: (bits & 2) != 0,
    italic: (bits & 4) != 0,
    underline: (bits & 8) != 0,
    inverse: (bits & 16) != 0,
    strikethrough: (bits & 32) != 0,
  }
}

test "each set of attributes can follow each other" {
  colors = Style { foreground: :rgb(1, 2, 3), background: :rgb(4, 5, 6) }
  first_colors = each(Style {}, colors)
  var frame = Grid.new(128, 64)
  for y in 0..64 {
    for pair in 0..64 {
      frame.write(2 * pair, y, "a", with_attributes(first_colors, y))
      frame.write(2 * pair + 1, y, "b", with_attributes(colors, pair))
    }
  }

  _ = shown([frame])
}

test "each indexed color is shown" {
  var frame = Grid.new(256, 1)
  for x in 0..256 {
    frame.write(x, 0, "a", Style { foreground: :indexed(u8(x)), background: :indexed(u8(255 - x)) })
  }

  _ = shown([frame])
}

// Wrapping is turned off around an emoji at the right edge. While it's off, tmux adds an accent in
// the last column to the letter before.
test "a redraw after output was lost puts an accent on its own letter" {
  frame = frame_of(6, ["abcd👍🏽"])
  var session = Session.for_size_of(frame, drawn_as(:as_mark, "\u{301}"))
  (delivered, _) = session.screen.update(frame).cut_text("👍🏽")
  session.terminal.feed(delivered)

  session.screen.invalidate()
  _ = session.show(frame_of(6, ["a cafe\u{301}"]))
  expect session.terminal.row_text(0) == "a cafe\u{301}"
}

test "a redraw mends a terminal that was left inserting, or in another character set" {
  frame = frame_of(20, ["Inbox has 3 new", ""])
  var session = Session.for_size_of(frame)
  _ = session.show(frame)
  session.terminal.feed(each("\u{1b}[4h", "\u{1b}(0", "\u{1b})0\u{e}"))

  session.screen.invalidate()
  _ = session.show(frame)
  _ = session.show(frame_of(20, ["Inbox has 4 new", ""]))
  expect session.terminal.row_text(0) == "Inbox has 4 new     "
}

test "a redraw turns left and right margins off, if it's told that there are any" {
  options = Options { has_left_right_margins: true }
  frame = frame_of(20, ["Inbox has 3 new", ""])
  var session = Session.for_size_of(frame, options: options)
  session.terminal.feed("\u{1b}[?69h\u{1b}[5;10s")
  _ = session.show(frame)
  expect redraw(frame, options).replace("\u{1b}[?69l", "") == redraw(frame)
}
