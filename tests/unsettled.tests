// Characters whose width depends on how old the terminal is.

import screendiff { Grid, Position, Screen, Style, diff, redraw, text_width }
import unicode
import ../src/cell { each_cell, is_guarded }
import ./emulator { Drawing, Emulator, Spot }
import ./frames { checked_diff, frame_of }
import ./unsettled_chars { every_unsettled_char, unsettled_ranges }

// The widths that tmux 3.3a has.
const tmux_drawings = Map<Char, Drawing>.of_pairs([
  ('☰', :narrow),
  ('🩷', :dropped),
  ('🫨', :dropped),
  ('㉈', :wide),
  ('\u{ece}', :dropped),
  ('\u{1171e}', :as_mark),
])

// Shows the frames in turn, and checks each.
fn shown_with(drawings: Map<Char, Drawing>, frames: [Grid]) -> Emulator {
  var screen = Screen.new(), terminal = Emulator.used(frames[0].width, frames[0].height())
  terminal.drawings = drawings
  for frame in frames {
    terminal.feed(screen.update(frame))
    terminal.expect_frame(frame)
  }

  terminal
}

fn painted(take frame: Grid, x: Int, y: Int, text: Str) -> Grid {
  frame.write(x, y, text)
  frame
}

fn text_of(spots: [Spot]) -> Text { spots.map(spot => spot.text).join("") }

test "a number that follows a menu icon or a recent emoji is updated in place" {
  before = frame_of(20, ["{each("☰", "🩷", "🫨")} Inbox has 3 new", ""])
  terminal = shown_with(tmux_drawings, [before, painted(before, 13, 0, "4")])
  expect text_of(terminal.rows[0][2..=17]) == " Inbox has 4 new"
}

test "a number that follows a character that's drawn too wide is updated in place" {
  before = frame_of(20, ["㉈ Inbox has 3 new", ""])
  terminal = shown_with(tmux_drawings, [before, painted(before, 12, 0, "4")])
  expect text_of(terminal.rows[0][2..=16]) == "Inbox has 4 new"
}

test "a character that's drawn too wide in the bottom right corner doesn't scroll the screen" {
  terminal = shown_with(tmux_drawings, [frame_of(10, ["top", "bottom   ㉈"])])
  expect text_of(terminal.rows[0]).trim_end() == "top"
  expect text_of(terminal.rows[1]).starts_with("bottom")
}

test "the cursor is in its place after an emoji that the terminal drops" {
  var before = frame_of(20, ["> ", ""]), after = frame_of(20, ["> 🩷", ""])
  before.show_cursor(2, 0)
  after.show_cursor(4, 0)
  terminal = shown_with(tmux_drawings, [before, after])
  expect Position { x: terminal.x, y: terminal.y } == Position { x: 4, y: 0 }
}

test "nothing is left under an icon that's drawn too narrow" {
  before = frame_of(20, ["abcdef", "a row that stays"])
  terminal = shown_with(tmux_drawings, [before, painted(before, 2, 0, "☰")])
  expect text_of(terminal.rows[0][..6]) == "ab☰ ef"
}

test "characters that terminals agree on cost no extra bytes" {
  before = frame_of(20, ["", "a row that stays"])
  expect checked_diff(before, painted(before, 0, 0, "🙂漢é─!")) == "^[H🙂漢é─!"
}

test "every other cell is right, whatever width an unsettled character gets" {
  drawing = each(Drawing.all)
  before = frame_of(12, ["abcdefghijkl", "mnopqrstuvwx"])
  for (first, last) in unsettled_ranges() {
    for c in [first, last] {
      for text in ["{c}", "x{c}", "漢{c}{c}"] {
        var after = painted(before, 1, 0, text)
        after.show_cursor(8, 0)
        _ = shown_with(Map.of_pairs([(c, drawing)]), [before, after, before])
      }
    }
  }
}

// These are guarded because terminals join them in different ways, or only some hide them. That's
// so of every format character but the non-joiner, which is common in Persian.
fn is_joined_or_hidden(c: Char) -> Bool {
  c is '\u{fe0e}' | '\u{fe0f}' | '🇦'..='🇿' | '🏻'..='🏿'
    or (unicode.category(c) is :spacing_mark | :format and c != '\u{200c}')
}

test "of all the characters, just those that terminals may disagree on are guarded" {
  set_time_limit(120s)
  expect unicode.version == "17.0.0"  // A later one has more to list in unsettled_chars.stet.
  unsettled = every_unsettled_char()
  for code in 0..0x11_0000 {
    c = Char.of(u32(code)) else continue
    must_be_guarded =
      unsettled.has(c) or unicode.category(c) is :unassigned or is_joined_or_hidden(c)

    // U+0D4E holds on to whatever follows it, even a sign that belongs with the next character.
    text = if unicode.char_width(c) > 0 { "{c}" } else { "\u{d4e}{c}\u{301}" }
    each_cell(text, Style {}, cell => {
      if cell.text().contains("{c}") { expect (c, is_guarded(cell)) == (c, must_be_guarded) }
    })
  }
}

test "an unsettled character adds nothing to the cell on its left" {
  left = each("b", "漢", "❤\u{fe0f}", "🇳🇴", "कि", "👍🏽")
  text = each("\u{1171e}", "🩷\u{fe0f}", "🩷\u{200d}🔥")
  before = frame_of(12, ["a{left}", "a row stays"])
  after = painted(before, 1 + text_width(left), 0, text)
  _ = shown_with(tmux_drawings, [before, after])
}

test "an unsettled character in the last column leaves the one before it as it was" {
  before = frame_of(4, ["abcd", "efgh"])
  _ = shown_with(tmux_drawings, [before, painted(before, 3, 0, each("㉈", "a\u{301}\u{ece}"))])
}

test "an emoji that spills halfway into an unsettled character is never half erased" {
  before = frame_of(30, ["some long text ☝🏽🩷 and more!", "a row that stays as it was"])
  var after = copy before
  (x, width) = each((0, 17), (17, 11), (17, 13))
  after.fill(x, 0, width, 1)

  var terminal = Emulator.used(30, 2)
  (terminal.drawings, terminal.joins_emoji) = (tmux_drawings, false)
  terminal.feed(redraw(before) + diff(before, after))
  terminal.expect_frame(after)
}

test "a joiner before a character that's dropped doesn't swallow a later one" {
  text = each("👨\u{200d}🩷", "👨\u{200d}🩷\u{200d}🫨", "a\u{200d}\u{ece}")
  _ = shown_with(tmux_drawings, [frame_of(12, ["{text}!", "x漢y"])])
}

test "a part that juts out of an emoji and gets a mark spoils no other cell" {
  frame = frame_of(12, ["a❤\u{fe0f}\u{200d}🔥㉈🩷b"])
  var terminal = Emulator.used(12, 1)
  (terminal.drawings, terminal.joins_emoji) =
    (Map.of_pairs([('㉈', :as_mark), ('🩷', :as_mark)]), false)
  terminal.feed(redraw(frame))
  terminal.expect_frame(frame)
}

test "what a neighbor put in an unsettled character's columns goes when the neighbor does" {
  (text, x) = each(("👍🏽🩷", 0), ("☰\u{1171e}", 2))
  before = frame_of(30, ["{text} and some long text", "a row that stays as it was"])
  after = painted(before, x, 0, "ab")

  var updated = Emulator.used(30, 2)
  (updated.drawings, updated.joins_emoji) = (tmux_drawings, false)
  var redrawn = copy updated
  updated.feed(redraw(before) + diff(before, after))
  redrawn.feed(redraw(after))
  expect text_of(updated.rows[0]) == text_of(redrawn.rows[0])
}
