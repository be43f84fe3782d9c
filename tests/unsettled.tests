// Characters whose width depends on how old the terminal is.

import screendiff { Grid, Position, Style, text_width }
import unicode
import ../src/cell { each_cell, is_guarded }
import ./emulator { Drawing, Drawings, drawn_as }
import ./frames { checked_diff, frame_of }
import ./sessions { shown }
import ./unsettled_chars { every_unsettled_char, unsettled_ranges }

// The widths that tmux 3.3a has.
const tmux_drawings = Drawings.of_pairs([
  ('☰', :narrow),
  ('🩷', :dropped),
  ('🫨', :dropped),
  ('㉈', :wide),
  ('\u{ece}', :dropped),
  ('\u{1171e}', :as_mark),
])

fn painted(take frame: Grid, x: Int, y: Int, text: Str) -> Grid {
  frame.write(x, y, text)
  frame
}

test "a number that follows a menu icon or a recent emoji is updated in place" {
  before = frame_of(20, ["{each("☰", "🩷", "🫨")} Inbox has 3 new", ""])
  terminal = shown([before, painted(before, 13, 0, "4")], tmux_drawings)
  expect terminal.columns(0)[2..=17].join("") == " Inbox has 4 new"
}

test "a number that follows a character that's drawn too wide is updated in place" {
  before = frame_of(20, ["㉈ Inbox has 3 new", ""])
  terminal = shown([before, painted(before, 12, 0, "4")], tmux_drawings)
  expect terminal.columns(0)[2..=16].join("") == "Inbox has 4 new"
}

test "a character that's drawn too wide in the bottom right corner doesn't scroll the screen" {
  terminal = shown([frame_of(10, ["top", "bottom   ㉈"])], tmux_drawings)
  expect terminal.row_text(0).trim_end() == "top"
  expect terminal.row_text(1).starts_with("bottom")
}

test "the cursor is in its place after an emoji that the terminal drops" {
  var before = frame_of(20, ["> ", ""]), after = frame_of(20, ["> 🩷", ""])
  before.show_cursor(2, 0)
  after.show_cursor(4, 0)
  terminal = shown([before, after], tmux_drawings)
  expect Position { x: terminal.x, y: terminal.y } == Position { x: 4, y: 0 }
}

test "nothing is left under an icon that's drawn too narrow" {
  before = frame_of(20, ["abcdef", "a row that stays"])
  terminal = shown([before, painted(before, 2, 0, "☰")], tmux_drawings)
  expect terminal.columns(0)[..6].join("") == "ab☰ ef"
}

test "characters that terminals agree on cost no extra bytes" {
  before = frame_of(20, ["", "a row that stays"])
  expect checked_diff(before, painted(before, 0, 0, "🙂漢é─!")) == "^[H🙂漢é─!"
}

test "every other cell is right, whatever width an unsettled character gets" {
  drawing = each(Drawing.all)
  before = frame_of(12, ["abcdefghijkl", "mnopqrstuvwx"])
  for (first, last) in unsettled_ranges() {
    for c in [first, last] {
      for text in ["{c}", "x{c}", "漢{c}{c}"] {
        var after = painted(before, 1, 0, text)
        after.show_cursor(8, 0)
        _ = shown([before, after, before], drawn_as(drawing, "{c}"))
      }
    }
  }
}

// These are guarded because terminals join them in different ways, or only some hide them. That's
// so of every format character but the non-joiner, which is common in Persian.
fn is_joined_or_hidden(c: Char) -> Bool {
  c is '\u{fe0e}' | '\u{fe0f}' | '🇦'..='🇿' | '🏻'..='🏿'
    or (unicode.category(c) is :spacing_mark | :format and c != '\u{200c}')
}

test "of all the characters, just those that terminals may disagree on are guarded" {
  set_time_limit(120s)
  expect unicode.version == "17.0.0"  // A later one has more to list in unsettled_chars.stet.
  unsettled = every_unsettled_char()
  for code in 0..0x11_0000 {
    c = Char.of(u32(code)) else continue
    must_be_guarded =
      unsettled.has(c) or unicode.category(c) is :unassigned or is_joined_or_hidden(c)

    // U+0D4E holds on to whatever follows it, even a sign that belongs with the next character.
    text = if unicode.char_width(c) > 0 { "{c}" } else { "\u{d4e}{c}\u{301}" }
    each_cell(text, Style {}, cell => {
      if cell.text().contains("{c}") { expect (c, is_guarded(cell)) == (c, must_be_guarded) }
    })
  }
}

test "an unsettled character adds nothing to the cell on its left" {
  left = each("b", "漢", "❤\u{fe0f}", "🇳🇴", "कि", "👍🏽")
  text = each("\u{1171e}", "🩷\u{fe0f}", "🩷\u{200d}🔥")
  before = frame_of(12, ["a{left}", "a row stays"])
  after = painted(before, 1 + text_width(left), 0, text)
  _ = shown([before, after], tmux_drawings)
}

test "an unsettled character in the last column leaves the one before it as it was" {
  before = frame_of(4, ["abcd", "efgh"])
  _ = shown([before, painted(before, 3, 0, each("㉈", "a\u{301}\u{ece}"))], tmux_drawings)
}

test "an emoji that spills halfway into an unsettled character is never half erased" {
  before = frame_of(30, ["some long text ☝🏽🩷 and more!", "a row that stays as it was"])
  var after = copy before
  (x, width) = each((0, 17), (17, 11), (17, 13))
  after.fill(x, 0, width, 1)
  _ = shown([before, after], tmux_drawings, joins_emoji: false)
}

test "a joiner before a character that's dropped doesn't swallow a later one" {
  text = each("👨\u{200d}🩷", "👨\u{200d}🩷\u{200d}🫨", "a\u{200d}\u{ece}")
  _ = shown([frame_of(12, ["{text}!", "x漢y"])], tmux_drawings)
}

test "a part that juts out of an emoji and gets a mark spoils no other cell" {
  frame = frame_of(12, ["a❤\u{fe0f}\u{200d}🔥㉈🩷b"])
  _ = shown([frame], drawn_as(:as_mark, "㉈🩷"), joins_emoji: false)
}

test "what a neighbor put in an unsettled character's columns goes when the neighbor does" {
  (text, x) = each(("👍🏽🩷", 0), ("☰\u{1171e}", 2))
  before = frame_of(30, ["{text} and some long text", "a row that stays as it was"])
  after = painted(before, x, 0, "ab")

  updated = shown([before, after], tmux_drawings, joins_emoji: false)
  redrawn = shown([after], tmux_drawings, joins_emoji: false)
  expect updated.row_text(0) == redrawn.row_text(0)
}
