// The Arabic signs that go before a number. Unicode gives them no columns, but tmux draws them.

import screendiff { text_width }
import unicode
import ./emulator { Drawing, drawn_as, number_signs }
import ./frames { frame_of }
import ./sessions { shown }

test "a sign before a number has a column, and moves no other cell" {
  before = frame_of(20, ["a \u{6dd}12 b"])
  expect text_width("a \u{6dd}12 b") == 7 and before.cells(0)[2].text() == "\u{6dd}"
  var after = copy before
  after.write(6, 0, "c")

  drawing = each(Drawing.narrow, :as_mark, :dropped)
  terminal = shown([before, after], drawn_as(drawing, "\u{6dd}"))
  sign = if drawing is :narrow { "\u{6dd}" } else { " " }
  expect terminal.columns(0)[..7] == ["a", " ", sign, "1", "2", " ", "c"]
}

// These are marks, the letters that end a Korean syllable, what Unicode says isn't drawn, and the
// controls for annotations and hieroglyphs.
fn has_no_shape_alone(c: Char) -> Bool {
  unicode.category(c) is :nonspacing_mark | :enclosing_mark
    or c is '\u{1160}'..='\u{11ff}' | '\u{d7b0}'..='\u{d7ff}'
    or unicode.is_default_ignorable(c)
    or c is '\u{fff9}'..='\u{fffb}' | '\u{13430}'..='\u{1343f}'
}

test "no character that has a shape of its own is left out" {
  set_time_limit(120s)
  for code in 0..0x11_0000 {
    c = Char.of(u32(code)) else continue
    if text_width("{c}") == 0 { expect (c, has_no_shape_alone(c)) == (c, true) }
  }
}

test "each sign is a cell of its own, whatever stands beside it" {
  parts = ["", "1", "漢", "\u{301}", "\u{93f}", "\u{d4e}", "👍", "🏽", "🇳", "\u{200d}", "\u{600}"]
  for sign in number_signs.chars {
    for left in parts {
      for right in parts {
        text = "{left}{sign}{right}"
        var in_pieces = frame_of(6, [left])
        x = text_width(left)
        in_pieces.write(x, 0, "{sign}")
        in_pieces.write(x + 1, 0, right)
        expect frame_of(6, [text]) == in_pieces and text_width(text) == x + 1 + text_width(right)
        expect in_pieces.cells(0)[x].text() == "{sign}" and in_pieces.cells(0)[x].width == 1
      }
    }
  }
}
