// Syllables of the Indic scripts, which a terminal draws a character at a time.

import screendiff { Grid, text_width }
import unicode
import ./emulator { drawn_as }
import ./frames { frame_of }
import ./sessions { Session, shown }
import ./unsettled_chars { every_unsettled_char }

// Shows the frames in turn on a terminal that places marks as tmux does, and checks that each row
// has all its characters, in order.
fn expect_spelling(frames: [Grid]) {
  var session = Session.for_size_of(frames[0])
  for frame in frames {
    rows = List.filled_by(frame.height(), y => frame.row_text(y))
    for c in rows.join("").chars {
      if unicode.char_width(c) == 0 { session.terminal.drawings[c] = :as_mark }
    }

    _ = session.show(frame)
    expect List.filled_by(frame.height(), y => session.terminal.row_text(y)) == rows
  }
}

test "a word that ends in the last column is spelled as it was painted" {
  line = each("123456नमस्ते", "1234567नहीं", "12345678క్షే")
  var frame = each(frame_of(10, [line, "top"]), frame_of(10, ["top", line]))
  frame.show_cursor(1, 0)
  expect_spelling([frame])
}

// Returns the letters, signs and accents of each script that has vowel signs or a vowel like them.
// Any that's unsettled is left out.
fn alphabets() -> List<List<Char>> {
  unsettled = every_unsettled_char()
  var scripts = Map<unicode.Script, List<Char>>()
  for code in 0..0x2_0000 {
    c = Char.of(u32(code)) else continue
    is_part = unicode.is_letter(c) or unicode.category(c) is :spacing_mark | :nonspacing_mark
    if is_part and not unsettled.has(c) { scripts.get_or_insert(unicode.script(c), []).push(c) }
  }

  scripts
    .filter((script, chars) => {
      script is :thai | :lao or (script is not :common and chars.any(is_narrow_sign))
    })
    .values()
}

fn is_narrow_sign(c: Char) -> Bool {
  unicode.category(c) is :spacing_mark and unicode.char_width(c) == 1
}

test "any letter or sign of any such script is spelled in a syllable, wherever that stands" {
  set_time_limit(120s)
  for chars in alphabets() {
    letter = chars.first_where(unicode.is_letter) else panic("a script has letters")
    marks = chars.filter(c => unicode.char_width(c) == 0)
    accent = marks.last() else '\u{301}'

    // A mark that joins two letters makes them one syllable.
    words = chars.map(c => "{letter}{c}{accent}")
      + marks.map(mark => "{letter}{mark}{letter}{accent}")
      + marks.map(mark => "{letter}{mark}\u{200d}{letter}{accent}")
    for word in words {
      lines = List.filled_by(3, x => "{"abcde"[..3 - x + 2 - text_width(word)]}{word}")
      expect_spelling(lines.map(line => frame_of(5, [line, line])))
    }
  }
}

test "a syllable doesn't get the marks of a guarded character in the last column" {
  syllable = each("कि", "स्ते", "हीं")
  frame = frame_of(4, ["a{syllable}{each("☺\u{fe0e}", "✓\u{fe0f}")}"])
  terminal = shown([frame], drawn_as(:as_mark, "\u{fe0e}\u{fe0f}"))
  expect terminal.columns(0)[1..3].join("") == syllable
}
