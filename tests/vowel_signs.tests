// Vowel signs in cells of their own, which some terminals add to the cell on the left.

import random
import screendiff { Grid, Style }
import ./emulator { Drawing, drawn_as }
import ./frames { frame_of }
import ./sessions { Session, shown }

const signs = "\u{102c}\u{1038}\u{93e}\u{903}"

test "Burmese keeps its vowels until they're removed" {
  drawings = drawn_as(each(Drawing.narrow, :as_mark), signs)
  frames = ["ကား ok", "ခား ok", "ခ   ok"].map(line => frame_of(20, [line]))
  for last, word in ["ကား", "ခား", "ခ"] {
    columns = shown(frames[..=last], drawings).columns(0)
    expect columns[..3].join("").replace(" ", "") == word
    expect columns[3..].join("").trim_end() == " ok"
  }

  expect shown(frames, drawings).row_text(0).trim_end() == "ခ   ok"
}

// A redraw would hide a wrong update, so this row makes one too long to be chosen.
fn with_busy_row(width: Int, line: Str) -> Grid {
  var frame = frame_of(width, [line, ""])
  for x in 0..width {
    frame.write(x, 1, "x", Style { foreground: :rgb(200, 200, u8(x)) })
  }

  frame
}

test "every short row of letters and signs turns into every other" {
  set_time_limit(120s)
  var lines: List<Text> = [""]
  for _ in 0..3 {
    lines =
      lines.flat_map(line => ["က", " ", "漢", "\u{102c}", "\u{1038}"].map(part => line + part))
  }

  frames = lines.map(line => with_busy_row(5, "a{line}"))
  for before in frames {
    var started = Session.for_size_of(before, drawn_as(:as_mark, signs))
    _ = started.show(before)
    for after in frames {
      var session = copy started
      _ = session.show(after)
    }
  }
}

test "a sign stays when the cursor moves on to it" {
  var before = with_busy_row(8, "ab\u{102c}c"), after = copy before
  before.show_cursor(each(0..8), 0)
  after.show_cursor(each(0..8), 0)
  _ = shown([before, after], drawn_as(:as_mark, signs))
}

// Signs are half of what's painted, and the rest is whatever may stand beside one.
const pieces: List<Text> = [
  "\u{102c}",
  "\u{102c}",
  "\u{102c}",
  "\u{102c}",
  "\u{1038}",
  "\u{1038}",
  "\u{1038}",
  "\u{1038}",
  "\u{102c}\u{103a}",
  "\u{93e}\u{903}",
  "\u{903}",
  "\u{1171e}",
  "က",
  "a",
  " ",
  "       ",
  "漢",
  "का",
  "\u{ad}",
  "\u{6dd}",
  "🩷",
  "㉈",
  "👍🏽",
  "☺\u{fe0e}",
]

test "signs follow a run of small changes" (seed: u32, joins_emoji: Bool) {
  var rng = random.new(seed)
  width = 2 + rng.below(20)
  var frame = with_busy_row(width, "")
  var drawings = drawn_as(:as_mark, "\u{103a}\u{fe0e}")
  for c in "{signs}\u{ad}\u{6dd}".chars {
    drawings[c] = if rng.below(3) == 0 { :narrow } else { :as_mark }
  }

  for c in "\u{1171e}🩷㉈".chars { drawings[c] = Drawing.all[rng.below(Drawing.all.size)] }

  var session = Session.for_size_of(frame, drawings, joins_emoji)
  for _ in 0..60 {
    for _ in 0..=rng.below(3) {
      frame.write(rng.below(width), 0, pieces[rng.below(pieces.size)], Style {
        bold: rng.below(8) == 0,
      })
    }

    frame.show_cursor(rng.below(width + 1), 0)
    _ = session.show(frame)
  }
}
