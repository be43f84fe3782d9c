// Vowel signs in cells of their own, which some terminals add to the cell on the left.

import random
import screendiff { Grid, Screen, Style, diff, redraw }
import ./emulator { Drawing, Emulator }
import ./frames { frame_of }

const signs = "\u{102c}\u{1038}\u{93e}\u{903}"

// Returns a terminal that draws each of the characters in one way.
fn drawing_as(drawing: Drawing, chars: Str, width: Int, height: Int) -> Emulator {
  var terminal = Emulator.used(width, height)
  for c in chars.chars { terminal.drawings[c] = drawing }
  terminal
}

// Shows the frames in turn on a terminal that draws the signs in one way, and returns the
// text in each column of the first row.
fn columns_after(frames: [Grid], drawing: Drawing) -> List<Text> {
  var screen = Screen.new(), terminal = drawing_as(drawing, signs, 20, 1)
  for frame in frames { terminal.feed(screen.update(frame)) }
  terminal.rows[0].map(spot => spot.text + spot.signs)
}

test "Burmese keeps its vowels until they're removed" {
  drawing = each(Drawing.narrow, :as_mark)
  frames = ["ကား ok", "ခား ok", "ခ   ok"].map(line => frame_of(20, [line]))
  for shown, word in ["ကား", "ခား", "ခ"] {
    columns = columns_after(frames[..=shown], drawing)
    expect columns[..3].join("").replace(" ", "") == word
    expect columns[3..].join("").trim_end() == " ok"
  }

  expect columns_after(frames, drawing).join("").trim_end() == "ခ   ok"
}

// A redraw would hide a wrong update, so this row makes one too long to be chosen.
fn with_busy_row(width: Int, line: Str) -> Grid {
  var frame = frame_of(width, [line, ""])
  for x in 0..width {
    frame.write(x, 1, "x", Style { foreground: :rgb(200, 200, u8(x)) })
  }

  frame
}

test "every short row of letters and signs turns into every other" {
  set_time_limit(120s)
  var lines: List<Text> = [""]
  for _ in 0..3 {
    lines =
      lines.flat_map(line => ["က", " ", "漢", "\u{102c}", "\u{1038}"].map(part => line + part))
  }

  frames = lines.map(line => with_busy_row(5, "a{line}"))
  for before in frames {
    var shown = drawing_as(:as_mark, signs, 5, 2)
    shown.feed(redraw(before))
    for after in frames {
      var terminal = copy shown
      terminal.feed(diff(before, after))
      terminal.expect_frame(after)
    }
  }
}

test "a sign stays when the cursor moves on to it" {
  var before = with_busy_row(8, "ab\u{102c}c"), after = copy before
  before.show_cursor(each(0..8), 0)
  after.show_cursor(each(0..8), 0)

  var terminal = drawing_as(:as_mark, signs, 8, 2)
  terminal.feed(redraw(before) + diff(before, after))
  terminal.expect_frame(after)
}

// Signs are half of what's painted, and the rest is whatever may stand beside one.
const pieces: List<Text> = [
  "\u{102c}",
  "\u{102c}",
  "\u{102c}",
  "\u{102c}",
  "\u{1038}",
  "\u{1038}",
  "\u{1038}",
  "\u{1038}",
  "\u{102c}\u{103a}",
  "\u{93e}\u{903}",
  "\u{903}",
  "\u{1171e}",
  "က",
  "a",
  " ",
  "       ",
  "漢",
  "का",
  "\u{ad}",
  "\u{6dd}",
  "🩷",
  "㉈",
  "👍🏽",
  "☺\u{fe0e}",
]

test "signs follow a run of small changes" (seed: u32, joins_emoji: Bool) {
  var rng = random.new(seed), screen = Screen.new()
  width = 2 + rng.below(20)
  var frame = with_busy_row(width, "")
  var terminal = drawing_as(:as_mark, "\u{103a}\u{fe0e}", width, 2)
  terminal.joins_emoji = joins_emoji
  for c in "{signs}\u{ad}\u{6dd}".chars {
    terminal.drawings[c] = if rng.below(3) == 0 { :narrow } else { :as_mark }
  }

  for c in "\u{1171e}🩷㉈".chars {
    terminal.drawings[c] = Drawing.all[rng.below(Drawing.all.size)]
  }

  for _ in 0..60 {
    for _ in 0..=rng.below(3) {
      frame.write(rng.below(width), 0, pieces[rng.below(pieces.size)], Style {
        bold: rng.below(8) == 0,
      })
    }

    frame.show_cursor(rng.below(width + 1), 0)
    terminal.feed(screen.update(frame))
    terminal.expect_frame(frame)
  }
}
