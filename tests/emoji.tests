// Characters whose width terminals disagree about.

import screendiff { text_width }
import ./emulator { drawn_as }
import ./frames { checked_diff, frame_of }
import ./sessions { shown }

const heart = "❤\u{fe0f}"
const family = "👨\u{200d}👩\u{200d}👧"

fn painted_at(x: Int, text: Str) -> Text {
  before = frame_of(12, ["abcdefghijkl", "a row stays"])
  var after = copy before
  after.write(x, 0, text)
  _ = checked_diff(before, after, joins_emoji: false)
  checked_diff(before, after)
}

test painted_at {
  0, "🙂!"      => "^[H🙂!"
  0, "{heart}!" => "^[H  \r{heart}^[3G!"
  0, family     => "^[H  \r{family}^[3Gcdef"
  10, family    => "^[1;11H  ^[11G^[?7l{family}^[?7h"
}

test "parts that were painted in separate cells aren't joined" {
  (first, second) = each(("👍", "🏽"), ("🇳", "🇴"))
  before = frame_of(12, ["", "a row stays"])
  var after = copy before
  after.write(0, 0, first)
  after.write(text_width(first), 0, "{second}!")
  expect not checked_diff(before, after).contains("{first}{second}")
}

test "the cursor isn't trusted after a soft hyphen or an unassigned character" {
  odd = each("\u{ad}", "\u{378}")
  expect painted_at(0, "{odd}!") == "^[H \r{odd}^[2G!"
}

test "a joiner at the end of a cell isn't sent" {
  before = frame_of(12, ["", "a row stays"])
  var after = copy before
  after.write(0, 0, "👨\u{200d}")
  after.write(2, 0, "👩")
  expect checked_diff(before, after) == "^[H👨👩"
}

// While wrapping is off, tmux adds a mark in the last column to the cell before.
test "a mark in the last column doesn't stay on the cell before it" {
  before = frame_of(6, [each("abcde", "abc漢"), "stays"])
  var after = copy before
  after.write(5, 0, each("☺\u{fe0e}", "✓\u{fe0f}", "\u{93f}\u{902}"))
  _ = checked_diff(before, after, drawings: drawn_as(:as_mark, "\u{fe0e}\u{fe0f}\u{902}"))
  _ = checked_diff(before, after)
}

test "a soft hyphen or a vowel sign that gets no columns isn't left on the cell before it" {
  before = frame_of(12, [each("co\u{ad}op", "क्षिति", "दुःखाः"), "a row stays"])
  var after = copy before
  after.write(each(2, 4), 0, "-")
  _ = shown([before, after], drawn_as(:as_mark, "\u{ad}\u{93f}\u{903}"))
}

// Vim's terminal gives a column to each tag in Scotland's flag, and tmux gives one to U+0600.
test "a number is updated in place after a character whose invisible parts are drawn" {
  text = each("🏴\u{e0067}\u{e0062}\u{e0073}\u{e0063}\u{e0074}\u{e007f}", "\u{d4e}\u{600}")
  var before = frame_of(30, [text, "a row stays"])
  before.write(text_width(text), 0, " Inbox has 3 new")
  var after = copy before
  after.write(text_width(text) + 11, 0, "4")

  invisible = text.char_list()[1..].map(c => "{c}").join("")
  _ = shown([before, after], drawn_as(:narrow, invisible))
}

test "a mark from the last column leaves a guarded neighbor when its own cell goes" {
  before = frame_of(20, ["a long first row {each("👍🏽", "कि")}☺\u{fe0e}", "a row stays"])
  var after = copy before
  after.write(19, 0, each("x", " "))
  _ = shown([before, after], drawn_as(:as_mark, "\u{fe0e}"))
}
