// Whether to move over the unchanged cells between two changes, or to write them again.

import screendiff { Style }
import ./frames { checked_diff, frame_of }

// Changes the cells on both sides of a gap.
fn across(gap: Str, gap_style: Style, change_style: Style) -> Text {
  var before = frame_of(30, ["", "a row that stays the same"])
  before.write(1, 0, gap, gap_style)
  var after = copy before
  after.write(0, 0, "<", change_style)
  after.write(1 + screendiff.text_width(gap), 0, ">", change_style)
  checked_diff(before, after)
}

const plain = Style {}
const bold = Style { bold: true }

test across {
  "abc", plain, plain   => "^[H<abc>"
  "abcde", plain, plain => "^[H<^[7G>"
  "漢", plain, plain    => "^[H<漢>"
  "──", plain, plain    => "^[H<^[4G>"
  "ab", bold, plain     => "^[H<^[4G>"
  "ab", bold, bold      => "^[H^[1m<ab>^[m"
}

test "a short indent is written and not moved over" {
  before = frame_of(20, ["a", "  a", "a row that stays"])
  expect checked_diff(before, frame_of(20, ["bcde", "  b", "a row that stays"])) == "^[Hbcde\r\n  b"
}

test "typing a space sends a space" {
  var before = frame_of(20, ["> a"]), after = frame_of(20, ["> a"])
  before.show_cursor(3, 0)
  after.show_cursor(4, 0)
  expect checked_diff(before, after) == " "
}

test "the cursor can start or end on either half of a wide character" {
  var before = frame_of(8, ["a漢b字c"]), after = frame_of(8, [each("a漢b字c", "a漢x字c")])
  before.show_cursor(each(0..8), 0)
  after.show_cursor(each(0..8), 0)
  _ = checked_diff(before, after)
}
