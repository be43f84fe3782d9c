import screendiff { Options, Style }
import ./frames { checked_diff, frame_of }

const kept = "a row that stays as it was before"

fn changed_row(before: Str, after: Str) -> Text {
  checked_diff(frame_of(40, [before, kept]), frame_of(40, [after, kept]))
}

test changed_row {
  "ab", ""                                         => "^[H  "
  "a long line", ""                                => "^[H^[K"
  "a long line", "b"                               => "^[Hb^[K"
  "abcdefgh.", "        ."                         => "^[H^[8X"
  "abcdefgh.", "        !"                         => "^[H        !"
  "abcdefghijklmn.", "              !"             => "^[H^[14X^[15G!"
  "一二三四五六七八九十.", "                   x." => "^[H^[18X^[19G x"
}

test "the rows at the bottom are erased at once" {
  before = frame_of(40, [kept, "one", "", "two", "three"])
  expect checked_diff(before, frame_of(40, [kept, "", "", "", ""])) == "^[2H^[J"
}

fn filled(style: Style, erases_in_color: Bool) -> Text {
  before = frame_of(10, ["", kept])
  var after = copy before
  after.fill(0, 0, 10, 1, style)
  checked_diff(before, after, Options { erases_in_color })
}

const blue = Style { background: :indexed(4) }

test filled {
  blue, true                              => "^[H^[44m^[K^[m"
  blue, false                             => "^[H^[44m          ^[m"
  Style { ..blue, underline: true }, true => "^[H^[4;44m          ^[m"
}
