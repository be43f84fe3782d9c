import unicode

test title_of {
  ""                     => ""
  " 東京; café.txt 👍🏽 "  => " 東京; café.txt 👍🏽 "
  "\u{200f}שלום\u{200d}" => "\u{200f}שלום\u{200d}"
  "a\u{7}\u{1b}[2J"      => "a\u{fffd}\u{fffd}[2J"
  "a\r\n\tb\u{9c}"       => "a\u{fffd}\u{fffd}\u{fffd}b\u{fffd}"
}

test "of all the characters in Unicode, just the controls are replaced" {
  for code in 0..=0x10ffff {
    c = Char.of(u32(code)) else continue
    expect title_of("{c}") == if unicode.category(c) is :control { "\u{fffd}" } else { "{c}" }
  }
}
