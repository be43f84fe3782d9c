// Shows each cell's text and width.
fn cut(text: Str) -> Text {
  var parts = List<Text>()
  each_cell(text, Style {}, cell => parts.push("{cell.text()}:{cell.width}"))
  parts.join(" ")
}

test cut {
  ""                                  => ""
  "a漢b"                              => "a:1 漢:2 b:1"
  "e\u{301}x"                         => "e\u{301}:1 x:1"
  "\u{301}x\u{200b}y"                 => "x:1 y:1"
  "\u{600}1"                          => "\u{600}:1 1:1"
  "👨\u{200d}👩\u{200d}👧🇳🇴❤\u{fe0f}" => "👨\u{200d}👩\u{200d}👧:2 🇳🇴:2 ❤\u{fe0f}:2"
  "क्षि"                               => "क्:1 षि:2"
  "काः"                               => "का:2 ः:1"
  "\u{1b}[J\t\u{9b}\u{7f}"            => "�:1 [:1 J:1 �:1 �:1 �:1"
  "a\u{202e}b\r\n"                    => "a:1 b:1 �:1 �:1"
}

test "a cell never ends with a joiner" {
  expect cut("👨\u{200d}") == "👨:2"
  expect cut("👨\u{200d}👩\u{200d}👧🏽🏽") == "👨:2 👩:2 👧:2 🏽:2 🏽:2"
}

test "any text is cut into printable cells that take space" (text: Str) {
  each_cell(text, Style {}, cell => {
    signs = cell.text().char_list().count(is_number_sign)
    expect cell.width > 0 and unicode.display_width(cell.text()) + signs == cell.width
    expect not cell.text().has_controls()
  })
}

test "no mark, joiner or modifier makes a cell of the wrong width" {
  parts = [
    "",
    "a",
    "漢",
    "❤",
    "👍",
    "🏽",
    "🇳",
    "\u{200d}",
    "\u{fe0f}",
    "\u{fe0e}",
    "\u{600}",
    "ि",
    "ᄀ",
    "ᅡ",
  ]
  for a in parts {
    for b in parts {
      for c in parts {
        each_cell("{a}{b}{c}{b}", Style {}, cell => { expect 1 <= cell.width <= 2 })
      }
    }
  }
}

test "no symbol or ideograph is a vowel sign or a format character" {
  for code in 0..0x1_0000 {
    if Char.of(u32(code)) is some(c) and is_symbol_or_ideograph(c) {
      expect unicode.category(c) is not :spacing_mark | :format
    }
  }
}
