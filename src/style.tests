fn change(from: Style, to: Style) -> Text {
  var out = ""
  _ = write_change(edit out, from, to)
  out.replace("\u{1b}", "^")
}

const red = Style { foreground: :indexed(1) }

test change {
  red, red                                      => ""
  red, plain                                    => "^[m"
  plain, red                                    => "^[31m"
  red, Style { ..red, bold: true }              => "^[1m"
  plain, Style { background: :indexed(9) }      => "^[101m"
  plain, Style { foreground: :indexed(16) }     => "^[38;5;16m"
  plain, Style { background: :rgb(1, 20, 255) } => "^[48;2;1;20;255m"
  Style { ..red, italic: true }, Style { bold: true } => "^[0;1m"
}

test "bold is set again after dim is turned off" {
  bold = Style { ..red, bold: true }
  expect change(Style { ..bold, dim: true }, bold) == "^[22;1m"
}

test "a change is as long as it's said to be" (from: Style, to: Style) {
  expect change(from, to).size == change_size(from, to)
}
