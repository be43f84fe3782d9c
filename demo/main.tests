test "a line of the log costs a small part of a redraw" {
  after = paint(80, 24, 2)
  expect screendiff.diff(paint(80, 24, 1), after).size < screendiff.redraw(after).size / 10
}

test "a tiny window can be painted" { expect paint(1, 1, 0).row_text(0) == " " }
