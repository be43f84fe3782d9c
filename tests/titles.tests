import screendiff { Grid, diff, redraw }

fn titled(take frame: Grid, title: Str?) -> Grid {
  if title is some(text) { frame.set_title(text) } else { frame.remove_title() }
  frame
}

test "a grid with no cells needs no output, whatever its title" (first: Text?, second: Text?) {
  empty = each(Grid.new(0, 0), Grid.new(0, 3), Grid.new(3, 0))
  expect redraw(titled(empty, second)) == ""
  expect diff(titled(empty, first), titled(empty, second)) == ""
}
