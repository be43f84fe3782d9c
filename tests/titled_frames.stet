// Frames with titles, which both the tests and tmux are given.

import screendiff { Grid }

pub fn titled(take frame: Grid, title: Str?) -> Grid {
  if title is some(text) { frame.set_title(text) } else { frame.remove_title() }
  frame
}

pub fn inbox(count: Int, title: Str?, width: Size = 20) -> Grid {
  var frame = Grid.new(width, 2)
  frame.write(0, 0, "Inbox {count}")
  frame.show_cursor(2, 1)
  titled(frame, title)
}
